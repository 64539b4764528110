import tasks
import test_tabs { css }
import server/scenarios { becomes_true, wait }
import ./main { play }
import ./region { proposal, propose_job, set_up_region, this_week }

with scenarios

test "a job costs each store its own minutes, and may fill it exactly" {
  play(() => {
    region = set_up_region()
    _ = region.release_labels()
    expect region.used() == [60, 220]
    _ = region.release_new("Signs", 40, 5)
    expect region.used() == [120, 360]
  })
}

test "one minute too many at one store stops the release at every store" {
  play(() => {
    region = set_up_region()
    _ = region.release_labels()
    id = propose_job(region.sam, region.terms("Drill", 41, 5))
    expect region.rita.send(region.releasing(id, [region.mall, region.corner])) fails e
      and e.message == "Nothing was released. This job would overload Corner by 1 min."
    expect region.used() == [60, 220] and proposal(region.sam, id).status is :proposed

    region.rita.send(region.releasing(id, [region.mall]))
    expect region.used() == [60, 361]
  })
}

test "a store gets a job only once, and only if it was proposed for that store" {
  play(() => {
    region = set_up_region()
    id = propose_job(region.pat, Terms {
      ..region.terms("Labels", 10, 0),
      store_ids: [region.mall],
    })

    expect region.rita.send(region.releasing(id, [region.corner])) fails e
      and e.message == "This job wasn't proposed for Corner."
    expect region.rita.send(region.releasing(id, [region.mall, region.mall])) fails e
      and e.message == "Mall already has this job."
    expect region.used() == [0, 0]
  })
}

test "a department can't release or defer its job, or change it once it's released" {
  play(() => {
    region = set_up_region()
    (pat, labels) = (region.pat, region.terms("Labels", 20, 10))
    id = propose_job(pat, labels)
    for member in [region.pat, region.cora] {
      expect member.send(region.releasing(id, [region.corner])) fails e and e.kind is :forbidden
      expect member.send(region.deferring(id, this_week + 1)) fails e and e.kind is :forbidden
    }

    seen = Seen.of(proposal(pat, id))
    region.rita.send(region.releasing(id, [region.mall]))
    refusal = "This job has been released, so it can no longer be changed."
    longer = calls.Edit.of(labels, region.terms("Labels", 500, 10))
    expect pat.send(Server.proposals.revise(id, longer)) fails e and e.message == refusal
    expect pat.send(Server.proposals.withdraw(seen)) fails e and e.message == refusal
    expect region.rita.send(region.deferring(id, this_week + 1)) fails e and e.message == refusal
  })
}

test "a job that has been edited or withdrawn isn't released from a screen that's behind" {
  play(() => {
    region = set_up_region()
    (pat, labels) = (region.pat, region.terms("Labels", 5, 0))
    id = propose_job(pat, labels)
    (releasing, deferring) =
      (region.releasing(id, [region.mall]), region.deferring(id, this_week + 1))
    _ = pat.send(Server.proposals.revise(id, calls.Edit.of(labels, region.terms("Labels", 500, 0))))
    expect region.rita.send(releasing) fails e and e.code == "changed_elsewhere"
    expect region.rita.send(deferring) fails e and e.code == "changed_elsewhere"

    pat.send(Server.proposals.withdraw(Seen.of(proposal(pat, id))))
    expect region.rita.send(releasing) fails e and e.message.contains("withdrawn")
  })
}

test "a proposal whose week is over has to be deferred, and then uses its new week" {
  play(() => {
    region = set_up_region()
    id = propose_job(region.pat, region.terms("Labels", 20, 10))
    expect region.rita.send(region.deferring(id, this_week)) fails e
      and e.message.contains("already in that week")
    wait(168h)
    expect region.rita.send(region.releasing(id, [region.mall])) fails e
      and e.message.contains("week is over")

    region.rita.send(region.deferring(id, this_week + 1))
    region.rita.send(region.releasing(id, [region.mall]))
    expect region.used() == [0, 0] and region.used(week: this_week + 1) == [0, 220]
  })
}

test "five releases race for a store that has room for two, and exactly two succeed" {
  play(() => {
    region = set_up_region()
    releases = ["A", "B", "C", "D", "E"].map(title => {
      region.releasing(propose_job(region.pat, region.terms(title, 10, 10)), [
        region.mall,
        region.corner,
      ])
    })

    simulate(only: [], () => {
      replies = tasks.map_index(releases.size, i => region.rita.post_call(releases[i]))
      expect replies.count(reply => reply.status() == 200) == 2
      expect region.used() == [100, 420]
    })
  })
}

test "a release is saved once and whole, even if the server crashes or its disk fails" {
  play(() => {
    region = set_up_region()
    id = propose_job(region.pat, region.terms("Labels", 20, 10))
    releasing = region.releasing(id, [region.corner, region.mall])
    same_call = region.rita.with_header("idempotency-key", "release")
    _ = simulate(() => same_call.post_call(releasing))
    same_call.send(releasing)
    expect region.used() == [60, 220]
  })
}

// ## Through the page

test "the regional manager leaves out an overloaded store, and releases to it once it has room"
    with test_tabs {
  play(() => {
    region = set_up_region()
    labels = region.release_labels()
    tab = region.rita.open_tab("/jobs/{propose_job(region.sam, region.terms("Drill", 90, 0))}")
    expect tab.is_visible("This would overload Corner.") and tab.is_disabled("Release…")
    tab.click("Leave out overloaded stores")
    expect tab.texts(css(".outcome")) == ["Left out", "4 h 50 min left"]
    tab.click("Release…")
    tab.click("Release")
    expect region.used() == [60, 310]
      and tab.texts(css(".stats dd"))[2..] == ["3 h", "0 of 2", "1 outstanding"]

    region.rita.send(Server.gate.take_back(labels, region.corner, "The drill comes first"))
    tab.click("Corner")
    expect becomes_true(15s, () => tab.is_visible("The chosen store has time for this."))
    tab.click("Release…")
    tab.click("Release")
    expect region.used() == [90, 310] and not tab.is_visible("Release…")
  })
}

test "a store that the job would fill exactly isn't left out" with test_tabs {
  play(() => {
    region = set_up_region()
    tab = region.rita.open_tab("/jobs/{propose_job(region.sam, region.terms("Refit", 600, 0))}")
    tab.click("Leave out overloaded stores")
    expect tab.texts(css(".outcome")) == ["Left out", "0 min left"]
  })
}

test "a release that's overtaken by another is refused, and the page says why" with test_tabs {
  play(() => {
    region = set_up_region()
    tab = region.rita.open_tab("/jobs/{propose_job(region.sam, region.terms("Drill", 120, 0))}")
    tab.click("Release…")
    tab.set_network(:late_request(2s))
    tab.click("Release")
    _ = region.release_labels()
    refusal = "Nothing was released. This job would overload Corner by 1 h."
    expect becomes_true(15s, () => tab.screen().contains(refusal)) and region.used() == [60, 220]
  })
}

test "Release is stopped if the job is edited while the question is open" with test_tabs {
  play(() => {
    region = set_up_region()
    (short, long) = (region.terms("Drill", 5, 0), region.terms("Drill", 100, 0))
    id = propose_job(region.sam, short)
    tab = region.rita.open_tab("/jobs/{id}")
    tab.click("Release…")
    _ = region.sam.send(Server.proposals.revise(id, calls.Edit.of(short, long)))
    wait(15s)
    tab.click("Release")
    expect tab.screen().contains("changed since") and region.used() == [0, 0]
  })
}

test "a job is released once, whatever the network does" with test_tabs {
  play(() => {
    region = set_up_region()
    tab = region.rita.open_tab("/jobs/{propose_job(region.sam, region.terms("Drill", 30, 0))}")
    tab.click("Release…")
    tab.set_network(each(:lost_request(1), :lost_reply(1), :repeat(5s)))
    tab.click("Release")
    expect becomes_true(45s, () => tab.is_visible("Released to 2 stores."))
    wait(45s)
    expect region.used() == [30, 30] and tab.count(css(".history li")) == 2
  })
}

test "deferring suggests the first week with room, and the department is told why" with test_tabs {
  play(() => {
    region = set_up_region()
    _ = region.release_labels(week: this_week + 1)
    address = "/jobs/{propose_job(region.sam, region.terms("Drill", 90, 0))}"
    tab = region.rita.open_tab(address)
    tab.click("Defer…")
    expect tab.texts(css("dialog .fit"))[..2] == ["Overloads 1 store", "Fits"]
    tab.type("Tell Safety why", "Stocktaking")
    tab.click("Defer")

    theirs = region.sam.open_tab(address)
    expect theirs.is_visible("Regional manager deferred it to the week of March 15: “Stocktaking”")
    expect not theirs.is_visible("Release…") and not theirs.is_visible("Defer…")
  })
}

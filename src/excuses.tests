import tasks
import test_tabs { css }
import server/scenarios { move_clock, wait }
import ./gate
import ./job { Terms }
import ./jobs
import ./main { play }
import ./region {
  Region, catching_up, excusing, march_8, outstanding_rows, propose_job, set_up_region, this_week,
}

with scenarios

test "an excused job keeps its minutes but can't be ticked or given, until the excuse is undone" {
  play(() => {
    region = set_up_region()
    (rita, corner, id) = (region.rita, region.corner, region.leave_labels_undone())
    refusal = "Nothing was excused. Corner isn't outstanding on “Labels”."
    expect rita.send(excusing([id], corner)) fails e and e.message == refusal
    wait(168h)
    region.cora.send(region.ticking(id))
    expect rita.send(excusing([id], corner)) fails e and e.message == refusal
    region.cora.send(region.ticking(id, is_done: false))

    rita.send(excusing([id], corner))
    expect outstanding_rows(rita).is_empty() and region.figures(id) == (1, 1, 0, 220)
    expect region.corner_list().leftovers.is_empty()
    past = region.corner_list(week: this_week)
    expect past.load.used == 60 and past.items[0].mark == :excused
    expect region.cora.send(region.ticking(id)) fails e and e.message.contains("excused")
    expect rita.send(catching_up(id, [(corner, march_8)])) fails e
      and e.message == "Corner is excused from this job. Undo that first."

    rita.send(Server.excuses.undo(id, corner))
    expect outstanding_rows(rita) == ["Labels, Corner, not_done, 60, March 8"]
    expect region.corner_list().leftovers.map(it => it.title) == ["Labels"]
    expect rita.send(Server.excuses.undo(id, corner)) fails e
      and e.message == "Corner isn't excused from this job."
    expect region.pat.send(Server.jobs.sheet(id)).history[..2].map(it => (it.text, it.reason)) == [
      ("Regional manager undid the excuse for Corner", none),
      ("Regional manager excused Corner", some("Prices changed again")),
    ]
  })
}

// Safety's Drill takes 150 minutes, which Corner has no room for.
fn release_drill_and_labels_to_mall(region: Region) -> (Text, Text) {
  drill = propose_job(region.sam, region.terms("Drill", 150, 0))
  region.rita.send(region.releasing(drill, [region.mall]))
  (drill, region.release_labels(to: [region.mall]))
}

test "only the regional manager excuses, across jobs, and all or nothing" {
  play(() => {
    region = set_up_region()
    (rita, corner) = (region.rita, region.corner)
    (drill, labels) = release_drill_and_labels_to_mall(region)
    labels_row = "Labels, Corner, left_out, 60, March 1"
    expect outstanding_rows(rita) == ["Drill, Corner, left_out, 150, no room", labels_row]
    region.give_hours(corner, this_week + 5, 2.5)
    expect outstanding_rows(region.pat) == [labels_row]
    for call in [excusing([labels], corner), Server.excuses.undo(labels, corner)] {
      for other in [region.pat, region.cora] {
        expect other.send(call) fails e and e.kind is :forbidden
      }
    }

    waiting = propose_job(region.pat, region.terms("Posters", 5, 0))
    for_mall =
      propose_job(region.pat, Terms { ..region.terms("Lift", 5, 0), store_ids: [region.mall] })
    rita.send(region.releasing(for_mall, [region.mall]))
    for wrong in [waiting, for_mall, drill] {
      expect rita.send(excusing([drill, labels, wrong], corner)) fails e and e.kind is :invalid
    }

    expect outstanding_rows(rita) == ["Drill, Corner, left_out, 150, April 5", labels_row]
    rita.send(excusing([drill, labels], corner))
    expect outstanding_rows(rita).is_empty()
    expect rita.send(region.releasing(labels, [corner])) fails e
      and e.message.contains("is excused")
    expect not rita.send(Server.jobs.sheet(labels)).may_release
  })
}

test "undoing an excuse keeps the store's records, and why it was outstanding" {
  play(() => {
    region = set_up_region()
    (rita, corner, id) = (region.rita, region.corner, region.leave_labels_undone())
    wait(168h)
    rita.send(catching_up(id, [(corner, march_8)]))
    rita.send(Server.gate.take_back(id, corner, "Busy", listed_in: march_8))
    rita.send(excusing([id], corner))
    expect region.corner_list(week: this_week).items[0].mark == :moved(march_8)
    rita.send(Server.excuses.undo(id, corner))
    expect outstanding_rows(rita) == ["Labels, Corner, taken_back, 60, March 8"]
    expect region.corner_list().leftovers.is_empty()
  })
}

test "if an excuse races a catch-up and a late tick, just one of them happens" {
  play(() => {
    region = set_up_region()
    id = region.leave_labels_undone()
    move_clock(168h)
    racers = [
      (region.rita, excusing([id], region.corner)),
      (region.rita, catching_up(id, [(region.corner, march_8)])),
      (region.cora, region.ticking(id)),
    ]
    figures = [(1, 1, 0, 220), (1, 2, 0, 280), (2, 2, 0, 280)]
    simulate(only: [], () => {
      statuses = tasks.map_index(3, i => racers[i].0.post_call(racers[i].1).status())
      expect statuses.sorted() == [200, 400, 400]
      expect region.figures(id) == figures[statuses.find(200) else never]
    })
  })
}

// ## Through the page

test "rows from several jobs are excused with one reason, and one is undone" with test_tabs {
  play(() => {
    region = set_up_region()
    (drill, labels) = release_drill_and_labels_to_mall(region)
    wait(168h)
    tab = region.rita.open_tab("/outstanding")
    expect tab.is_disabled("Excuse selected…")
    for row in ["Drill at Corner", "Labels at Corner", "Labels at Mall"] {
      tab.click("Select {row}")
    }

    tab.click("Excuse selected…")
    tab.type("Tell head office why", "Prices changed again")
    tab.click("Excuse")
    expect outstanding_rows(region.rita) == ["Drill, Mall, not_done, 150, March 8"]
    expect tab.count(css("tbody a")) == 1 and tab.is_disabled("Excuse selected…")
    tab.visit("/jobs")
    expect tab.texts(css("td:nth-child(5) .badge"))
      == ["0 of 1 done", "1 outstanding", "All excused"]
    tab.visit("/stores/{region.mall}?of=2027-03-01")
    expect tab.texts(css(".item .badge")) == ["Excused"]
    expect tab.texts(css(".stats dd"))[..3] == ["2 h 30 min", "0 of 2 jobs done", "6 h 10 min"]

    theirs = region.pat.open_tab("/jobs/{labels}")
    expect theirs.is_visible("Regional manager excused Corner, Mall: “Prices changed again”")
    expect theirs.texts(css(".outcome")) == ["Excused", "Excused"]
    expect not theirs.is_visible("Undo the excuse for Mall")
    tab.visit("/jobs/{labels}")
    tab.click("Undo the excuse for Mall")
    expect tab.texts(css(".outcome")) == ["Excused", "Not done"]
    expect tab.texts(css(".stats dd"))[2..] == ["3 h 40 min", "0 of 1", "1 outstanding"]
    expect region.figures(drill) == (0, 1, 1, 150)
  })
}

test "an excuse is refused if a row is settled while its question is open" with test_tabs {
  play(() => {
    region = set_up_region()
    id = region.release_labels()
    wait(168h)
    tab = region.rita.open_tab("/outstanding")
    for store in ["Corner", "Mall"] { tab.click("Select Labels at {store}") }
    tab.click("Excuse selected…")
    region.cora.send(region.ticking(id))
    wait(15s)
    tab.type("Tell head office why", "Too late")
    tab.click("Excuse")
    expect tab.screen().contains("Nothing was excused. Corner isn't outstanding on “Labels”.")
    expect region.figures(id) == (1, 2, 1, 280)
  })
}

test "an excused store can't be chosen for a release" with test_tabs {
  play(() => {
    region = set_up_region()
    id = region.release_labels(to: [region.mall])
    region.rita.send(Server.gate.take_back(id, region.mall, "Busy"))
    region.rita.send(excusing([id], region.corner))
    tab = region.rita.open_tab("/jobs/{id}")
    expect tab.is_disabled("Corner") and not tab.is_disabled("Mall")
    expect tab.texts(css(".outcome")) == ["Excused", "Taken back"]
  })
}

test "an excused store shows the week and minutes that it had the job in, if it had it"
    with test_tabs {
  play(() => {
    region = set_up_region()
    (labels, signs) =
      (region.release_labels(), region.release_new("Signs", 20, 10, to: [region.mall]))
    move_clock(168h)
    region.change_corner(6, 2)
    region.rita.send(excusing([labels, signs], region.corner))

    corner_row = css("tbody tr:nth-child(1) :is(.cost, .outcome, .store-week)")
    tab = region.rita.open_tab("/jobs/{labels}")
    expect tab.texts(corner_row) == ["1 h", "Excused", "Week of Mar 1"]
    expect tab.texts(css(".stats dd"))[2..] == ["3 h 40 min", "0 of 1", "1 outstanding"]
    tab.visit("/jobs/{signs}")
    expect tab.texts(corner_row) == ["1 h 20 min", "Excused"]
    expect tab.texts(css(".stats dd"))[2..] == ["3 h 40 min", "0 of 1", "1 outstanding"]
  })
}

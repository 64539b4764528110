import tasks
import test_tabs { css }
import server/scenarios { TestClient, becomes_true, kill, start, wait }
import ./main { play }
import ./people { invited }
import ./region { proposal, propose_job, set_up_region, this_week }
import ./gate

with scenarios

test "a store sees only the jobs that were released to it" {
  play(() => {
    region = set_up_region()
    labels = region.release_labels()
    _ = propose_job(region.sam, region.terms("Only proposed", 5, 0))
    for_mall = propose_job(region.sam, region.terms("Only for Mall", 5, 0))
    region.rita.send(region.releasing(for_mall, [region.mall]))

    expect region.corner_list().items.map(item => "{item.title}: {item.minutes}") == ["Labels: 60"]
    expect region.cora.send(Server.checklist.of_store(region.mall, none)) fails e
      and e.kind is :not_found
    expect region.cora.send(Server.loads.tightest(this_week, 1)) fails e and e.kind is :forbidden
    expect proposal(region.cora, labels) fails e and e.kind is :forbidden
    expect region.cora.send(region.ticking(for_mall)) fails e and e.kind is :not_found
    expect region.sam.send(Server.checklist.of_store(region.corner, none)) fails e
      and e.kind is :forbidden
  })
}

test "only a store's own manager ticks off its job, and the tick outlasts a restart" {
  play(() => {
    region = set_up_region()
    id = region.release_labels()
    for other in [region.rita, region.pat] {
      expect other.send(region.ticking(id)) fails e and e.kind is :forbidden
    }

    at_mall = Server.checklist.set_done(id, region.mall, this_week, true)
    expect region.cora.send(at_mall) fails e and e.kind is :not_found
    region.cora.send(region.ticking(id))
    kill()
    start([])
    expect region.corner_list().items[0].done?.by_name == "cora"
    expect region.used() == [60, 220]
  })
}

test "if two managers tick a job off, the first tick stands until it's unticked" {
  play(() => {
    region = set_up_region()
    (cal, _) = invited("cal", :store(region.corner))
    id = region.release_labels()
    region.cora.send(region.ticking(id))
    cal.send(region.ticking(id))
    expect region.corner_list().items[0].done?.by_name == "cora"
    cal.send(region.ticking(id, is_done: false))
    cal.send(region.ticking(id))
    expect region.corner_list().items[0].done?.by_name == "cal"
    expect region.figures(id) == (1, 2, 0, 280)
  })
}

test "taking a job back frees that store's time, unless it has been done" {
  play(() => {
    region = set_up_region()
    (id, _) = (region.release_labels(), region.release_new("Signs", 5, 0))
    taking_back = Server.gate.take_back(id, region.corner, "Two people are off sick")
    for other in [region.pat, region.cora] {
      expect other.send(taking_back) fails e and e.kind is :forbidden
    }

    region.cora.send(region.ticking(id))
    expect region.rita.send(taking_back) fails e
      and e.message == "Corner has already done this job."
    region.cora.send(region.ticking(id, is_done: false))
    region.rita.send(taking_back)
    expect region.used() == [5, 225]
    expect region.cora.send(region.ticking(id)) fails e and e.message.contains("taken back")
  })
}

test "if a tick races a taking back, just one of them happens" {
  play(() => {
    region = set_up_region()
    id = region.release_labels()
    racers = [
      (region.cora, region.ticking(id)),
      (region.rita, Server.gate.take_back(id, region.corner, "Sick")),
    ]
    simulate(only: [], () => {
      replies = tasks.map_index(2, i => racers[i].0.post_call(racers[i].1))
      expect replies.count(reply => reply.status() == 200) == 1
      expect region.corner_list().items.all(item => item.done is not none)
    })
  })
}

test "a job that wasn't done follows the store into later weeks, without using their time" {
  play(() => {
    region = set_up_region()
    (late, done) = (region.release_new("Late", 20, 0), region.release_new("Done", 5, 0))
    region.cora.send(region.ticking(done))
    wait(168h)
    expect region.corner_list().leftovers.map(item => item.title) == ["Late"]
      and region.corner_list().load.used == 0
    expect region.rita.send(Server.gate.take_back(late, region.corner, "Old")) fails e
      and e.message.contains("week is over")

    region.cora.send(region.ticking(late))
    expect region.corner_list().leftovers.size == 1
    wait(168h)
    expect region.corner_list().leftovers.is_empty()
  })
}

// ## Through the page

test "a store manager lands on their list, sees a release arrive, and ticks it off" with test_tabs {
  play(() => {
    region = set_up_region()
    _ = region.release_labels()
    tab = region.cora.open_tab("/")
    _ = region.release_new("Signs", 3, 3)
    expect becomes_true(15s, () => tab.texts(css(".minutes")) == ["1 h", "15 min"])

    tab.click("Labels")
    expect tab.texts(css(".stats dd"))
      == ["15 min", "1 of 2 jobs done", "1 h 15 min", "for 4 aisles", "45 min", "of 2 h"]
    expect not tab.is_visible("Take back Signs") and not tab.is_visible("Set hours for this week")
    tab.click("Following week")
    expect tab.is_visible("There are no jobs for this week.")
  })
}

test "a tick goes back if it can't be saved" with test_tabs {
  play(() => {
    region = set_up_region()
    _ = region.release_labels()
    tab = region.cora.open_tab("/")
    tab.set_network(:offline)
    tab.click("Labels")
    expect tab.is_checked("Labels")
    wait(1m)
    expect not tab.is_checked("Labels") and tab.screen().contains("can't be reached")
  })
}

test "a store manager ticks off last week's job from this week's list" with test_tabs {
  play(() => {
    region = set_up_region()
    _ = region.release_labels()
    wait(168h)
    tab = region.cora.open_tab("/")
    tab.click("Labels")
    expect tab.has_text(css(".leftovers"), "week of Mar 1")
      and tab.has_text(css(".leftovers"), "Ticked off by cora")
  })
}

test "the regional manager takes a job back, to cut a short-staffed week's hours" with test_tabs {
  play(() => {
    region = set_up_region()
    _ = region.release_labels()
    tab = region.rita.open_tab("/stores/{region.corner}")
    expect tab.is_disabled("Labels")
    tab.click("Set hours for this week")
    tab.type("Spare hours that week", "0.5")
    tab.click("Save")
    expect tab.screen().contains("That would overload the store by 30 min in the week of March 1.")
    tab.click("Cancel")

    tab.click("Take back Labels")
    tab.type("Tell Pricing why", "Two people are off sick")
    tab.click("Take it back")
    tab.click("Set hours for this week")
    tab.type("Spare hours that week", "0.5")
    tab.click("Save")
    expect tab.is_visible("of 30 min, set for this week") and region.used() == [0, 220]
  })
}

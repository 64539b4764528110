// Giving a job to the stores that missed it.
import tasks
import test_tabs { css }
import server/scenarios { becomes_true, kill, move_clock, start, wait }
import ./account { signed_in }
import ./gate
import ./job { Terms }
import ./jobs
import ./main { play }
import ./people { invited }
import ./region {
  Region, catching_up, march_8, march_15, march_22, outstanding_rows, propose_job, set_up_region,
  this_week,
}

with scenarios

// Corner has a 90-minute job from Safety in each of the first two weeks, and is left out of Labels.
fn crowd_labels_out_of_corner(region: Region) -> Text {
  for week in [this_week, march_8] {
    terms = Terms { ..region.terms("Exits", 90, 0), week, store_ids: [region.corner] }
    region.rita.send(region.releasing(propose_job(region.sam, terms), [region.corner]))
  }

  region.release_labels(to: [region.mall])
}

test "a store that was left out is given the job in a week with room, and only once" {
  play(() => {
    region = set_up_region()
    (rita, corner, id) = (region.rita, region.corner, crowd_labels_out_of_corner(region))
    expect outstanding_rows(rita) == ["Labels, Corner, left_out, 60, March 15"]
    expect region.figures(id) == (0, 2, 1, 280)
    expect region.corner_list().items.map(it => it.title) == ["Exits"]
    expect rita.send(catching_up(id, [(corner, march_8)])) fails e
      and e.message
        == "Nothing was caught up. This job would overload Corner by 30 min in the week of March 8."
    for other in [region.pat, region.cora] {
      expect other.send(catching_up(id, [(corner, march_15)])) fails e and e.kind is :forbidden
    }

    rita.send(catching_up(id, [(corner, march_15)]))
    expect outstanding_rows(rita).is_empty() and region.figures(id) == (0, 2, 0, 280)
    sheet = region.pat.send(Server.jobs.sheet(id))
    expect sheet.proposal.terms.week == this_week
    expect sheet.history[0].text == "Regional manager gave it to Corner for the week of March 15"
    expect region.corner_list(week: march_15).load.shares
        .map(it => (it.department.name, it.minutes))
      == [("Pricing", 60)]
    expect rita.send(catching_up(id, [(corner, march_22)])) fails e
      and e.message == "Corner already has this job."
    region.give_hours(corner, this_week, 10)
    expect rita.send(region.releasing(id, [corner])) fails e
      and e.message == "Corner already has this job."
    for week in this_week..=march_22 {
      expect region.corner_list(week: week).items.any(it => it.job_id == id) == (week == march_15)
    }
  })
}

test "a catch-up is all or nothing, and names each store that it would overload" {
  play(() => {
    region = set_up_region()
    (rita, corner, mall) = (region.rita, region.corner, region.mall)
    id = region.release_labels()
    for store_id in [corner, mall] { rita.send(Server.gate.take_back(id, store_id, "Busy")) }
    rows: List<Text> = [
      "Labels, Corner, taken_back, 60, March 1",
      "Labels, Mall, taken_back, 220, March 1",
    ]
    expect outstanding_rows(rita) == rows
    region.give_hours(mall, march_15, 3)
    region.give_hours(corner, march_22, 0.75)
    expect rita.send(catching_up(id, [(corner, march_8), (mall, march_15)])) fails e
      and e.message.ends_with("would overload Mall by 40 min in the week of March 15.")
    expect rita.send(catching_up(id, [(corner, march_22), (mall, march_15)])) fails e
      and e.message.ends_with(
        "Corner by 15 min in the week of March 22, Mall by 40 min in the week of March 15."
      )
    expect rita.send(catching_up(id, [(corner, march_8), (corner, march_15)])) fails e
      and e.message == "Corner already has this job."
    expect region.used(week: march_8) == [0, 0] and outstanding_rows(rita) == rows

    rita.send(catching_up(id, [(corner, march_8), (mall, this_week)]))
    expect region.used() == [0, 220] and region.used(week: march_8) == [60, 0]
  })
}

test "a catch-up is for a released job, from its own week to 52 after this one" {
  play(() => {
    region = set_up_region()
    (rita, corner) = (region.rita, region.corner)
    id = propose_job(region.pat, Terms { ..region.terms("Signs", 10, 0), week: march_15 })
    expect rita.send(catching_up(id, [(corner, march_15)])) fails e
      and e.message == "This job hasn't been released."
    rita.send(region.releasing(id, [region.mall]))
    for (week, words) in [
      (this_week - 1, "is over"),
      (march_8, "before its own week"),
      (this_week + 53, "within the next year"),
    ] {
      expect rita.send(catching_up(id, [(corner, week)])) fails e and e.message.contains(words)
    }

    rita.send(catching_up(id, [(corner, this_week + 52)]))
    expect region.used(week: this_week + 52) == [10, 0]
  })
}

test "an undone job that's caught up leaves only a record in the week that's over" {
  play(() => {
    region = set_up_region()
    id = region.leave_labels_undone()
    wait(158h)
    expect outstanding_rows(region.rita).is_empty()
    wait(1h)
    region.change_corner(6, 2)
    expect outstanding_rows(region.rita) == ["Labels, Corner, not_done, 80, March 8"]
    region.rita.send(catching_up(id, [(region.corner, march_8)]))
    expect region.cora.send(region.ticking(id)) fails e
      and e.message == "That job was moved to the week of March 8."
    present = region.corner_list()
    expect present.items.map(it => it.title) == ["Labels"] and present.leftovers.is_empty()
    expect present.load.spare - present.load.used == 40

    region.cora.send(region.ticking(id, week: march_8))
    expect region.cora.send(region.ticking(id, is_done: false)) fails _
    expect region.figures(id) == (2, 2, 0, 300)
    past = region.corner_list(week: this_week)
    expect past.load.used == 60
      and past.items[0].mark == :moved(march_8)
      and past.items[0].done is none
  })
}

test "a late tick settles a job, and one that's no longer left over is still outstanding" {
  play(() => {
    region = set_up_region()
    id = region.leave_labels_undone()
    wait(168h)
    region.cora.send(region.ticking(id))
    expect region.rita.send(catching_up(id, [(region.corner, march_8)])) fails e
      and e.message == "Corner has already done this job."
    region.cora.send(region.ticking(id, is_done: false))
    expect outstanding_rows(region.rita) == ["Labels, Corner, not_done, 60, March 8"]

    wait(168h * 4)
    later = Region { ..region, rita: signed_in("admin"), cora: signed_in("cora") }
    expect later.corner_list().leftovers.is_empty()
    expect outstanding_rows(later.rita) == ["Labels, Corner, not_done, 60, April 5"]
  })
}

test "a catch-up can be missed or taken back, and the store is then outstanding again" {
  play(() => {
    region = set_up_region()
    (rita, corner, id) = (region.rita, region.corner, region.leave_labels_undone())
    wait(168h)
    rita.send(catching_up(id, [(corner, march_8)]))
    wait(168h)
    expect outstanding_rows(rita) == ["Labels, Corner, not_done, 60, March 15"]
    expect region.corner_list().leftovers.map(it => it.week) == [march_8]
    rita.send(catching_up(id, [(corner, march_22)]))
    expect region.change_corner(4, 0.75) fails e
      and e.message.contains("by 15 min in the week of March 22")

    expect rita.send(Server.gate.take_back(id, corner, "Busy", listed_in: march_15)) fails _
    rita.send(Server.gate.take_back(id, corner, "Busy", listed_in: march_22))
    kill()
    start([])
    expect outstanding_rows(rita) == ["Labels, Corner, taken_back, 60, March 15"]
    expect region.corner_list().leftovers.is_empty()
    for week in this_week..=march_22 {
      expect region.cora.send(region.ticking(id, week: week)) fails _
    }

    expect region.used() == [60, 220] and region.used(week: march_8) == [60, 0]
    expect region.corner_list(week: this_week).items[0].mark == :moved(march_8)
    expect region.corner_list(week: march_8).items[0].mark == :moved(march_22)
  })
}

test "a job can be released to a store after its catch-up is taken back" {
  play(() => {
    region = set_up_region()
    id = region.release_labels(to: [region.mall])
    region.rita.send(catching_up(id, [(region.corner, march_8)]))
    region.rita.send(Server.gate.take_back(id, region.corner, "Sooner", listed_in: march_8))
    region.rita.send(region.releasing(id, [region.corner]))
    region.cora.send(region.ticking(id))
    expect region.figures(id) == (1, 2, 0, 280) and region.used(week: march_8) == [0, 0]
  })
}

test "a record stays a record if the clock is set back" {
  play(() => {
    region = set_up_region()
    (rita, corner, id) = (region.rita, region.corner, region.leave_labels_undone())
    move_clock(168h)
    rita.send(catching_up(id, [(corner, march_8)]))
    rita.send(Server.gate.take_back(id, corner, "Busy", listed_in: march_8))
    move_clock(-168h)
    expect outstanding_rows(rita) == ["Labels, Corner, taken_back, 60, March 8"]
    for call in [
      Server.gate.take_back(id, corner, "Busy"),
      catching_up(id, [(corner, this_week)]),
      region.releasing(id, [corner]),
    ] {
      expect rita.send(call) fails e and e.kind is :invalid
    }

    expect region.cora.send(region.ticking(id)) fails e and e.kind is :invalid
    expect region.change_corner(4, 0.75) fails e and e.message.ends_with("Give it 1.00 hours.")
  })
}

test "if two regional managers catch a store up at once, just one of them does" {
  play(() => {
    region = set_up_region()
    id = region.release_labels(to: [region.mall])
    managers = [region.rita, invited("ann", :regional_manager).0]
    simulate(only: [], () => {
      replies = tasks.map_index(2, i => {
        managers[i].post_call(catching_up(id, [(region.corner, march_8 + i)]))
      })

      used = [march_8, march_15].map(week => region.used(week: week)[0])
      outcome = (replies.map(reply => reply.status()), used)
      expect outcome == ([200, 400], [60, 0]) or outcome == ([400, 200], [0, 60])
    })
  })
}

test "if a late tick races a catch-up, just one of them happens" {
  play(() => {
    region = set_up_region()
    id = region.leave_labels_undone()
    move_clock(168h)
    racers = [
      (region.cora, region.ticking(id)),
      (region.rita, catching_up(id, [(region.corner, march_8)])),
    ]
    simulate(only: [], () => {
      replies = tasks.map_index(2, i => racers[i].0.post_call(racers[i].1))
      outcome =
        (replies.map(reply => reply.status()), region.figures(id).0, region.used(week: march_8)[0])
      expect outcome == ([200, 400], 2, 0) or outcome == ([400, 200], 1, 60)
    })
  })
}

// ## Through the page

test "each week's board counts only the stores that have a job in that week" with test_tabs {
  play(() => {
    region = set_up_region()
    region.rita.send(catching_up(crowd_labels_out_of_corner(region), [(region.corner, march_15)]))
    tab = region.pat.open_tab("/week")
    expect tab.texts(css(".released small")) == ["Pricing · 3 h 40 min across 1 store"]
    tab.visit("/week?of=2027-03-15")
    expect tab.texts(css(".released small"))
      == ["Pricing · 1 h across 1 store · caught up from Mar 1"]
    expect tab.texts(css(".released .badge")) == ["0 of 1 done"]
    expect region.sam.open_tab("/week?of=2027-03-15").count(css(".released li")) == 0
    tab.click("Labels")
    expect tab.texts(css(".store-week")) == ["Week of Mar 15", "Week of Mar 1"]
  })
}

test "a record says where its job went, and is never done or still to do" with test_tabs {
  play(() => {
    region = set_up_region()
    id = region.leave_labels_undone()
    wait(168h)
    region.rita.send(catching_up(id, [(region.corner, march_8)]))
    tab = region.cora.open_tab("/")
    tab.click("Labels")
    tab.click("Previous week")
    expect tab.is_visible("Moved to the week of Mar 8")
    expect tab.is_disabled("Labels") and not tab.is_checked("Labels")
    expect tab.texts(css(".stats dd"))[..3] == ["0 min", "0 of 1 job done", "1 h"]

    board = region.rita.open_tab("/week")
    expect board.texts(css(".released .badge")) == ["1 of 1 done"]
    board.click("Previous week")
    expect board.texts(css(".released small")) == ["Pricing · 4 h 40 min across 2 stores"]
    expect board.texts(css(".released .badge")) == ["1 of 2 done"]
    board.visit("/jobs")
    expect board.texts(css("td:nth-child(5) .badge")) == ["2 of 2 done"]
  })
}

test "a catch-up is taken back from the store's list for that week" with test_tabs {
  play(() => {
    region = set_up_region()
    region.rita.send(catching_up(region.release_labels(to: [region.mall]), [
      (region.corner, march_8),
    ]))
    tab = region.rita.open_tab("/stores/{region.corner}?of=2027-03-08")
    tab.click("Take back Labels")
    tab.type("Tell Pricing why", "Two people are off sick")
    tab.click("Take it back")
    expect outstanding_rows(region.rita) == ["Labels, Corner, taken_back, 60, March 1"]
  })
}

test "the first week with room is preselected, and a full one is refused" with test_tabs {
  play(() => {
    region = set_up_region()
    _ = crowd_labels_out_of_corner(region)
    tab = region.rita.open_tab("/outstanding")
    tab.click("Catch Corner up on Labels")
    expect tab.value("Week for Corner") == "{march_15}"
    options = tab.texts(css("dialog option"))
    expect options.size == 53 and options[52] == "Feb 28, 2028 · 1 h left"
    tab.type("Week for Corner", "Mar 8, 2027 · 30 min over")
    tab.click("Give it to 1 store")
    expect tab.screen().contains("Corner by 30 min in the week of March 8.")
    tab.type("Week for Corner", "Mar 15, 2027 · 1 h left")
    tab.click("Give it to 1 store")
    expect tab.is_visible("Nothing is outstanding.") and tab.count(css("dialog.catch-up")) == 0
    expect region.used(week: march_15) == [60, 0]
  })
}

test "several stores are caught up in one step, once, whatever the network does" with test_tabs {
  play(() => {
    region = set_up_region()
    _ = region.release_labels()
    wait(168h)
    tab = region.rita.open_tab("/outstanding")
    tab.click("Catch Mall up on Labels")
    expect tab.is_checked("Mall") and not tab.is_checked("Corner")
    tab.click("Tick all that have a week")
    tab.type("Week for Corner", "Mar 22, 2027 · 1 h left")
    tab.set_network(each(:ok, :lost_request(1), :lost_reply(1), :repeat(5s)))
    tab.click("Give it to 2 stores")
    expect becomes_true(45s, () => tab.is_visible("Given to 2 stores."))
    wait(45s)
    expect [march_8, march_15, march_22].map(week => region.used(week: week))
      == [[0, 220], [0, 0], [60, 0]]
  })
}

test "a store with no room has no week preselected, and one that ticks late drops out"
    with test_tabs {
  play(() => {
    region = set_up_region()
    id = region.leave_labels_undone()
    wait(168h)
    region.change_corner(4, 0.75)
    tab = region.rita.open_tab("/outstanding")
    tab.click("Catch Corner up on Labels")
    expect tab.value("Week for Corner") == "" and tab.is_disabled("Give it to 1 store")
    region.cora.send(region.ticking(id))
    expect becomes_true(15s, () => tab.is_visible("No store is outstanding on this job any more."))
    expect tab.is_disabled("Give it to 0 stores")
  })
}

import tasks
import test_tabs { css }
import server/scenarios { move_clock, wait }
import ./account { joined, signed_in }
import ./main { play }
import ./region { Region, propose_job, set_up_region, this_week }
import ./gate
import ./loads

test "the regional manager adds a store, and then changes it" with scenarios, test_tabs {
  play(() => {
    tab = signed_in("admin").open_tab("/")
    tab.click("1. Add your stores")
    tab.click("Add a store")
    tab.type("Name", "Corner")
    tab.type("Aisles", "4")
    tab.type("Spare hours a week", "2.1")
    tab.click("Save")
    expect tab.is_visible("Enter from 0 to 1,000 hours, to the quarter hour, such as 7.5.")
    tab.type("Spare hours a week", "2.25")
    tab.click("Save")
    expect tab.texts(css("tbody td"))[..3] == ["Corner", "4", "2 h 15 min"]

    tab.click("Edit Corner")
    tab.type("Aisles", "5")
    tab.click("Save")
    expect tab.texts(css("tbody td"))[..3] == ["Corner", "5", "2 h 15 min"]
  })
}

test "two stores can't share a name, and nobody else can add one" with scenarios {
  play(() => {
    rita = signed_in("admin")
    _ = rita.send(Server.stores.add(StoreDetails { name: "Corner", aisles: 4, spare_hours: 2 }))
    again = Server.stores.add(StoreDetails { name: " corner", aisles: 9, spare_hours: 3 })
    expect rita.send(again) fails e and e.message == "There's already a store with that name."
    expect joined("mal").send(again) fails e and e.kind is :forbidden
  })
}

fn adjusting_corner(
  region: Region,
  was: SpareHours?,
  now: SpareHours?,
) -> calls.ExportCall<WeekHours> {
  change = Edit.of(WeekHours { hours: was }, WeekHours { hours: now })
  Server.stores.adjust_week(region.corner, this_week, change)
}

fn corner_spare(region: Region, week: Week) -> Int {
  region.rita.send(Server.loads.tightest(week, 1))[0].spare
}

test "new aisles count from this week on, and leave earlier weeks alone" with scenarios {
  play(() => {
    region = set_up_region()
    for ahead in 0..3 { _ = region.release_labels(week: this_week + ahead) }

    wait(168h)
    region.change_corner(6, 3)
    expect [0, 1, 2].map(ahead => region.used(week: this_week + ahead)[0]) == [60, 80, 80]
    expect [0, 1, 9].map(ahead => corner_spare(region, this_week + ahead)) == [120, 180, 180]
    expect region.rita.send(adjusting_corner(region, none, 9)) fails e
      and e.message.contains("is over")
  })
}

test "a change to a store is refused if it would overload a later week" with scenarios {
  play(() => {
    region = set_up_region()
    _ = region.release_labels(week: this_week + 2)
    expect region.change_corner(11, 2) fails e
      and e.message.contains("by 10 min in the week of March 15")
    expect region.change_corner(4, 0.75) fails e and e.message.contains("by 15 min")
    region.change_corner(10, 2)
  })
}

test "one week's own hours limit its releases, and outlast a change to the usual ones"
    with scenarios {
  play(() => {
    region = set_up_region()
    for other in [region.cora, region.pat] {
      expect other.send(adjusting_corner(region, none, 1)) fails e and e.kind is :forbidden
    }

    _ = region.rita.send(adjusting_corner(region, none, 1))
    region.change_corner(4, 5)
    expect region.release_new("Prices", 61, 0) fails e and e.message.contains("Corner by 1 min")
    _ = region.release_new("Prices", 60, 0)
    expect region.rita.send(adjusting_corner(region, 1, 0.5)) fails e
      and e.message.contains("by 30 min")

    _ = region.rita.send(adjusting_corner(region, 1, none))
    expect corner_spare(region, this_week) == 300
  })
}

test "a refusal gives the hours that the week needs, and doesn't offer a ticked job back"
    with scenarios {
  play(() => {
    region = set_up_region()
    region.cora.send(region.ticking(region.release_new("Prices", 20, 20)))
    expect region.change_corner(4, 1) fails e
      and e.message
        == "That would overload the store by 40 min in the week of March 1. That week needs at least 1 h 45 min. Give it 1.75 hours."
    expect region.change_corner(6, 2) fails e
      and e.message
        == "That would overload the store by 20 min in the week of March 1. That week needs at least 2 h 30 min. Give it 2.50 hours."

    _ = region.rita.send(adjusting_corner(region, none, 1.75))
    region.change_corner(4, 1)
    expect corner_spare(region, this_week) == 105 and corner_spare(region, this_week + 1) == 60
  })
}

test "a refusal only suggests taking jobs back if the unticked ones would free enough"
    with scenarios {
  play(() => {
    region = set_up_region()
    region.cora.send(region.ticking(region.release_new("Prices", 60, 0)))
    _ = region.release_new("Signs", 40, 0)
    expect region.change_corner(4, 1) fails e
      and e.message
        == "That would overload the store by 40 min in the week of March 1. That week needs at least 1 h 45 min. Give it 1.75 hours, or take jobs back from it."
    expect region.change_corner(4, 0.75) fails e
      and e.message
        == "That would overload the store by 55 min in the week of March 1. That week needs at least 1 h 45 min. Give it 1.75 hours."
  })
}

test "a refusal gives no hours that a week can't have, or can't be given with its present aisles"
    with scenarios {
  play(() => {
    region = set_up_region()
    region.change_corner(4, 10)
    id = propose_job(region.pat, region.terms("Refit", 0, 125))
    region.rita.send(region.releasing(id, [region.corner]))
    expect region.change_corner(480, 10) fails e and e.message.contains("needs at least 1,000 h.")
    expect region.change_corner(481, 1_000) fails e
      and e.message
        == "That would overload the store by 2 h 5 min in the week of March 1. Take jobs back from it first."
    region.cora.send(region.ticking(id))
    expect region.change_corner(481, 1_000) fails e
      and e.message == "That would overload the store by 2 h 5 min in the week of March 1."

    expect region.change_corner(2, 4) fails e
      and e.message.ends_with("That week needs at least 4 h 15 min. Enter 4.25 spare hours a week.")
    region.change_corner(2, 4.25)
  })
}

test "a week that's already overloaded isn't offered a way out that would itself be refused"
    with scenarios {
  play(() => {
    region = set_up_region()
    _ = (region.release_new("Prices", 20, 20), region.release_new("Signs", 5, 0))
    _ = region.rita.send(adjusting_corner(region, none, 2))
    move_clock(168h)
    region.change_corner(8, 2)
    move_clock(-168h)
    expect region.change_corner(9, 2) fails e and e.message.ends_with("Give it 3.50 hours.")
    expect region.change_corner(5, 2) fails e and e.message.ends_with("needs at least 2 h 15 min.")
  })
}

test "a refused taking back doesn't ask for more hours than a week can have" with scenarios {
  play(() => {
    region = set_up_region()
    region.change_corner(4, 10)
    ids = [125, 1].map(per_aisle => propose_job(region.pat, region.terms("Refit", 0, per_aisle)))
    for id in ids { region.rita.send(region.releasing(id, [region.corner])) }
    move_clock(168h)
    region.change_corner(480, 10)
    move_clock(-168h)
    expect region.rita.send(Server.gate.take_back(ids[1], region.corner, "Too much")) fails e
      and e.message == "Corner has changed, and would still be over by 990 h."
  })
}

test "the store's form shows why a change is refused, and the way out" with scenarios, test_tabs {
  play(() => {
    region = set_up_region()
    _ = region.release_new("Prices", 20, 20)
    tab = region.rita.open_tab("/stores")
    tab.click("Edit Corner")
    tab.type("Spare hours a week", "1")
    tab.click("Save")
    expect tab.has_text(css("dialog"), "at least 1 h 45 min. Give it 1.75 hours, or take jobs back")
  })
}

test "a week that a fast clock kept from a store's change can still be lightened" with scenarios {
  play(() => {
    region = set_up_region()
    (_, signs) = (region.release_new("Prices", 20, 20), region.release_new("Signs", 5, 0))
    move_clock(168h)
    region.change_corner(8, 2)
    move_clock(-168h)

    taking_back = Server.gate.take_back(signs, region.corner, "Too much")
    expect region.rita.send(taking_back) fails e
      and e.message
        == "Corner has changed, and would still be over by 1 h. Give that week 3.25 hours first."
    _ = region.rita.send(adjusting_corner(region, none, 3.25))
    region.rita.send(taking_back)
    expect region.used()[0] == 180
  })
}

test "if a release races a cut in hours that leaves no room for it, just one of them happens"
    with scenarios {
  play(() => {
    region = set_up_region()
    id = propose_job(region.pat, region.terms("Labels", 61, 0))
    (releasing, cutting) =
      (region.releasing(id, [region.corner]), adjusting_corner(region, none, 1))
    simulate(only: [], () => {
      statuses = tasks.map_index(2, i => {
        (if i == 0 {
          region.rita.post_call(releasing)
        } else {
          region.rita.post_call(cutting)
        }).status()
      })

      outcome = (statuses, region.used()[0], corner_spare(region, this_week))
      expect outcome == ([200, 400], 61, 120) or outcome == ([400, 200], 0, 60)
    })
  })
}

test "the list of stores shows the time that's left in each week ahead" with scenarios, test_tabs {
  play(() => {
    region = set_up_region()
    _ = region.rita.send(adjusting_corner(region, none, 0))
    _ = region.release_new("Prices", 5, 10, week: this_week + 1)
    tab = region.pat.open_tab("/stores")
    expect tab.texts(css("tr:nth-child(1) .week-cell"))
      == ["0 min left", "1 h 15 min left", "2 h left", "2 h left", "2 h left", "2 h left"]
    expect tab.texts(css("tr:nth-child(2) .week-cell"))[..3]
      == ["10 h left", "6 h 35 min left", "10 h left"]
    expect not tab.is_visible("Add a store") and not tab.is_visible("Edit Corner")

    was = StoreDetails { name: "Corner", aisles: 4, spare_hours: 2 }
    stretching =
      Server.stores.update(region.corner, Edit.of(was, StoreDetails { ..was, spare_hours: 99 }))
    expect region.pat.send(stretching) fails e and e.kind is :forbidden
  })
}

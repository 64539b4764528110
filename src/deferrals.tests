// Which weeks a job can be deferred to, and correcting a deferral by moving it back.
import calls { Edit, Seen }
import tasks
import test_tabs { css }
import server/scenarios { move_clock }
import ../share/weeks { Week }
import ./gate
import ./job { Status, Terms }
import ./jobs
import ./main { play }
import ./proposals
import ./region {
  Region, april_5, march_8, march_15, march_22, march_29, proposal, propose_job, set_up_region,
  this_week,
}

with scenarios

fn propose_for(region: Region, week: Week) -> Text {
  propose_job(region.pat, Terms { ..region.terms("Labels", 20, 10), week })
}

// Returns the job's week and status afterward.
fn move(region: Region, id: Str, week: Week, reason: Str = "Too busy") -> (Week, Status) {
  region.rita.send(Server.gate.defer(Seen.of(proposal(region.rita, id)), week, reason))
  moved = proposal(region.pat, id)
  (moved.terms.week, moved.status)
}

test "a deferred job is moved back, as far as the week that was asked for, and still waits" {
  play(() => {
    region = set_up_region()
    id = propose_for(region, march_8)
    expect move(region, id, april_5, "Stocktaking") == (april_5, :deferred)
    expect move(region, id, march_15, "Wrong week") == (march_15, :deferred)
    expect move(region, id, this_week) fails e
      and e.message == "It can't be moved to before the week of March 8."
    expect move(region, id, march_8, "There's room") == (march_8, :proposed)

    history = region.pat.send(Server.jobs.sheet(id)).history
    expect history.map(line => "{line.text}: {line.reason else "-"}") == [
      "Regional manager moved it back to the week of March 8: There's room",
      "Regional manager moved it back to the week of March 15: Wrong week",
      "Regional manager deferred it to the week of April 5: Stocktaking",
      "pat proposed it: -",
    ]

    expect [march_8, march_15, april_5].all(week => region.used(week: week) == [0, 0])
    region.rita.send(region.releasing(id, [region.corner]))
    expect region.used(week: march_8) == [60, 0]
  })
}

test "a job isn't moved before the week of its last edit, or into one that's over" {
  play(() => {
    region = set_up_region()
    id = propose_for(region, march_8)
    _ = move(region, id, march_15)
    was = proposal(region.pat, id).terms
    _ = region.pat.send(Server.proposals.revise(id, Edit.of(was, Terms { ..was, week: march_22 })))
    _ = move(region, id, april_5)
    expect move(region, id, march_15) fails e
      and e.message == "It can't be moved to before the week of March 22."
    if each(true, false) {
      expect move(region, id, march_22) == (march_22, :proposed)
    } else {
      move_clock(168h * 4)
      expect move(region, id, march_22) fails e and e.message.contains("That week is over")
      expect move(region, id, march_29) == (march_29, :deferred)
    }
  })
}

test "the weeks offered for a move back are just those that are accepted" {
  play(() => {
    region = set_up_region()
    id = propose_for(region, march_15)
    _ = move(region, id, april_5)
    move_clock(168h * each(0, 3, 4))
    offered = region.rita.send(Server.jobs.other_weeks(id, :earlier)).map(it => it.week)
    expect region.rita.send(Server.jobs.sheet(id)).may_move_back
    for week in reverse this_week..april_5 {
      expect (region.rita.post_call(region.deferring(id, week)).status() == 200)
        == offered.has(week)
    }

    expect not region.rita.send(Server.jobs.sheet(id)).may_move_back
  })
}

test "if a move back races an edit that asks for a later week, just one of them happens" {
  play(() => {
    region = set_up_region()
    id = propose_for(region, march_8)
    _ = move(region, id, april_5)
    was = proposal(region.pat, id).terms
    (moving, editing) = (
      region.deferring(id, march_15),
      Server.proposals.revise(id, Edit.of(was, Terms { ..was, week: march_22 })),
    )
    simulate(only: [], () => {
      (moved, edited) =
        tasks.all(() => region.rita.post_call(moving), () => region.pat.post_call(editing))
      outcome = (moved.status() == 200, edited.status() == 200, proposal(region.pat, id).terms.week)
      expect outcome == (true, false, march_15) or outcome == (false, true, march_22)
    })
  })
}

test "the regional manager sees which earlier weeks have room, and the department is told why"
    with test_tabs {
  play(() => {
    region = set_up_region()
    _ = region.release_new("Stocktaking", 100, 0, week: march_8)
    id = propose_for(region, march_8)
    _ = move(region, id, march_29)
    (tab, theirs) = (region.rita.open_tab("/jobs/{id}"), region.pat.open_tab("/jobs/{id}"))
    expect not theirs.is_visible("Move earlier…")
    tab.click("Move earlier…")
    expect tab.texts(css(".week-choices span")) == [
      "Mar 8 – Mar 14", "Overloads 1 store", "Mar 15 – Mar 21", "Fits", "Mar 22 – Mar 28", "Fits",
    ]
    tab.type("Tell Pricing why", "Wrong week")
    tab.click("Move")
    expect tab.is_visible("Moved to Mar 15 – Mar 21.") and tab.is_visible("Deferred")
    notice = "Regional manager moved it back to the week of March 15: “Wrong week”"
    expect scenarios.becomes_true(15s, () => theirs.is_visible(notice))

    tab.click("Move earlier…")
    tab.click(css(".week-choices input"))
    tab.type("Tell Pricing why", "Corner can be left out")
    tab.click("Move")
    expect tab.is_visible("Proposed") and not tab.is_visible("Move earlier…")
  })
}

// Opens Defer, and returns the weeks that it offers.
fn weeks_to_defer_to(region: Region, id: Str) -> List<Text> {
  tab = region.rita.open_tab("/jobs/{id}")
  tab.click("Defer…")
  weeks = tab.texts(css(".week-choices span:not(.badge)"))
  expect tab.is_visible("It's already in the last week that can be planned.") == weeks.is_empty()
  weeks
}

test "Defer offers 13 weeks, and neither it nor Propose again goes past the last that can be planned"
    with test_tabs {
  play(() => {
    region = set_up_region()
    offered = weeks_to_defer_to(region, propose_for(region, this_week))
    expect (offered.size, offered[0], offered[12]) == (13, "Mar 8 – Mar 14", "May 31 – Jun 6")
    expect weeks_to_defer_to(region, propose_for(region, this_week + 51)) == ["Feb 28 – Mar 5"]
    last = propose_for(region, this_week + 52)
    expect weeks_to_defer_to(region, last).is_empty()

    region.rita.send(region.releasing(last, [region.corner, region.mall]))
    tab = region.pat.open_tab("/jobs/{last}")
    tab.click("Propose again")
    expect tab.value("Which week?") == "{this_week + 52}"
  })
}

test "a proposal that nobody decided on waits until it's moved to a week that isn't over"
    with test_tabs {
  play(() => {
    region = set_up_region()
    id = propose_job(region.pat, region.terms("Posters", 5, 0))
    move_clock(168h * 2)
    tab = region.rita.open_tab("/week?of=2027-03-08")
    expect tab.count(css(".waiting li")) == 0 and tab.texts(css(".elsewhere a")) == ["Mar 15 (1)"]
    expect tab.has_text(css(".elsewhere"), "Waiting in other weeks")
    for day in ["2027-03-01", "2027-03-15"] {
      tab.visit("/week?of={day}")
      expect tab.texts(css(".waiting li a")) == ["Posters"]
    }

    tab.click("Posters")
    expect tab.is_visible("Its week ended before it was released. It has to move to a later one.")
    expect weeks_to_defer_to(region, id)[0] == "Mar 15 – Mar 21"

    theirs = region.pat.open_tab("/jobs/{id}/edit")
    expect theirs.value("Which week?") == "{this_week}"
    expect theirs.texts(css("option[value='{this_week}']")) == ["Mar 1 – Mar 7 (over)"]
    theirs.type("Fixed minutes", "6")
    theirs.click("Save")
    expect theirs.is_visible("That week is over. Choose this week or a later one.")
    expect proposal(region.pat, id).terms.effort.fixed == 5
  })
}

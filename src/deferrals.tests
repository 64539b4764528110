// Correcting a deferral, by moving the job to an earlier week.
import calls { Edit, Seen }
import tasks
import test_tabs { css }
import server/scenarios { move_clock }
import ../share/weeks { Week }
import ./gate
import ./job { Status, Terms }
import ./jobs
import ./main { play }
import ./proposals
import ./region {
  Region, april_5, march_8, march_15, march_22, march_29, proposal, propose_job, set_up_region,
  this_week,
}

with scenarios

fn propose_for(region: Region, week: Week) -> Text {
  propose_job(region.pat, Terms { ..region.terms("Labels", 20, 10), week })
}

// Returns the job's week and status afterward.
fn move(region: Region, id: Str, week: Week, reason: Str = "Too busy") -> (Week, Status) {
  region.rita.send(Server.gate.defer(Seen.of(proposal(region.rita, id)), week, reason))
  moved = proposal(region.pat, id)
  (moved.terms.week, moved.status)
}

test "a deferred job is moved back, as far as the week that was asked for, and still waits" {
  play(() => {
    region = set_up_region()
    id = propose_for(region, march_8)
    expect move(region, id, april_5, "Stocktaking") == (april_5, :deferred)
    expect move(region, id, march_15, "Wrong week") == (march_15, :deferred)
    expect move(region, id, this_week) fails e
      and e.message == "It can't be moved to before the week of March 8."
    expect move(region, id, march_8, "There's room") == (march_8, :proposed)

    history = region.pat.send(Server.jobs.sheet(id)).history
    expect history.map(line => "{line.text}: {line.reason else "-"}") == [
      "Regional manager moved it back to the week of March 8: There's room",
      "Regional manager moved it back to the week of March 15: Wrong week",
      "Regional manager deferred it to the week of April 5: Stocktaking",
      "pat proposed it: -",
    ]

    expect [march_8, march_15, april_5].all(week => region.used(week: week) == [0, 0])
    region.rita.send(region.releasing(id, [region.corner]))
    expect region.used(week: march_8) == [60, 0]
  })
}

test "a job isn't moved before the week of its last edit, or into one that's over" {
  play(() => {
    region = set_up_region()
    id = propose_for(region, march_8)
    _ = move(region, id, march_15)
    was = proposal(region.pat, id).terms
    _ = region.pat.send(Server.proposals.revise(id, Edit.of(was, Terms { ..was, week: march_22 })))
    _ = move(region, id, april_5)
    expect move(region, id, march_15) fails e
      and e.message == "It can't be moved to before the week of March 22."
    if each(true, false) {
      expect move(region, id, march_22) == (march_22, :proposed)
    } else {
      move_clock(168h * 4)
      expect move(region, id, march_22) fails e and e.message.contains("That week is over")
      expect move(region, id, march_29) == (march_29, :deferred)
    }
  })
}

test "the weeks offered for a move back are just those that are accepted" {
  play(() => {
    region = set_up_region()
    id = propose_for(region, march_15)
    _ = move(region, id, april_5)
    move_clock(168h * each(0, 3, 4))
    offered = region.rita.send(Server.jobs.other_weeks(id, :earlier)).map(it => it.week)
    expect region.rita.send(Server.jobs.sheet(id)).may_move_back
    for week in reverse this_week..april_5 {
      expect (region.rita.post_call(region.deferring(id, week)).status() == 200)
        == offered.has(week)
    }

    expect not region.rita.send(Server.jobs.sheet(id)).may_move_back
  })
}

test "if a move back races an edit that asks for a later week, just one of them happens" {
  play(() => {
    region = set_up_region()
    id = propose_for(region, march_8)
    _ = move(region, id, april_5)
    was = proposal(region.pat, id).terms
    (moving, editing) = (
      region.deferring(id, march_15),
      Server.proposals.revise(id, Edit.of(was, Terms { ..was, week: march_22 })),
    )
    simulate(only: [], () => {
      (moved, edited) =
        tasks.all(() => region.rita.post_call(moving), () => region.pat.post_call(editing))
      outcome = (moved.status() == 200, edited.status() == 200, proposal(region.pat, id).terms.week)
      expect outcome == (true, false, march_15) or outcome == (false, true, march_22)
    })
  })
}

test "the regional manager sees which earlier weeks have room, and the department is told why"
    with test_tabs {
  play(() => {
    region = set_up_region()
    _ = region.release_new("Stocktaking", 100, 0, week: march_8)
    id = propose_for(region, march_8)
    _ = move(region, id, march_29)
    (tab, theirs) = (region.rita.open_tab("/jobs/{id}"), region.pat.open_tab("/jobs/{id}"))
    expect not theirs.is_visible("Move earlier…")
    tab.click("Move earlier…")
    expect tab.texts(css(".week-choices span")) == [
      "Mar 8 – Mar 14", "Overloads 1 store", "Mar 15 – Mar 21", "Fits", "Mar 22 – Mar 28", "Fits",
    ]
    tab.type("Tell Pricing why", "Wrong week")
    tab.click("Move")
    expect tab.is_visible("Moved to Mar 15 – Mar 21.") and tab.is_visible("Deferred")
    notice = "Regional manager moved it back to the week of March 15: “Wrong week”"
    expect scenarios.becomes_true(15s, () => theirs.is_visible(notice))

    tab.click("Move earlier…")
    tab.click(css(".week-choices input"))
    tab.type("Tell Pricing why", "Corner can be left out")
    tab.click("Move")
    expect tab.is_visible("Proposed") and not tab.is_visible("Move earlier…")
  })
}

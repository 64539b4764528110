// Draws a store's weeks and a change that may overload them, and then does what the refusal says.
import calls { Edit }
import random
import server/scenarios { move_clock }
import ../share/workload { Hours, time_text }
import ./chance { pick }
import ./checklist
import ./gate
import ./job { Terms }
import ./main { play }
import ./region { Region, propose_job, set_up_region, this_week }
import ./stores { WeekHours }

// Weeks are numbered from the scene's first, and hours are counted in quarters.
type Change = record(aisles: Int, quarters: Int) | adjust(week: Int, quarters: Int?)
type WayOut = own_hours | usual_hours | taking_back

fn hours(quarters: Int) -> Hours { Hours.units(quarters * 25) }

fn make(region: Region, change: Change) {
  match change {
    :record(aisles, quarters) => region.change_corner(aisles, hours(quarters))
    :adjust(week, quarters) => {
      wanted = if quarters is some(own) {
        WeekHours { hours: hours(own) }
      } else {
        WeekHours { hours: none }
      }

      edit_of_hours = Edit.of(region.corner_list(week: this_week + week).hours, wanted)
      _ = region.rita.send(
        Server.stores.adjust_week(region.corner, this_week + week, edit_of_hours)
      )
    }
  }
}

// This is "" if the change is made.
fn refusal_of(region: Region, change: Change) -> Text {
  make(region, change) catch e { return e.message }
  ""
}

fn week_named(refusal: Str) -> Int? {
  if refusal.is_empty() { return none }
  if refusal.contains("week of March 1") { 0 } else { 1 }
}

// Corner begins with 4 aisles and room for any of these jobs. At 500 aisles, some need more hours
// than a week can have.
fn fill_corner(region: Region, edit rng: random.Rng) {
  make(region, :record(4, 120))
  for week in [0, 0, 0, 1, 1] {
    (fixed, per_aisle) = pick(edit rng, [(60, 0), (41, 0), (0, 15), (20, 20), (1, 120)])
    terms = Terms { ..region.terms("Job", fixed, per_aisle), week: this_week + week }
    id = propose_job(region.pat, terms)
    region.rita.send(region.releasing(id, [region.corner]))
    region.cora.send(Server.checklist.set_done(id, region.corner, terms.week, rng.below(2) == 0))
  }

  if rng.below(3) == 0 { make(region, :adjust(rng.below(2), 100)) }
}

fn any_change(edit rng: random.Rng) -> Change {
  quarters = pick(edit rng, [0, 3, 6, 12, 30, 120])
  match rng.below(6) {
    0 => :adjust(rng.below(2), quarters)
    1 => :adjust(rng.below(2), none)
    else => :record(pick(edit rng, [1, 2, 4, 9, 60, 500]), quarters)
  }
}

// Follows one way out, and returns the change that's then to be made.
fn follow(region: Region, way: WayOut, week: Int, needed: Int, change: Change) -> Change {
  match (way, change) {
    (:taking_back, _) => {
      for item in region.corner_list(week: this_week + week).items.filter(it => it.done is none) {
        region.rita.send(Server.gate.take_back(item.job_id, region.corner, "Busy"))
      }

      change
    }
    (:own_hours, :adjust(_, _)) => :adjust(week, needed)
    (:own_hours, :record(_, _)) => {
      make(region, :adjust(week, needed))
      change
    }
    (:usual_hours, :record(aisles, _)) => :record(aisles, needed)
    (:usual_hours, :adjust(_, _)) => panic("that form has no usual hours")
  }
}

test "every way out that a refusal suggests clears the week that it names" (seed: u64, way: WayOut)
    with scenarios {
  set_time_limit(5m)
  play(() => {
    region = set_up_region()
    var rng = random.new(seed)
    fill_corner(region, edit rng)

    // A fast clock keeps this change from the first week, which may then be overloaded already.
    is_reopened = rng.below(4) == 0
    if is_reopened {
      move_clock(168h)
      _ = refusal_of(region, :record(pick(edit rng, [2, 9]), pick(edit rng, [12, 30])))
      move_clock(-168h)
    }

    for _ in 0..6 {
      change = any_change(edit rng)
      refusal = refusal_of(region, change)
      week = week_named(refusal) else continue
      (list, usual) = (
        region.corner_list(week: this_week + week),
        copy region.rita.send(Server.stores.list())[0].details,
      )
      (aisles, spare) = match change {
        :record(aisles, quarters) => (aisles, list.hours.hours else hours(quarters))
        :adjust(_, quarters) => (usual.aisles, quarters.map(hours) else usual.spare_hours)
      }

      work = list.items.map(it => (it.effort.fixed + it.effort.per_aisle * aisles, it.done is none))
      used = work.sum(it => it.0)
      (excess, needed) = (used - spare.units * 60 / 100, used.ceil_div(15))
      offered = WayOut.all.filter(it => match it {
        :own_hours => refusal.contains("Give it {hours(needed)} hours")
        :usual_hours => refusal.contains("Enter {hours(needed)} spare hours a week")
        :taking_back => refusal.contains(" back ")
      })

      if offered.has(way) {
        after = week_named(refusal_of(region, follow(region, way, week, needed, change)))
        expect (refusal, after is none or after == week + 1) == (refusal, true)
      }

      expect refusal.contains("by {time_text(excess)} in")
      expect refusal.contains("needs at least {time_text(needed * 15)}.") == (needed <= 4_000)
      if not is_reopened {
        expect offered.has(:taking_back) == (work.filter(it => it.1).sum(it => it.0) >= excess)
        expect offered.any(it => it is not :taking_back) == (needed <= 4_000)
      }
    }
  })
}

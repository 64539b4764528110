// Jobs as head office and the regional manager see them, with what each means for its stores.
import server/backend { Now, User }
import ../share/department_tag { DepartmentTag }
import ../share/store_load { Load }
import ../share/weeks { Week, horizon }
import ../share/workload { minutes_for }
import ./access { FoundJob, Viewer }
import ./calendar
import ./checklist { Done }
import ./departments
import ./history { HistoryLine }
import ./loads
import ./proposals { Proposal }
import ./standing { Standing }
import ./state { State }

// What a job means for one store. `left` is the spare time that remains with the job counted once,
// whether or not the store has it yet. It's negative if the job would overload the store.
// `load` is of the week that the store has it in, or else the job's own. `standing` is none until
// the job is released.
pub data Impact {
  load: Load,
  minutes: Int,
  left: Int,
  is_released: Bool = false,
  done: Done? = none,
  standing: Standing? = none,
}

// A job's figures, which count each store once, unless it's excused.
pub data Tally { stores: Int = 0, done: Int = 0, outstanding: Int = 0, minutes: Int = 0 }

pub fn tally_of(impacts: [Impact]) -> Tally {
  counted = impacts.filter(it => it.standing is not some(:excused))
  Tally {
    stores: counted.size,
    done: counted.count(it => it.standing is some(:done)),
    outstanding: counted.count(it => it.standing is some(:outstanding(_))),
    minutes: counted.sum(it => it.minutes),
  }
}

pub data JobSheet {
  proposal: Proposal,
  department: DepartmentTag,
  impacts: List<Impact>,
  tally: Tally,
  history: List<HistoryLine>,
  is_over: Bool,
  may_release: Bool,
  may_defer: Bool,
  may_move_back: Bool,
  may_undo_excuse: Bool,
  may_edit: Bool,
  may_copy: Bool,
}

export query sheet(user: User, now: Now, db: State, id: Text) -> JobSheet {
  claim if succeeds { access.may_read_job(db, user, id) }

  viewer = access.permit(db, user, :see_region)
  found = viewer.job(db, id)
  this_week = calendar.week_at(db.time_zone, now)
  impacts = impacts_of(db, viewer, found, this_week)
  is_over = found.job.terms.week < this_week
  is_releasable = not is_over
    and found.job.status is not :withdrawn
    and impacts.any(it => it.standing is none | some(:outstanding(_)))
  JobSheet {
    proposal: Proposal(id, found.job),
    department: departments.tag(db, viewer, found.department_id),
    tally: tally_of(impacts),
    impacts,
    history: history.of_job(db, viewer, found.job),
    is_over,
    may_release: viewer.may(:decide) and is_releasable,
    may_defer: viewer.may(:decide) and found.job.is_waiting(),
    may_move_back: viewer.may(:decide)
      and found.job.status is :deferred
      and max(this_week, found.job.earliest_week()) < found.job.terms.week,
    may_undo_excuse: viewer.may(:decide),
    may_edit: viewer.may(:propose) and found.job.is_waiting(),
    may_copy: viewer.may(:propose),
  }
}

// `overloaded` has the names of the stores that a job would overload in that week.
pub data WeekFit { week: Week, overloaded: List<Text> }

const weeks_offered = 13

pub type Direction = earlier | later

// How a job would fit in each week that it could be moved back to, or in the next ones that it
// could be deferred to.
export query other_weeks(
  user: User,
  now: Now,
  db: State,
  id: Text,
  direction: Direction,
) -> List<WeekFit> {
  viewer = access.permit(db, user, :decide)
  var found = viewer.job(db, id), fits = List<WeekFit>()
  (this_week, its_week) = (calendar.week_at(db.time_zone, now), found.job.terms.week)
  first =
    max(this_week, if direction is :earlier { found.job.earliest_week() } else { its_week + 1 })
  end = if direction is :earlier { its_week } else { first + weeks_offered }
  for week in first..min(end, this_week + horizon + 1) {
    found.job.terms.week = week
    impacts = impacts_of(db, viewer, found, this_week)
    fits.push(WeekFit { week, overloaded: overloaded_names(impacts) })
  }

  fits
}

pub fn overloaded_names(impacts: [Impact]) -> List<Text> {
  impacts.filter(it => it.left < 0).map(it => it.load.name).sorted()
}

pub fn impacts_of(db: State, viewer: Viewer, found: FoundJob, this_week: Week) -> List<Impact> {
  (terms, is_out) = (found.job.terms, found.job.status is :released)
  terms.store_ids.map(store_id => {
    stands: Standing? = if is_out {
      standing.of_store(db, viewer, found, store_id, this_week)
    } else {
      none
    }

    due = standing.follow_up_of(db, viewer, found, store_id).week
    is_released = match stands {
      some(:to_do | :done | :outstanding(:not_done)) => true
      some(:excused) => viewer.plan(db, store_id, due).has(found.id)
      else => false
    }

    load = loads.of_store(db, viewer, store_id, if is_released { due } else { terms.week })

    // A store that has yet to be given a released job would do it with the aisles that it has now.
    aisles = if is_out and not is_released {
      viewer.store(db, store_id).aisles
    } else {
      load.aisles
    }

    minutes = minutes_for(terms.effort, aisles)
    left = load.spare - load.used - (if is_released { 0 } else { minutes })
    Impact {
      load,
      minutes,
      left,
      is_released,
      done: checklist.done_at(db, viewer, store_id, found.id),
      standing: stands,
    }
  })
}

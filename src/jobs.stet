// Jobs as head office and the regional manager see them, with what each means for its stores.
import server/backend { Now, User }
import ../share/department_tag { DepartmentTag }
import ../share/impact { Impact, is_listed, overloaded_names }
import ../share/weeks { Week, horizon }
import ../share/workload { minutes_for }
import ./access { FoundJob, Viewer }
import ./calendar
import ./departments
import ./history { HistoryLine }
import ./loads
import ./proposals { Proposal }
import ./standing
import ./state { State }

// A job's figures, which count each store once, unless it's excused.
pub data Tally { stores: Int = 0, done: Int = 0, outstanding: Int = 0, minutes: Int = 0 }

pub fn tally_of(impacts: [Impact]) -> Tally {
  counted = impacts.filter(it => it.standing is not some(:excused(_)))
  Tally {
    stores: counted.size,
    done: counted.count(it => it.standing is some(:done(_))),
    outstanding: counted.count(it => it.standing is some(:outstanding(_))),
    minutes: counted.sum(it => it.minutes),
  }
}

pub data JobSheet {
  proposal: Proposal,
  department: DepartmentTag,
  impacts: List<Impact>,
  tally: Tally,
  history: List<HistoryLine>,
  is_over: Bool,
  may_release: Bool,
  may_defer: Bool,
  may_move_back: Bool,
  may_undo_excuse: Bool,
  may_edit: Bool,
  may_copy: Bool,
}

export query sheet(user: User, now: Now, db: State, id: Text) -> JobSheet {
  claim if succeeds { access.may_read_job(db, user, id) }

  viewer = access.permit(db, user, :see_region)
  found = viewer.job(db, id)
  this_week = calendar.week_at(db.time_zone, now)
  impacts = impacts_of(db, viewer, found, this_week)
  is_over = found.job.terms.week < this_week
  is_releasable =
    not is_over and found.job.status is not :withdrawn and impacts.any(it => it.needs_job())
  JobSheet {
    proposal: Proposal(id, found.job),
    department: departments.tag(db, viewer, found.department_id),
    tally: tally_of(impacts),
    impacts,
    history: history.of_job(db, viewer, found.job),
    is_over,
    may_release: viewer.may(:decide) and is_releasable,
    may_defer: viewer.may(:decide) and found.job.is_waiting(),
    may_move_back: viewer.may(:decide)
      and found.job.status is :deferred
      and max(this_week, found.job.earliest_week()) < found.job.terms.week,
    may_undo_excuse: viewer.may(:decide),
    may_edit: viewer.may(:propose) and found.job.is_waiting(),
    may_copy: viewer.may(:propose),
  }
}

// `overloaded` has the names of the stores that a job would overload in that week.
pub data WeekFit { week: Week, overloaded: List<Text> }

const weeks_offered = 13

pub type Direction = earlier | later

// How a job would fit in each week that it could be moved back to, or in the next ones that it
// could be deferred to.
export query other_weeks(
  user: User,
  now: Now,
  db: State,
  id: Text,
  direction: Direction,
) -> List<WeekFit> {
  viewer = access.permit(db, user, :decide)
  var found = viewer.job(db, id), fits = List<WeekFit>()
  (this_week, its_week) = (calendar.week_at(db.time_zone, now), found.job.terms.week)
  first =
    max(this_week, if direction is :earlier { found.job.earliest_week() } else { its_week + 1 })
  end = if direction is :earlier { its_week } else { first + weeks_offered }
  for week in first..min(end, this_week + horizon + 1) {
    found.job.terms.week = week
    impacts = impacts_of(db, viewer, found, this_week)
    fits.push(WeekFit { week, overloaded: overloaded_names(impacts) })
  }

  fits
}

pub fn impacts_of(db: State, viewer: Viewer, found: FoundJob, this_week: Week) -> List<Impact> {
  found.job.terms.store_ids.map(store_id => impact_at(db, viewer, found, store_id, this_week))
}

fn impact_at(db: State, viewer: Viewer, found: FoundJob, store_id: Str, this_week: Week) -> Impact {
  (own_week, effort) = (found.job.terms.week, found.job.terms.effort)
  if found.job.status is not :released {
    load = loads.of_store(db, viewer, store_id, own_week)
    return Impact(load, minutes_for(effort, load.aisles))
  }

  stands = standing.of_store(db, viewer, found, store_id, this_week)
  if is_listed(stands) {
    listed_in = standing.follow_up_of(db, viewer, found, store_id).week
    load = loads.of_store(db, viewer, store_id, listed_in)
    return Impact(load, minutes_for(effort, load.aisles), standing: stands)
  }

  // If this store were given the job, it would do it with the aisles that it has now.
  minutes = minutes_for(effort, viewer.store(db, store_id).aisles)
  Impact(loads.of_store(db, viewer, store_id, own_week), minutes, standing: stands)
}

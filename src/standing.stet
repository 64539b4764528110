// How each store stands on a released job. This is worked out whenever it's asked for, so it
// follows the clock, and covers jobs of any age.
import ../share/weeks { Week }
import ./access { FoundJob, Viewer }
import ./state { State }

pub type Cause = left_out | taken_back | not_done
pub type Standing = to_do | done | outstanding(Cause)

pub fn of_store(
  db: State,
  viewer: Viewer,
  found: FoundJob,
  store_id: Str,
  this_week: Week,
) -> Standing {
  if is_outstanding(db, viewer, found, store_id, this_week) {
    return :outstanding(cause(db, viewer, found, store_id))
  }

  if viewer.tick(db, store_id, found.id) is none { :to_do } else { :done }
}

// This doesn't read a week that's over, since a count goes through every job that there has been.
pub fn is_outstanding(
  db: State,
  viewer: Viewer,
  found: FoundJob,
  store_id: Str,
  this_week: Week,
) -> Bool {
  if viewer.tick(db, store_id, found.id) is not none { return false }
  week = due_week(db, viewer, found, store_id)
  week < this_week or not viewer.plan(db, store_id, week).has(found.id)
}

// Why a store is outstanding.
pub fn cause(db: State, viewer: Viewer, found: FoundJob, store_id: Str) -> Cause {
  week = due_week(db, viewer, found, store_id)
  if viewer.plan(db, store_id, week).has(found.id) { return :not_done }
  once_had_it = found.job.history.any(event => event.what is :taken_back(id, _) and id == store_id)
  if once_had_it { :taken_back } else { :left_out }
}

// The week that a store was last given a job in, or else the job's own.
pub fn due_week(db: State, viewer: Viewer, found: FoundJob, store_id: Str) -> Week {
  viewer.follow_up(db, store_id, found.id)?.week else found.job.terms.week
}

// What it means to be outstanding: the store hasn't done the job, and doesn't have it in a week
// that isn't over.
pub spec fn still_needs(
  db: State,
  store_id: Str,
  id: Str,
  own_week: Week,
  this_week: Week,
) -> Bool {
  week = db.follow_ups.row((store_id, id))?.week else own_week
  db.ticks.row((store_id, id)) is none
    and (week < this_week or not state.is_in_week(db, store_id, id, week))
}

// How each store stands on a released job. This is worked out whenever it's asked for, so it
// follows the clock, and covers jobs of any age.
import ../share/weeks { Week }
import ./access { FoundJob, Viewer }
import ./state { State }

pub type Cause = left_out | taken_back | not_done
pub type Standing = to_do | done | outstanding(Cause)

pub fn of_store(
  db: State,
  viewer: Viewer,
  found: FoundJob,
  store_id: Str,
  this_week: Week,
) -> Standing {
  if is_outstanding(db, viewer, found, store_id, this_week) {
    return :outstanding(cause(db, viewer, found, store_id))
  }

  if viewer.tick(db, store_id, found.id) is none { :to_do } else { :done }
}

// This doesn't read a week that's over, since a count goes through every job that there has been.
pub fn is_outstanding(
  db: State,
  viewer: Viewer,
  found: FoundJob,
  store_id: Str,
  this_week: Week,
) -> Bool {
  if viewer.tick(db, store_id, found.id) is not none { return false }
  week = found.job.terms.week
  week < this_week or not viewer.plan(db, store_id, week).has(found.id)
}

// Why a store is outstanding.
pub fn cause(db: State, viewer: Viewer, found: FoundJob, store_id: Str) -> Cause {
  if viewer.plan(db, store_id, found.job.terms.week).has(found.id) { return :not_done }
  once_had_it = found.job.history.any(event => event.what is :taken_back(id, _) and id == store_id)
  if once_had_it { :taken_back } else { :left_out }
}

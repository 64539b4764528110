// How each store stands on a released job. This is worked out whenever it's asked for, so it
// follows the clock, and covers jobs of any age.
import ../share/weeks { Week }
import ./access { FoundJob, Viewer }
import ./follow_up { FollowUp }
import ./state { State }

pub type Cause = left_out | taken_back | not_done
pub type Standing = to_do | done | outstanding(Cause) | excused

pub fn of_store(
  db: State,
  viewer: Viewer,
  found: FoundJob,
  store_id: Str,
  this_week: Week,
) -> Standing {
  if is_outstanding(db, viewer, found, store_id, this_week) {
    return :outstanding(cause(db, viewer, found, store_id))
  }

  if viewer.tick(db, store_id, found.id) is not none { return :done }
  if follow_up_of(db, viewer, found, store_id).is_excused { :excused } else { :to_do }
}

// This doesn't read a week that's over, since a count goes through every job that there has been.
pub fn is_outstanding(
  db: State,
  viewer: Viewer,
  found: FoundJob,
  store_id: Str,
  this_week: Week,
) -> Bool {
  if viewer.tick(db, store_id, found.id) is not none { return false }
  FollowUp { week, is_excused, .. } = follow_up_of(db, viewer, found, store_id)
  not is_excused and (week < this_week or not viewer.plan(db, store_id, week).has(found.id))
}

// Why a store is outstanding.
pub fn cause(db: State, viewer: Viewer, found: FoundJob, store_id: Str) -> Cause {
  week = follow_up_of(db, viewer, found, store_id).week
  if viewer.plan(db, store_id, week).has(found.id) { return :not_done }
  once_had_it = found.job.history.any(event => event.what is :taken_back(id, _) and id == store_id)
  if once_had_it { :taken_back } else { :left_out }
}

// A store that nothing has been saved for can only have the job in the job's own week.
pub fn follow_up_of(db: State, viewer: Viewer, found: FoundJob, store_id: Str) -> FollowUp {
  viewer.follow_up(db, store_id, found.id) else FollowUp { week: found.job.terms.week }
}

// What it means to be outstanding: the store hasn't done the job, isn't excused, and doesn't have
// it in a week that isn't over.
pub spec fn still_needs(
  db: State,
  store_id: Str,
  id: Str,
  own_week: Week,
  this_week: Week,
) -> Bool {
  week = db.follow_ups.row((store_id, id))?.week else own_week
  db.ticks.row((store_id, id)) is none
    and not state.is_excused(db, store_id, id)
    and (week < this_week or not state.is_in_week(db, store_id, id, week))
}

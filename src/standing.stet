// How each store stands on a released job. This is worked out whenever it's asked for, so it
// follows the clock, and covers jobs of any age.
import ../share/impact { Cause, Standing }
import ../share/weeks { Week }
import ./access { FoundJob, Viewer }
import ./checklist
import ./follow_up { FollowUp }
import ./state { State }

pub fn of_store(
  db: State,
  viewer: Viewer,
  found: FoundJob,
  store_id: Str,
  this_week: Week,
) -> Standing {
  claim if succeeds and viewer.seat is :regional_manager | :department(_) {
    stands_as(db, store_id, found.id, found.job.terms.week, this_week, result)
  }

  if is_outstanding(db, viewer, found, store_id, this_week) {
    return :outstanding(cause(db, viewer, found, store_id))
  }

  if checklist.done_at(db, viewer, store_id, found.id) is some(done) { return :done(done) }
  FollowUp { week, is_excused, .. } = follow_up_of(db, viewer, found, store_id)
  if is_excused { :excused(viewer.plan(db, store_id, week).has(found.id)) } else { :to_do }
}

pub fn is_outstanding(
  db: State,
  viewer: Viewer,
  found: FoundJob,
  store_id: Str,
  this_week: Week,
) -> Bool {
  claim if succeeds and viewer.seat is :regional_manager | :department(_) {
    result == still_needs(db, store_id, found.id, found.job.terms.week, this_week)
  }

  if viewer.tick(db, store_id, found.id) is not none { return false }
  FollowUp { week, is_excused, .. } = follow_up_of(db, viewer, found, store_id)
  not is_excused and (week < this_week or not viewer.plan(db, store_id, week).has(found.id))
}

// How many stores are outstanding on each of these released jobs. The board asks this of every job
// that there has been, so it only looks one by one at the stores that have a follow-up. Any other
// is settled if it has the job in a week that isn't over, or has ticked it off in one that is.
pub fn outstanding_counts(
  db: State,
  viewer: Viewer,
  released: [FoundJob],
  this_week: Week,
) -> List<Int> {
  var holders = Map<Week, Map<Text, Int>>(), counts = List<Int>()
  for found in released {
    (id, week) = (found.id, found.job.terms.week)
    is_over = week < this_week
    if not is_over and not holders.has(week) { holders[week] = holders_in(db, viewer, week) }
    settled = if is_over { viewer.tick_count(db, id) } else { holders[week].get(id) else 0 }
    var count = found.job.terms.store_ids.size - settled
    for store_id in viewer.followed_stores(db, id) {
      was_settled = if is_over {
        viewer.tick(db, store_id, id) is not none
      } else {
        viewer.plan(db, store_id, week).has(id)
      }

      if not was_settled { count -= 1 }
      if is_outstanding(db, viewer, found, store_id, this_week) { count += 1 }
    }

    counts.push(count)
  }

  counts
}

// How many stores have each job in this week.
fn holders_in(db: State, viewer: Viewer, week: Week) -> Map<Text, Int> {
  var counts = Map<Text, Int>()
  for store_id in viewer.store_ids(db) {
    for task in viewer.plan(db, store_id, week).tasks { counts.get_or_insert(task.job_id, 0) += 1 }
  }

  counts
}

// Why a store is outstanding.
pub fn cause(db: State, viewer: Viewer, found: FoundJob, store_id: Str) -> Cause {
  week = follow_up_of(db, viewer, found, store_id).week
  if viewer.plan(db, store_id, week).has(found.id) { return :not_done }
  once_had_it = found.job.history.any(event => event.what is :taken_back(id, _) and id == store_id)
  if once_had_it { :taken_back } else { :left_out }
}

// A store that nothing has been saved for can only have the job in the job's own week.
pub fn follow_up_of(db: State, viewer: Viewer, found: FoundJob, store_id: Str) -> FollowUp {
  viewer.follow_up(db, store_id, found.id) else FollowUp { week: found.job.terms.week }
}

// What it means to be outstanding: the store hasn't done the job, isn't excused, and doesn't have
// it in a week that isn't over.
pub spec fn still_needs(
  db: State,
  store_id: Str,
  id: Str,
  own_week: Week,
  this_week: Week,
) -> Bool {
  week = db.follow_ups.row((store_id, id))?.week else own_week
  db.ticks.row((store_id, id)) is none
    and not state.is_excused(db, store_id, id)
    and (week < this_week or not state.is_in_week(db, store_id, id, week))
}

spec fn stands_as(
  db: State,
  store_id: Str,
  id: Str,
  own_week: Week,
  this_week: Week,
  how: Standing,
) -> Bool {
  is_ticked = db.ticks.row((store_id, id)) is not none
  week = db.follow_ups.row((store_id, id))?.week else own_week
  match how {
    :to_do => not is_ticked and week >= this_week and state.can_tick(db, store_id, id, week)
    :done(_) => is_ticked
    :outstanding(_) => still_needs(db, store_id, id, own_week, this_week)
    :excused(is_listed) =>
      state.is_excused(db, store_id, id) and is_listed == state.is_in_week(db, store_id, id, week)
  }
}

// of_store gives a standing that fits, and this says that no other does.
pub proof fn stands_one_way(
  db: State,
  store_id: Str,
  id: Str,
  own_week: Week,
  this_week: Week,
  a: Standing,
  b: Standing,
) {
  claim if db.is_valid()
      and stands_as(db, store_id, id, own_week, this_week, a)
      and stands_as(db, store_id, id, own_week, this_week, b) {
    a == b or (a, b) is (:done(_), :done(_)) | (:outstanding(_), :outstanding(_))
  }

  state.done_is_not_excused(db, store_id, id)
}

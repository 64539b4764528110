// How the regional manager lets work through to stores, or holds it back: by releasing a job,
// catching a store up on one, deferring one, or taking one back. Work reaches a store in no other
// way.
part gate_spec

import calls { Seen }
import server/backend { Tx, User }
import server/private_rows { Private }
import ../share/weeks { Week }
import ../share/workload { Effort, time_text }
import ./access { FoundJob, Viewer }
import ./calendar
import ./follow_up { FollowUp, Move }
import ./job { Happening, Job, Placement, Placements, Reason, StoreIds, Terms }
import ./plan { Plan, Task, save_if_it_fits }
import ./proposals { Proposal }
import ./roles { Role }
import ./standing
import ./state { State }

// ## Giving stores a job

// Gives a job to all of these stores in its own week, or to none. Until that week is over, it can
// be released again, to any store that's outstanding on it.
export mutation release(
  user: User,
  edit db: State,
  edit tx: Tx,
  seen: Seen<Proposal>,
  store_ids: StoreIds,
) {
  claim succeeds
    == (user.role >= Role.regional_manager.rank()
      and can_release(old db, old tx.now, seen.value, store_ids))
  claim if succeeds { is_release(old db, db, seen.value.id, store_ids) }
  claim db.has_the_same_own_hours_as(old db)

  viewer = access.permit(db, user, :decide)
  found = viewer.job(db, seen.value.id)
  FoundJob { id, department_id, job: saved } = found
  this_week = calendar.week_at(db.time_zone, tx.now)
  check_can_release(saved, this_week)
  seen.check_unchanged(Proposal(id, saved))
  proposals.save(
    edit db,
    tx,
    id,
    department_id,
    Job { ..saved, status: :released },
    :released(store_ids),
  )

  placements = store_ids.map(store_id => Placement { store_id, week: saved.terms.week })
  overloads = give_to_stores(edit db, viewer, found, placements, this_week)
  if not overloads.is_empty() {
    stores = overloads.map(it => it.text())
    fail calls.invalid("Nothing was released. This job would overload {stores.join(", ")}.")
  }
}

fn check_can_release(saved: Job, this_week: Week) {
  proposals.check_is_not_withdrawn(saved)
  if saved.terms.week < this_week {
    fail calls.invalid("This job's week is over, so it can't be released into it.")
  }
}

// Gives a released job to all of these outstanding stores, each in its own week, or to none.
export mutation catch_up(
  user: User,
  edit db: State,
  edit tx: Tx,
  id: Text,
  placements: Placements,
) {
  claim succeeds
    == (user.role >= Role.regional_manager.rank()
      and can_catch_up(old db, old tx.now, id, placements))
  claim if succeeds { is_giving(old db, db, id, placements) }
  claim db.has_the_same_own_hours_as(old db)

  viewer = access.permit(db, user, :decide)
  found = viewer.job(db, id)
  check_can_catch_up(db, tx.now, found.job, placements)
  proposals.save(edit db, tx, id, found.department_id, found.job, :caught_up(placements))
  this_week = calendar.week_at(db.time_zone, tx.now)
  overloads = give_to_stores(edit db, viewer, found, placements, this_week)
  if not overloads.is_empty() {
    stores = overloads.map(it => "{it.text()} in the week of {calendar.name_of(it.week)}")
    fail calls.invalid("Nothing was caught up. This job would overload {stores.join(", ")}.")
  }
}

fn check_can_catch_up(db: State, now: Moment, saved: Job, placements: [Placement]) {
  spec this_week = state.first_open_week(db.time_zone, now)
  claim succeeds
    == (saved.status is :released and are_allowed(placements, saved.terms.week, this_week))

  if saved.status is not :released { fail calls.invalid("This job hasn't been released.") }
  first = saved.terms.week
  for placement in placements {
    calendar.check_is_open(db, now, placement.week)
    if placement.week < first {
      fail calls.invalid("It can't be given before its own week, of {calendar.name_of(first)}.")
    }
  }
}

// A store's week that a job doesn't fit in, and the minutes that it would be over.
data Overload { store_name: Text, week: Week, excess: Int }

fn Overload.text(self) -> Text { "{@store_name} by {time_text(@excess)}" }

// Adds a job to each chosen week that has room, and returns the others. If there are any, the
// caller has to fail, which undoes the whole change.
fn give_to_stores(
  edit db: State,
  viewer: Viewer,
  found: FoundJob,
  chosen: [Placement],
  this_week: Week,
) -> List<Overload> {
  proved require viewer.seat is :regional_manager and is_saved_as_released(db, found)
  proved require every it in chosen { it.week >= this_week and it.week >= found.job.terms.week }
  spec are_all_given = succeeds and result.is_empty()
  claim are_all_given == all_can_take(old db, found.id, found.job.terms, chosen, this_week)
  claim if are_all_given {
    gives(old db, db, task_for(found), chosen) and makes_due(old db, db, found.id, chosen)
  }

  claim db.has_the_same_own_hours_as(old db)
  claim if are_all_given { keeps_rules(old db, db, this_week) }  // The rules' proofs need this.

  var overloads = List<Overload>()
  for done, Placement { store_id, week } in chosen {
    invariant db.has_the_same_own_hours_as(old db)
    invariant overloads.is_empty()
      == all_can_take(old db, found.id, found.job.terms, chosen[..done], this_week)
    invariant if overloads.is_empty() { gives(old db, db, task_for(found), chosen[..done]) }
    invariant if overloads.is_empty() { makes_due(old db, db, found.id, chosen[..done]) }
    invariant if overloads.is_empty() { keeps_rules(old db, db, this_week) }

    // A store that has just been given the job no longer needs it, and no other store has changed.
    spec is_repeat = any i in 0..done { chosen[i].store_id == store_id }
    prove if overloads.is_empty() and is_repeat {
      not standing.still_needs(db, store_id, found.id, found.job.terms.week, this_week)
    }

    prove if overloads.is_empty() and not is_repeat { is_untouched(old db, db, store_id, found.id) }
    prove if overloads.is_empty() and not is_repeat {
      can_take(db, found.id, found.job.terms, store_id, week, this_week)
        == can_take(old db, found.id, found.job.terms, store_id, week, this_week)
    }

    if give_to_store(edit db, viewer, found, store_id, week, this_week) is some(excess) {
      overloads.push(Overload { store_name: viewer.store(db, store_id).name, week, excess })
    }
  }

  overloads
}

// If the job doesn't fit, this saves nothing, and returns the minutes that the week would be over.
fn give_to_store(
  edit db: State,
  viewer: Viewer,
  found: FoundJob,
  store_id: Str,
  week: Week,
  this_week: Week,
) -> Int? {
  proved require viewer.seat is :regional_manager and is_saved_as_released(db, found)
  proved require week >= this_week and week >= found.job.terms.week
  spec is_given = succeeds and result is none
  claim is_given == can_take(old db, found.id, found.job.terms, store_id, week, this_week)
  claim db.plans.differs_only_at(old db.plans, (store_id, week))
  claim db.follow_ups.differs_only_at(old db.follow_ups, (store_id, found.id))
  claim db.has_the_same_own_hours_as(old db)
  claim if is_given {
    gains(
      old db.plans.row((store_id, week)),
      db.plans.row((store_id, week)),
      store_id,
      task_for(found),
    )
      and state.can_tick(db, store_id, found.id, week)
      and keeps_rules(old db, db, this_week)
  }

  (id, terms, store) = (found.id, found.job.terms, viewer.store(db, store_id))
  if not terms.store_ids.has(store_id) {
    fail calls.invalid("This job wasn't proposed for {store.name}.")
  }

  match standing.of_store(db, viewer, found, store_id, this_week) {
    :to_do => fail calls.invalid("{store.name} already has this job.")
    :done(_) => fail calls.invalid("{store.name} has already done this job.")
    :excused(_) => fail calls.invalid("{store.name} is excused from this job. Undo that first.")
    :outstanding(_) => {}
  }

  var plan = viewer.plan(db, store_id, week).following(store)
  if plan.has(id) {
    fail calls.invalid("{store.name} has already missed this job in that week.")
  }

  plan.tasks.push(Task { job_id: id, department_id: found.department_id, effort: terms.effort })
  if not save_if_it_fits(edit db, store_id, week, plan) { return -plan.left() }

  var followed = standing.follow_up_of(db, viewer, found, store_id)
  from = followed.week
  if from != week {
    if viewer.plan(db, store_id, from).has(id) { followed.moves.push(Move { from, to: week }) }
    db.follow_ups.put((store_id, id), FollowUp { ..followed, week })
  }

  none
}

// ## Holding a job back

// Moves a proposal to a later week, or a deferred one back to an earlier week. It waits there for
// another decision.
export mutation defer(
  user: User,
  edit db: State,
  edit tx: Tx,
  seen: Seen<Proposal>,
  week: Week,
  reason: Reason,
) {
  claim if succeeds { is_deferral(old db, db, seen.value.id, week) }

  FoundJob { id, department_id, job: saved } =
    access.permit(db, user, :decide).job(db, seen.value.id)
  proposals.check_is_waiting(saved)
  seen.check_unchanged(Proposal(id, saved))
  earliest = saved.earliest_week()
  if week < earliest and earliest > calendar.week_at(db.time_zone, tx.now) {
    fail calls.invalid("It can't be moved to before the week of {calendar.name_of(earliest)}.")
  }

  calendar.check_is_open(db, tx.now, week)
  if week == saved.terms.week {
    fail calls.invalid("It's already in that week. Choose another.")
  }

  what: Happening = if week > saved.terms.week {
    :deferred(week, reason)
  } else {
    :moved_back(week, reason)
  }

  proposals.save(edit db, tx, id, department_id, saved.moved_to(week), what)
}

// Takes a released job off one store's list, which frees that time. The job itself doesn't change.
// `listed_in` is the week that the caller saw it in, and none means the job's own.
export mutation take_back(
  user: User,
  edit db: State,
  edit tx: Tx,
  id: Text,
  store_id: Text,
  reason: Reason,
  listed_in: Week? = none,
) {
  claim if succeeds { is_taking_back(old db, db, id, store_id, listed_in) }
  claim db.has_the_same_own_hours_as(old db)
  claim if succeeds { db.adds_no_repeat_to(old db) }  // The rules' proofs need this.

  viewer = access.permit(db, user, :decide)
  FoundJob { department_id, job: saved, .. } = viewer.job(db, id)
  (store, week) = (viewer.store(db, store_id), listed_in else saved.terms.week)
  present = viewer.plan(db, store_id, week).following(store)
  var plan = copy present
  if saved.status is not :released or not plan.has(id) {
    fail calls.invalid("{store.name} doesn't have this job.")
  }

  if viewer.tick(db, store_id, id) is not none {
    fail calls.invalid("{store.name} has already done this job.")
  }

  if week < calendar.week_at(db.time_zone, tx.now) {
    fail calls.invalid("This job's week is over, so it can't be taken back.")
  }

  // A week that isn't over only has a mark if the clock has been set back.
  if viewer.mark(db, store_id, id, week) is not none {
    fail calls.invalid("That week has only a record of this job, so it can't be taken back.")
  }

  plan.tasks.retain(task => task.job_id != id)

  // Less work may not fit, if the store changed while a fast clock had this week as over.
  if not save_if_it_fits(edit db, store_id, week, plan) {
    overload = "would still be over by {time_text(-plan.left())}"
    way_out = if present.least_hours() is some(hours) {
      " Give that week {hours} hours first."
    } else {
      ""
    }

    fail calls.invalid("{store.name} has changed, and {overload}.{way_out}")
  }

  proposals.save(edit db, tx, id, department_id, saved, :taken_back(store_id, reason))
}

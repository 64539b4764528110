// What the regional manager does with a proposal. This is the only way that work reaches a store.
part gate_spec

import calls { Seen }
import server/backend { Tx, User }
import server/private_rows { Private }
import ../share/weeks { Week }
import ../share/workload { Effort, time_text }
import ./access { Viewer }
import ./calendar
import ./job { Happening, Job, Reason, StoreIds, Terms }
import ./plan { Plan, Task, save_if_it_fits }
import ./proposals { Proposal }
import ./roles { Role }
import ./state { State }

// Releases a job to all of these stores, or to none. It can be released again, to stores that it
// was proposed for and that don't have it.
export mutation release(
  user: User,
  edit db: State,
  edit tx: Tx,
  seen: Seen<Proposal>,
  store_ids: StoreIds,
) {
  claim succeeds
    == (user.role >= Role.regional_manager.rank()
      and can_release(old db, old tx.now, seen.value, store_ids))
  claim if succeeds { is_release(old db, db, seen.value.id, store_ids) }
  claim db.has_the_same_own_hours_as(old db)

  viewer = access.permit(db, user, :decide)
  access.FoundJob { id, department_id, job: saved } = viewer.job(db, seen.value.id)
  check_can_release(db, tx.now, saved)
  seen.check_unchanged(Proposal(id, saved))
  proposals.save(
    edit db,
    tx,
    id,
    department_id,
    Job { ..saved, status: :released },
    :released(store_ids),
  )

  Terms { week, effort, store_ids: wanted, .. } = saved.terms
  task = Task { job_id: id, department_id, effort }
  give_to_stores(edit db, viewer, task, week, store_ids, wanted)
}

// Adds a task to each chosen store's week. `wanted` has the stores that it was proposed for.
fn give_to_stores(
  edit db: State,
  viewer: Viewer,
  task: Task,
  week: Week,
  chosen: [Text],
  wanted: [Text],
) {
  proved require viewer.seat is :regional_manager
  proved require every store_id in wanted { state.is_released_for(db, task, store_id, week) }
  claim succeeds == all_can_take(old db, task.job_id, task.effort, week, chosen, wanted)
  claim if succeeds { gives(old db, db, task, week, chosen) }
  claim db.has_the_same_own_hours_as(old db)

  // The rules' proofs need these.
  claim if succeeds { db.adds_only_released_work_to(old db) }
  claim if succeeds {
    db.adds_no_overload_to(old db) and db.has_matched_stores_since(old db)
  }

  var overloads = List<Text>()
  for done, store_id in chosen {
    invariant db.has_matched_stores_since(old db)
    invariant db.has_the_same_own_hours_as(old db)
    invariant every i in 0..done { wanted.has(chosen[i]) }
    invariant overloads.is_empty()
      == all_can_take(old db, task.job_id, task.effort, week, chosen[..done], wanted)
    invariant if overloads.is_empty() { gives(old db, db, task, week, chosen[..done]) }

    store = viewer.store(db, store_id)
    var plan = viewer.plan(db, store_id, week).following(store)
    if not wanted.has(store_id) {
      fail calls.invalid("This job wasn't proposed for {store.name}.")
    }

    if plan.has(task.job_id) { fail calls.invalid("{store.name} already has this job.") }
    plan.tasks.push(task)
    if not save_if_it_fits(edit db, store_id, week, plan) {
      overloads.push("{store.name} by {time_text(-plan.left())}")
    }
  }

  // Failing undoes the whole change, including the stores that had room.
  if not overloads.is_empty() {
    fail calls.invalid("Nothing was released. This job would overload {overloads.join(", ")}.")
  }
}

fn check_can_release(db: State, now: Moment, saved: Job) {
  if saved.status is not :released { proposals.check_is_waiting(saved) }
  if saved.terms.week < calendar.week_at(db.time_zone, now) {
    fail calls.invalid("This job's week is over, so it can't be released into it.")
  }
}

// Moves a proposal to a later week, or a deferred one back to an earlier week. It waits there for
// another decision.
export mutation defer(
  user: User,
  edit db: State,
  edit tx: Tx,
  seen: Seen<Proposal>,
  week: Week,
  reason: Reason,
) {
  claim if succeeds { is_deferral(old db, db, seen.value.id, week) }

  access.FoundJob { id, department_id, job: saved } =
    access.permit(db, user, :decide).job(db, seen.value.id)
  proposals.check_is_waiting(saved)
  seen.check_unchanged(Proposal(id, saved))
  earliest = saved.earliest_week()
  if week < earliest and earliest > calendar.week_at(db.time_zone, tx.now) {
    fail calls.invalid("It can't be moved to before the week of {calendar.name_of(earliest)}.")
  }

  calendar.check_is_open(db, tx.now, week)
  if week == saved.terms.week {
    fail calls.invalid("It's already in that week. Choose another.")
  }

  what: Happening = if week > saved.terms.week {
    :deferred(week, reason)
  } else {
    :moved_back(week, reason)
  }

  proposals.save(edit db, tx, id, department_id, saved.moved_to(week), what)
}

// Takes a released job off one store's list, which frees that time. The job itself doesn't change.
export mutation take_back(
  user: User,
  edit db: State,
  edit tx: Tx,
  id: Text,
  store_id: Text,
  reason: Reason,
) {
  claim if succeeds { is_taking_back(old db, db, id, store_id) }
  claim db.has_the_same_own_hours_as(old db)
  claim if succeeds { db.adds_no_repeat_to(old db) }  // The rules' proofs need this.

  viewer = access.permit(db, user, :decide)
  access.FoundJob { department_id, job: saved, .. } = viewer.job(db, id)
  (store, week) = (viewer.store(db, store_id), saved.terms.week)
  present = viewer.plan(db, store_id, week).following(store)
  var plan = copy present
  if saved.status is not :released or not plan.has(id) {
    fail calls.invalid("{store.name} doesn't have this job.")
  }

  if viewer.tick(db, store_id, id) is not none {
    fail calls.invalid("{store.name} has already done this job.")
  }

  if week < calendar.week_at(db.time_zone, tx.now) {
    fail calls.invalid("This job's week is over, so it can't be taken back.")
  }

  plan.tasks.retain(task => task.job_id != id)

  // Less work may not fit, if the store changed while a fast clock had this week as over.
  if not save_if_it_fits(edit db, store_id, week, plan) {
    overload = "would still be over by {time_text(-plan.left())}"
    way_out = if present.least_hours() is some(hours) {
      " Give that week {hours} hours first."
    } else {
      ""
    }

    fail calls.invalid("{store.name} has changed, and {overload}.{way_out}")
  }

  proposals.save(edit db, tx, id, department_id, saved, :taken_back(store_id, reason))
}

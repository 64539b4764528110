// What the claims in gate.stet mean, in the brief's terms. None of this runs, and it shares no sums
// or lookups with the code that it describes.
part of gate

// The job is now released, and each chosen store has it in the job's own week.
spec fn is_release(before: State, after: State, id: Str, chosen: [Text]) -> Bool {
  saved = state.inside(before.jobs.row(id)) else return false
  is_giving(before, after, id, all_in(saved.terms.week, chosen))
}

spec fn all_in(week: Week, store_ids: [Text]) -> [Placement] {
  store_ids.map(store_id => Placement { store_id, week })
}

// The job is released, as it was written. Each chosen store has it, and no other store's week has
// changed.
spec fn is_giving(before: State, after: State, id: Str, chosen: [Placement]) -> Bool {
  row = before.jobs.row(id) else return false
  (some(earlier), some(later)) =
    (state.inside(row), state.inside(after.jobs.row(id))) else return false
  task = Task { job_id: id, department_id: row.owner, effort: earlier.terms.effort }
  later.status is :released
    and identical(later.terms, earlier.terms)
    and after.jobs.differs_only_at(before.jobs, id)
    and gives(before, after, task, chosen)
    and makes_due(before, after, id, chosen)
}

// Each chosen week has gained just this task, and every other week is as it was.
spec fn gives(before: State, after: State, task: Task, chosen: [Placement]) -> Bool {
  every key: (Text, Week) {
    (was, now) = (before.plans.row(key), after.plans.row(key))
    if any it in chosen { it.store_id == key.0 and it.week == key.1 } {
      gains(was, now, key.0, task)
    } else {
      identical(now, was)
    }
  }
}

spec fn gains(was: Private<Plan>?, now: Private<Plan>?, store_id: Str, task: Task) -> Bool {
  state.tasks_in(now) == state.tasks_in(was) + [task]
    and not lists_job(was, task.job_id)
    and now?.owner == store_id
}

// Each chosen store can tick the job off in its chosen week, and no other follow-up has changed.
spec fn makes_due(before: State, after: State, id: Str, chosen: [Placement]) -> Bool {
  (every it in chosen { state.can_tick(after, it.store_id, id, it.week) })
    and every key: (Text, Text) {
      identical(after.follow_ups.row(key), before.follow_ups.row(key))
        or (key.1 == id and any it in chosen { it.store_id == key.0 })
    }
}

spec fn lists_job(row: Private<Plan>?, id: Str) -> Bool {
  any task in state.tasks_in(row) { task.job_id == id }
}

// The job is as the regional manager saw it, its week isn't over, and the chosen stores can take
// it.
spec fn can_release(db: State, now: Moment, seen: Proposal, chosen: [Text]) -> Bool {
  saved = state.inside(db.jobs.row(seen.id)) else return false
  this_week = state.first_open_week(db.time_zone, now)
  saved.terms == seen.terms
    and saved.status == seen.status
    and saved.status is not :withdrawn
    and saved.terms.week >= this_week
    and all_can_take(db, seen.id, saved.terms, all_in(saved.terms.week, chosen), this_week)
}

// The job is released, each week is allowed, and the chosen stores can take it.
spec fn can_catch_up(db: State, now: Moment, id: Str, chosen: [Placement]) -> Bool {
  saved = state.inside(db.jobs.row(id)) else return false
  this_week = state.first_open_week(db.time_zone, now)
  saved.status is :released
    and are_allowed(chosen, saved.terms.week, this_week)
    and all_can_take(db, id, saved.terms, chosen, this_week)
}

spec fn are_allowed(chosen: [Placement], own_week: Week, this_week: Week) -> Bool {
  every it in chosen {
    it.week >= own_week and this_week <= it.week <= this_week + 52
  }
}

spec fn all_can_take(
  db: State,
  id: Str,
  terms: Terms,
  chosen: [Placement],
  this_week: Week,
) -> Bool {
  chosen.all_distinct(it => it.store_id)
    and every it in chosen { can_take(db, id, terms, it.store_id, it.week, this_week) }
}

spec fn can_take(
  db: State,
  id: Str,
  terms: Terms,
  store_id: Str,
  week: Week,
  this_week: Week,
) -> Bool {
  terms.store_ids.has(store_id)
    and standing.still_needs(db, store_id, id, terms.week, this_week)
    and not lists_job(db.plans.row((store_id, week)), id)
    and has_room(db, store_id, week, terms.effort)
}

// The store's total, by its own aisles, is within its spare minutes for that week.
spec fn has_room(db: State, store_id: Str, week: Week, effort: Effort) -> Bool {
  store = db.stores.row(store_id) else return false
  row = db.plans.row((store_id, week))
  hours = if state.inside(row) is some(saved) and saved.is_adjusted {
    saved.spare_hours
  } else {
    store.spare_hours
  }

  used = state.tasks_in(row).sum(task => task.effort.fixed + task.effort.per_aisle * store.aisles)
  (used + effort.fixed + effort.per_aisle * store.aisles) * 100 <= hours.units * 60
}

// A job that wasn't released now waits in this other week, and no store's week has changed. It's
// proposed if that's the week that was asked for, and otherwise deferred.
spec fn is_deferral(before: State, after: State, id: Str, week: Week) -> Bool {
  (some(earlier), some(later)) =
    (state.inside(before.jobs.row(id)), state.inside(after.jobs.row(id))) else return false
  earlier.status is :proposed | :deferred
    and later.status == (if state.week_asked_for(earlier) == week { :proposed } else { :deferred })
    and earlier.terms.week != week
    and later.terms == Terms { ..earlier.terms, week }
    and after.jobs.differs_only_at(before.jobs, id)
    and identical(after.plans, before.plans)
}

// This store has lost this job and no other, and no other store's week has changed.
spec fn is_taking_back(before: State, after: State, id: Str, store_id: Str, week: Week?) -> Bool {
  saved = state.inside(before.jobs.row(id)) else return false
  key: (Text, Week) = (store_id, week else saved.terms.week)
  lists_job(before.plans.row(key), id)
    and state.tasks_in(after.plans.row(key))
      == state.tasks_in(before.plans.row(key)).filter(task => task.job_id != id)
    and after.plans.differs_only_at(before.plans, key)
}

// ## For the proofs

spec fn task_for(found: FoundJob) -> Task {
  Task { job_id: found.id, department_id: found.department_id, effort: found.job.terms.effort }
}

// The job is saved as released, with the terms that it was found with.
spec fn is_saved_as_released(db: State, found: FoundJob) -> Bool {
  row = db.jobs.row(found.id) else return false
  saved = state.inside(row) else return false
  row.owner == found.department_id
    and saved.status is :released
    and identical(saved.terms, found.job.terms)
}

// What the rules ask of the weeks and follow-ups that have changed.
spec fn keeps_rules(before: State, after: State, this_week: Week) -> Bool {
  after.adds_only_released_work_to(before)
    and after.adds_no_overload_to(before)
    and after.has_matched_stores_since(before)
    and after.keeps_records_of(before)
    and after.keeps_work_to_do_of(before, this_week)
}

spec fn is_untouched(before: State, after: State, store_id: Str, id: Str) -> Bool {
  identical(after.follow_ups.row((store_id, id)), before.follow_ups.row((store_id, id)))
    and every week: Week {
      identical(after.plans.row((store_id, week)), before.plans.row((store_id, week)))
    }
}

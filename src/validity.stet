// What has to be true of all the rows together. A start tests it, and the rules then keep it true,
// though each of them only looks at the rows that changed.
part of state

// This is true of every state that the server starts on or saves, so a proof may rest on it.
pub spec fn State.is_valid(self) -> Bool {
  opaque

  @has_only_sound_weeks() and @has_only_listed_ticks()
}

pub proof fn new_state_is_valid() { claim State {}.is_valid() }

spec fn State.has_only_sound_weeks(self) -> Bool {
  every key: (Text, Week) { @plans.row(key) is none or @has_sound_week(key) }
}

spec fn State.has_sound_week(self, key: (Text, Week)) -> Bool {
  row = @plans.row(key)
  @stores.row(key.0) is not none
    and row?.owner == key.0
    and has_no_repeat(row)
    and every task in tasks_in(row) { belongs_in(self, task, key.0, key.1) }
}

// The job was released for this store, and is either due in this week or has left a record there.
fn belongs_in(db: State, task: Task, store_id: Str, week: Week) -> Bool {
  is_released_for(db, task, store_id, week)
    and (due_week(db, store_id, task.job_id) == week
      or moves_of(db, store_id, task.job_id).any(move => move.from == week))
}

spec fn has_no_repeat(row: Private<Plan>?) -> Bool {
  tasks_in(row).all_distinct(task => task.job_id)
}

spec fn State.has_only_listed_ticks(self) -> Bool {
  every key: (Text, Text) { @ticks.row(key) is none or is_tickable(self, key.0, key.1) }
}

// ## What follows from that

// A store's week has this job, and it's neither a record nor excused.
pub spec fn can_tick(db: State, store_id: Str, job_id: Str, week: Week) -> Bool {
  saved = db.follow_ups.row((store_id, job_id)) else return is_in_week(db, store_id, job_id, week)
  is_in_week(db, store_id, job_id, week) and saved.week == week and not saved.is_excused
}

pub proof fn one_week_to_tick(db: State, store_id: Str, job_id: Str, a: Week, b: Week) {
  claim if db.is_valid()
      and can_tick(db, store_id, job_id, a)
      and can_tick(db, store_id, job_id, b) {
    a == b
  }
}

pub proof fn done_is_not_excused(db: State, store_id: Str, job_id: Str) {
  claim if db.is_valid() and db.ticks.row((store_id, job_id)) is not none {
    not is_excused(db, store_id, job_id)
  }
}

// ## At a start

fn State.check_every_row(self) -> Bool {
  claim if result { @is_valid() }

  @check_every_week() and @check_every_tick()
}

fn State.check_every_week(self) -> Bool {
  claim if result { @has_only_sound_weeks() }

  keys = @plans.all().keys()
  for done, key in keys {
    invariant every i in 0..done { @has_sound_week(keys[i]) }

    row = @plans.get(key)
    is_sound = @stores.has(key.0)
      and row?.owner == key.0
      and has_each_job_once(tasks_in(row))
      and tasks_in(row).all(task => belongs_in(self, task, key.0, key.1))
    if not is_sound { return false }
  }

  true
}

fn State.check_every_tick(self) -> Bool {
  claim if result { @has_only_listed_ticks() }

  @ticks.all().keys().all(key => is_tickable(self, key.0, key.1))
}

// ## After a change

// The rules that a valid state depends on, said of every row.
spec fn State.follows_the_rules_from(self, before: State) -> Bool {
  @keeps_stores_of(before)
    and @keeps_releases_of(before)
    and @adds_only_released_work_to(before)
    and @adds_no_repeat_to(before)
    and @adds_only_listed_ticks_to(before)
    and @keeps_done_work_of(before)
    and @keeps_records_of(before)
}

spec fn State.keeps_stores_of(self, before: State) -> Bool {
  every key: (Text, Week) {
    @plans.row(key) is none
      or @stores.row(key.0) is not none
      or (before.plans.row(key) is not none and before.stores.row(key.0) is none)
  }
}

spec fn State.keeps_releases_of(self, before: State) -> Bool {
  every id: Text {
    identical(@jobs.row(id), before.jobs.row(id))
      or keeps_release(before.jobs.row(id), @jobs.row(id))
  }
}

pub spec fn State.adds_no_repeat_to(self, before: State) -> Bool {
  every key: (Text, Week) {
    has_no_repeat(@plans.row(key)) or not has_no_repeat(before.plans.row(key))
  }
}

spec fn State.adds_only_listed_ticks_to(self, before: State) -> Bool {
  every key: (Text, Text) {
    identical(@ticks.row(key), before.ticks.row(key))
      or @ticks.row(key) is none
      or is_tickable(self, key.0, key.1)
  }
}

spec fn State.keeps_done_work_of(self, before: State) -> Bool {
  every key: (Text, Week) {
    identical(@plans.row(key), before.plans.row(key))
      or keeps_done_work(self, key.0, before.plans.row(key), @plans.row(key))
  }
}

pub spec fn State.keeps_records_of(self, before: State) -> Bool {
  every key: (Text, Text) {
    identical(@follow_ups.row(key), before.follow_ups.row(key))
      or (@ticks.row(key) is none and keeps_records(before, self, key.0, key.1))
  }
}

proof fn stays_valid(before: State, after: State) {
  claim if before.is_valid() and after.follows_the_rules_from(before) { after.is_valid() }

  if not before.is_valid() or not after.follows_the_rules_from(before) { return }

  // A job that was in a week was released, so it hasn't changed.
  prove every key: (Text, Week) { after.plans.row(key) is none or after.has_sound_week(key) }

  // A job that was ticked off is still in the same week, and wasn't taken out of it.
  prove every key: (Text, Text) {
    after.ticks.row(key) is none or is_tickable(after, key.0, key.1)
  }
}

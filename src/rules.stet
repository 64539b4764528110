// The rules that every change has to follow, whichever mutation makes it. If one is broken, nothing
// is saved. Each section below has the rules about its tables, and then the functions they use.
//
// Every rule is checked on every change. They differ in what `stet prove` shows as well:
// - `keeps_rule`, followed by `proved require`: no change breaks it, whatever rows it starts from.
// - `guard_rule`, followed by `proved require if before.is_valid()`: no change breaks it, given
//   what validity.stet says of the rows that were already there. `skips_proof` leaves out the tests
//   that break a rule on purpose.
// - `guard_rule` alone: nothing is proved, and a comment says why.
part of state

pub State is saved_state.Stored {
  keeps_members = true
  keeps_jobs = true
  staff_role = Role.regional_manager.rank()

  fn rules(before: State, after: State, edit tx: saved_state.Tx) {
    // A new table won't compile until it's listed here. Give it rules too.
    State {
      names: _,
      posts: _,
      senders: _,
      departments: _,
      stores: _,
      jobs: _,
      plans: _,
      ticks: _,
      time_zone,
      follow_ups: _,
      deliveries: _,
    } = after

    this_week = first_open_week(time_zone, tx.now)
    name_rules(before, after, edit tx)
    region_rules(before, after, this_week, edit tx)
    invitation_rules(before, after, edit tx)
    job_rules(before, after, edit tx)
    plan_rules(before, after, this_week, edit tx)
    tick_rules(before, after, edit tx)
    follow_up_rules(before, after, this_week, edit tx)

    // This rule has to stay here. Only a function with a `proved require` of its own passes those
    // of its sections on to each mutation's proof.
    stays_over =
      time_zone == before.time_zone or this_week >= first_open_week(before.time_zone, tx.now)
    kept_over = tx.keeps_rule("a change of time zone doesn't reopen a week", stays_over)
    proved require kept_over
  }

  // A new release of the server also tests this on all the rows that it starts with.
  fn invariants(before: State, after: State, edit checks: saved_state.Checks) {
    // A week begins with no overload, so if that never grows, there never is one.
    fits = after.plans.all_changes(before.plans, (_, was, now) => overload(now) <= overload(was))
    kept_fit = checks.keeps_rule("no store has more work in a week than spare time", fits)
    proved require kept_fit

    has_a_store = after.plans.all_changes(before.plans, (key, _, _) => after.stores.has(key.0))
      and after.stores.all_changes(
        before.stores,
        (id, _, now) => now is not none or after.plans.count_under(id) == 0,
      )
    kept_stores = checks.keeps_rule("every week belongs to a store", has_a_store)
    proved require kept_stores

    // A start has an empty `before`, and tests every row. After that, the rules keep them valid.
    has_begun = before.stores.size() > 0
    checks.guard_rule(
      "a store has only jobs that were released to it, each once, and has ticked off only those",
      has_begun or after.check_every_row(),
    )

    prove if has_begun and before.is_valid() and checks.have_passed() {
      after.follows_the_rules_from(before)
    }

    proof stays_valid(before, after)
    proved require if before.is_valid() and checks.have_passed() { after.is_valid() }
  }
}

// The rules have to read every owner's rows. A claim in main.stet stops any other code from calling
// this.
pub fn inside<T: Copy + Owned>(row: Private<T>?) -> T? {
  stored = try row
  stored.read(private_rows.read_as(stored.owner))
}

// Counts the whole weeks on the region's clocks since Monday, January 5, 1970. This doesn't use
// calendar.stet or weeks.stet, so that a mistake in those can't pass here too.
pub fn first_open_week(time_zone: Str, now: Moment) -> Week {
  clocks = tzdata.load(time_zone) else panic("only a known time zone is saved")
  shown_ms = now.ms() + clocks.offset_at(now).seconds * 1_000
  Week.of((shown_ms - 96h.ms()).floor_div(168h.ms())) else panic("the clock is centuries out")
}

fn is_regional_manager(tx: saved_state.Tx) -> Bool { tx.role >= Role.regional_manager.rank() }

// ## Names

fn name_rules(before: State, after: State, edit tx: saved_state.Tx) {
  State { names, .. } = after

  only_own_name = names.all_changes(before.names, (id, _, _) => id == tx.user_id)
  kept_names = tx.keeps_rule(
    "only the regional manager sets someone else's name",
    is_regional_manager(tx) or only_own_name,
  )
  proved require kept_names
}

// ## The region: stores, departments and posts

fn region_rules(before: State, after: State, this_week: Week, edit tx: saved_state.Tx) {
  State { stores, departments, posts, time_zone, .. } = after

  same_region = stores.all_changes(before.stores, (_, _, _) => false)
    and departments.all_changes(before.departments, (_, _, _) => false)
    and posts.all_changes(before.posts, (_, _, _) => false)
    and time_zone == before.time_zone
  kept_region = tx.keeps_rule(
    "only the regional manager sets up the region",
    is_regional_manager(tx) or same_region,
  )
  proved require kept_region

  weeks_follow =
    stores.all_changes(before.stores, (id, _, _) => all_match_store(after, id, this_week))
  tx.guard_rule("a change to a store reaches all its weeks that aren't over", weeks_follow)
  if not tx.skips_proof {
    proved require if before.is_valid() { weeks_follow }
  }
}

fn all_match_store(db: State, store_id: Str, first: Week) -> Bool {
  claim result == db.matches_store_from(store_id, first)

  keys = db.plans.all().under(store_id).from((store_id, first)).keys()
  prove every key in keys { key.0 == store_id and key.1 >= first }
  prove every week: Week {
    week < first or db.plans.row((store_id, week)) is none or keys.has((store_id, week))
  }

  keys.all(key => matches_store(db, store_id, db.plans.get(key)))
}

pub spec fn State.matches_store_from(self, store_id: Str, first: Week) -> Bool {
  every week: Week {
    week < first
      or @plans.row((store_id, week)) is none
      or matches_store(self, store_id, @plans.row((store_id, week)))
  }
}

// ## Invitations: senders and deliveries

// These aren't proved. They depend on the accounts and the queue of mail, which a proof can't see
// into.
fn invitation_rules(before: State, after: State, edit tx: saved_state.Tx) {
  State { senders, deliveries, .. } = after

  // Only a regional manager can move or disable someone, so nobody else's change pays for the walk.
  senders_remain =
    not is_regional_manager(tx) or senders.all().values().all(id => can_invite(tx.members.get(id)))
  tx.guard_rule("an invitation's sender is still a regional manager", senders_remain)

  senders_are_true = senders.all_changes(before.senders, (id, _, now) => {
    sender = now else return tx.members.get(id)?.invited != true
    is_regional_manager(tx) and sender == tx.user_id
  })

  tx.guard_rule("an invitation belongs to whoever sent it last", senders_are_true)

  stays_given_up = deliveries.all_changes(before.deliveries, (_, was, now) => {
    was != :given_up or now is none or (is_regional_manager(tx) and now is some(:queued(_)))
  })

  tx.guard_rule("only a new invitation replaces one that wasn't sent", stays_given_up)
}

fn can_invite(account: members.Member?) -> Bool {
  account is some(found) and found.role >= Role.regional_manager.rank() and not found.disabled
}

// ## Jobs

fn job_rules(before: State, after: State, edit tx: saved_state.Tx) {
  State { jobs, .. } = after
  post = before.posts.get(tx.user_id)

  by_its_department = jobs.all_changes(before.jobs, (_, was, now) => {
    is_own_job(post, was, now) or (is_regional_manager(tx) and is_a_decision(was, now))
  })

  kept_authors =
    tx.keeps_rule("only its department proposes, edits or withdraws a job", by_its_department)
  proved require kept_authors

  decides_nothing = jobs.all_changes(before.jobs, (_, _, now) => not is_decided(now))

  kept_decisions = tx.keeps_rule(
    "only the regional manager releases or defers a job",
    is_regional_manager(tx) or decides_nothing,
  )
  proved require kept_decisions

  stays_released = jobs.all_changes(before.jobs, (_, was, now) => keeps_release(was, now))
  kept_releases = tx.keeps_rule("a released job never changes", stays_released)
  proved require kept_releases

  // Any other change is its department's own, and leaves it proposed or withdrawn.
  never_early = jobs.all_changes(before.jobs, (_, was, now) => keeps_to_asked_week(was, now))
  kept_weeks = tx.keeps_rule(
    "a job is never moved to before the week that was asked for",
    not is_regional_manager(tx) or never_early,
  )
  proved require kept_weeks
}

// Here and below, `was` and `now` are a row before and after the change, or none if it isn't there.
fn is_own_job(post: Post?, was: Private<Job>?, now: Private<Job>?) -> Bool {
  some(:department(own)) = post else return false
  now?.owner == own and (was is none or was?.owner == own)
}

// A decision leaves a job as its department wrote it, apart from its week.
fn is_a_decision(was: Private<Job>?, now: Private<Job>?) -> Bool {
  (some(earlier), some(later)) = (inside(was), inside(now)) else return false
  now?.owner == was?.owner
    and later.terms == Terms { ..earlier.terms, week: later.terms.week }
    and earlier.status is not :withdrawn
    and later.status is not :withdrawn
}

fn is_decided(row: Private<Job>?) -> Bool {
  inside(row) is some(saved) and saved.status is :released | :deferred
}

// This is for the invariant of a loop that saves jobs.
pub spec fn State.adds_no_decision_to(self, before: State) -> Bool {
  every id: Text {
    identical(@jobs.row(id), before.jobs.row(id)) or not is_decided(@jobs.row(id))
  }
}

fn keeps_release(was: Private<Job>?, now: Private<Job>?) -> Bool {
  earlier = inside(was) else return true
  if earlier.status is not :released { return true }
  later = inside(now) else return false
  now?.owner == was?.owner and later.terms == earlier.terms and later.status is :released
}

// This doesn't use job.stet, so that a mistake there can't pass here too.
pub fn week_asked_for(saved: Job) -> Week? {
  if saved.status is :proposed { saved.terms.week } else { saved.deferred_from }
}

// A job that still waits has to remember the week that was asked for, or a second move could pass
// it.
fn keeps_to_asked_week(was: Private<Job>?, now: Private<Job>?) -> Bool {
  (some(earlier), some(later)) = (inside(was), inside(now)) else return true
  if later.status is :released { return later.terms.week == earlier.terms.week }
  asked = week_asked_for(earlier)
  week_asked_for(later) == asked and (asked is not some(week) or later.terms.week >= week)
}

// ## Plans, which are the stores' weeks

// That a week isn't overloaded, and belongs to a store, are in `invariants`.
fn plan_rules(before: State, after: State, this_week: Week, edit tx: saved_state.Tx) {
  State { plans, .. } = after

  same_plans = plans.all_changes(before.plans, (_, _, _) => false)
  kept_gate = tx.keeps_rule(
    "only the regional manager changes a store's week",
    is_regional_manager(tx) or same_plans,
  )
  proved require kept_gate

  only_released_work = plans.all_changes(
    before.plans,
    (key, was, now) => gains_only_released_work(after, key.0, key.1, was, now),
  )
  kept_work = tx.keeps_rule(
    "a store only gets a job that's released and was proposed for it",
    only_released_work,
  )
  proved require kept_work

  no_repeats = plans.all_changes(before.plans, (_, _, now) => has_each_job_once(tasks_in(now)))
  tx.guard_rule("a store's week never has the same job twice", no_repeats)
  if not tx.skips_proof {
    proved require if before.is_valid() { no_repeats }
  }

  has_own_aisles =
    plans.all_changes(before.plans, (key, _, now) => matches_store(after, key.0, now))
  kept_aisles =
    tx.keeps_rule("a week is measured by its store's own aisles and hours", has_own_aisles)
  proved require kept_aisles

  only_open_weeks = plans.all_changes(before.plans, (key, _, _) => key.1 >= this_week)
  kept_past = tx.keeps_rule("a week that's over never changes", only_open_weeks)
  proved require kept_past

  done_work_stays =
    plans.all_changes(before.plans, (key, was, now) => keeps_done_work(after, key.0, was, now))
  kept_done = tx.keeps_rule("a job that's ticked off isn't taken back", done_work_stays)
  proved require kept_done
}

// The minutes by which a week's work is over its spare time. This doesn't use the sums in
// plan.stet or workload.stet, so that a mistake in those can't pass here too.
pub fn overload(row: Private<Plan>?) -> Int {
  week = inside(row) else return 0
  work = week.tasks.sum(task => task.effort.fixed + task.effort.per_aisle * week.aisles)
  max(0, work - week.spare_hours.units * 60 / 100)
}

// This is for the invariant of a loop that saves weeks.
pub spec fn State.adds_no_overload_to(self, before: State) -> Bool {
  every key: (Text, Week) { overload(@plans.row(key)) <= overload(before.plans.row(key)) }
}

fn gains_only_released_work(
  db: State,
  store_id: Str,
  week: Week,
  was: Private<Plan>?,
  now: Private<Plan>?,
) -> Bool {
  later = inside(now) else return true
  earlier_tasks = inside(was)?.tasks else []
  now?.owner == store_id and later.tasks.all(task => {
    earlier_tasks.has(task)
      or (is_released_for(db, task, store_id, week) and is_due(db, store_id, task.job_id, week))
  })
}

pub spec fn State.adds_only_released_work_to(self, before: State) -> Bool {
  every key: (Text, Week) {
    identical(@plans.row(key), before.plans.row(key))
      or gains_only_released_work(self, key.0, key.1, before.plans.row(key), @plans.row(key))
  }
}

pub fn tasks_in(row: Private<Plan>?) -> List<Task> { inside(row)?.tasks else [] }

pub spec fn State.has_the_same_jobs_as(self, before: State) -> Bool {
  every key: (Text, Week) {
    identical(tasks_in(@plans.row(key)), tasks_in(before.plans.row(key)))
  }
}

// No week has gained or lost hours of its own, or had them changed.
pub spec fn State.has_the_same_own_hours_as(self, before: State) -> Bool {
  every key: (Text, Week) {
    own_hours(@plans.row(key)) == own_hours(before.plans.row(key))
  }
}

spec fn own_hours(row: Private<Plan>?) -> SpareHours? {
  saved = try inside(row)
  if saved.is_adjusted { saved.spare_hours } else { none }
}

pub fn is_released_for(db: State, task: Task, store_id: Str, week: Week) -> Bool {
  row = db.jobs.get(task.job_id)
  saved = inside(row) else return false
  saved.status is :released
    and row?.owner == task.department_id
    and saved.terms.effort == task.effort
    and saved.terms.week <= week
    and saved.terms.store_ids.has(store_id)
}

pub fn matches_store(db: State, store_id: Str, row: Private<Plan>?) -> Bool {
  (some(usual), some(week)) = (db.stores.get(store_id), inside(row)) else return false
  week.aisles == usual.aisles and (week.is_adjusted or week.spare_hours == usual.spare_hours)
}

// This is for the invariant of a loop that saves weeks.
pub spec fn State.has_matched_stores_since(self, before: State) -> Bool {
  every key: (Text, Week) {
    identical(@plans.row(key), before.plans.row(key)) or matches_store(self, key.0, @plans.row(key))
  }
}

fn has_each_job_once(tasks: [Task]) -> Bool {
  claim result == tasks.all_distinct(task => task.job_id)

  var seen = Set<Text>()
  for done, task in tasks {
    invariant every id: Text {
      seen.has(id) == any i in 0..done { tasks[i].job_id == id }
    }

    if seen.has(task.job_id) { return false }
    seen.add(task.job_id)
  }

  true
}

fn keeps_done_work(db: State, store_id: Str, was: Private<Plan>?, now: Private<Plan>?) -> Bool {
  earlier = inside(was) else return true
  later_tasks = inside(now)?.tasks else []
  earlier.tasks.all(task => later_tasks.has(task) or not db.ticks.has((store_id, task.job_id)))
}

// ## Ticks

fn tick_rules(before: State, after: State, edit tx: saved_state.Tx) {
  State { ticks, .. } = after
  post = before.posts.get(tx.user_id)

  only_own_ticks = ticks.all_changes(before.ticks, (key, _, _) => post == :store(key.0))
  kept_ticks = tx.keeps_rule("only a store's own manager ticks off its jobs", only_own_ticks)
  proved require kept_ticks

  only_listed_ticks = ticks.all_changes(
    before.ticks,
    (key, _, now) => now is none or is_tickable(after, key.0, key.1),
  )
  tx.guard_rule("a tick is for a job on that store's list", only_listed_ticks)
  if not tx.skips_proof {
    proved require if before.is_valid() { only_listed_ticks }
  }
}

// Whether one of a store's weeks lists this job, other than as a record or excused.
fn is_tickable(db: State, store_id: Str, job_id: Str) -> Bool {
  week = due_week(db, store_id, job_id) else return false
  is_in_week(db, store_id, job_id, week) and not is_excused(db, store_id, job_id)
}

// ## Follow-ups

fn follow_up_rules(before: State, after: State, this_week: Week, edit tx: saved_state.Tx) {
  State { follow_ups, ticks, .. } = after

  same_follow_ups = follow_ups.all_changes(before.follow_ups, (_, _, _) => false)
  kept_follow_ups = tx.keeps_rule(
    "only the regional manager catches a store up or excuses it",
    is_regional_manager(tx) or same_follow_ups,
  )
  proved require kept_follow_ups

  only_undone = follow_ups.all_changes(before.follow_ups, (key, _, _) => not ticks.has(key))
  tx.guard_rule("a job that's ticked off isn't caught up or excused", only_undone)
  if not tx.skips_proof {
    proved require if before.is_valid() { only_undone }
  }

  leaves_records = follow_ups.all_changes(
    before.follow_ups,
    (key, _, _) => keeps_records(before, after, key.0, key.1),
  )
  kept_records = tx.keeps_rule("a week that a job has left keeps a record of it", leaves_records)
  proved require kept_records

  leaves_past_weeks = follow_ups.all_changes(
    before.follow_ups,
    (key, _, _) => stays_if_to_do(before, after, key.0, key.1, this_week),
  )
  kept_to_do = tx.keeps_rule("a job that's still to do stays in its week", leaves_past_weeks)
  proved require kept_to_do
}

// The week that a store was last given a job in, or else the job's own.
pub fn due_week(db: State, store_id: Str, job_id: Str) -> Week? {
  if db.follow_ups.get((store_id, job_id)) is some(saved) { return saved.week }
  inside(db.jobs.get(job_id))?.terms.week
}

fn is_due(db: State, store_id: Str, job_id: Str, week: Week) -> Bool {
  due_week(db, store_id, job_id) == week and not is_excused(db, store_id, job_id)
}

pub fn is_excused(db: State, store_id: Str, job_id: Str) -> Bool {
  db.follow_ups.get((store_id, job_id)) is some(saved) and saved.is_excused
}

pub fn is_in_week(db: State, store_id: Str, job_id: Str, week: Week) -> Bool {
  tasks_in(db.plans.get((store_id, week))).any(task => task.job_id == job_id)
}

fn moves_of(db: State, store_id: Str, job_id: Str) -> List<Move> {
  db.follow_ups.get((store_id, job_id))?.moves else []
}

// No record is lost or brought back to life, and a week that the job leaves says where it went.
fn keeps_records(before: State, after: State, store_id: Str, job_id: Str) -> Bool {
  (some(from), some(later)) =
    (due_week(before, store_id, job_id), after.follow_ups.get((store_id, job_id))) else return false
  if not moves_of(before, store_id, job_id).all(move => later.moves.has(move)) { return false }
  if later.week == from { return true }
  is_recorded = later.moves.has(Move { from, to: later.week })
  not is_in_week(before, store_id, job_id, later.week)
    and (is_recorded or not is_in_week(before, store_id, job_id, from))
}

fn stays_if_to_do(
  before: State,
  after: State,
  store_id: Str,
  job_id: Str,
  this_week: Week,
) -> Bool {
  week = due_week(before, store_id, job_id) else return true
  week < this_week
    or not is_in_week(before, store_id, job_id, week)
    or is_due(after, store_id, job_id, week)
}

// This is for the invariant of a loop that saves follow-ups.
pub spec fn State.keeps_work_to_do_of(self, before: State, this_week: Week) -> Bool {
  every key: (Text, Text) {
    identical(@follow_ups.row(key), before.follow_ups.row(key))
      or stays_if_to_do(before, self, key.0, key.1, this_week)
  }
}

// These tests break each rule in rules.stet on purpose. The mutations never do, so nothing else
// would notice if a rule were weakened or removed.
import ../share/weeks { monday_of }
import ../share/workload { Effort }
import ./job { Status }

const corner = Store { name: "Corner", aisles: 4, spare_hours: 2 }

const labels = Terms {
  title: "Labels",
  instructions: "",
  week: 10,
  effort: Effort { fixed: 20, per_aisle: 10 },
  store_ids: ["corner"],
}

fn job_of(department_id: Str, status: Status, terms: Terms = labels) -> Private<Job> {
  Private(department_id, Job { terms, status, deferred_from: labels.week })
}

// This takes an hour at Corner.
const labelling = Task { job_id: "released", department_id: "pricing", effort: labels.effort }

const tick = Tick { user_id: "cora", at: Moment.epoch() }

const quiet_week = Plan { aisles: 4, spare_hours: 2 }
const busy_week = Plan { ..quiet_week, tasks: [labelling] }

fn put_plan(edit db: State, week: Week, saved: Plan) {
  db.plans.put(("corner", week), Private("corner", saved))
}

// Pat is in Pricing, which has a job that's waiting and one that's released. Sam is in Safety, and
// Cora manages Corner, which has two more of Pricing's jobs in week 12, and has done one.
fn sample_state() -> State {
  var sample = State {}
  sample.stores.insert("corner", corner)
  sample.stores.insert("kiosk", Store { ..corner, name: "Kiosk" })
  sample.plans.insert(("kiosk", 9), Private("kiosk", quiet_week))
  sample.posts.insert("pat", :department("pricing"))
  sample.posts.insert("sam", :department("safety"))
  sample.posts.insert("cora", :store("corner"))
  sample.jobs.insert("waiting", job_of("pricing", :proposed))
  sample.jobs.insert("released", job_of("pricing", :released))
  sample.jobs.insert("done", job_of("pricing", :released, Terms { ..labels, week: 12 }))
  sample.jobs.insert("listed", job_of("pricing", :released, Terms { ..labels, week: 12 }))
  tasks = [Task { ..labelling, job_id: "done" }, Task { ..labelling, job_id: "listed" }]
  put_plan(edit sample, 12, Plan { ..quiet_week, tasks })
  sample.ticks.insert(("corner", "done"), tick)
  sample
}

// Returns the name of the rule that stops this edit, or "" if none does. Rita is the regional
// manager.
fn broken_by(user_id: Str, make_edit: fn(edit State)) -> Text {
  before = sample_state()
  var after = copy before
  make_edit(edit after)
  broken_between(before, after, user_id)
}

// The change is made just as week 10 begins in UTC.
fn broken_between(before: State, after: State, user_id: Str) -> Text {
  role: Role = if user_id == "rita" { :regional_manager } else { :member }
  var tx = saved_state.fake_tx(user_id, monday_of(10).start_of_day(), role.rank())
  saved_state.run_rules(before, after, edit tx)
  if tx.broken_rule is some(rule) { "{rule.text()}" } else { "" }
}

test "only the regional manager sets someone else's name" {
  expect broken_by(each("ann", "rita"), db => db.names.put("ann", "Ann")) == ""
  expect broken_by("bo", db => db.names.put("ann", "Ann")).contains("someone else's name")
}

test "only the regional manager sets up the region" {
  expect broken_by("rita", db => db.stores.put("mall", corner)) == ""
  expect broken_by("bo", db => db.stores.put("mall", corner)).contains("sets up the region")
  expect broken_by("bo", db => db.posts.put("bo", :store("corner"))).contains("sets up the region")
  mine = Department { name: "Mine", color: 1 }
  expect broken_by("bo", db => db.departments.put("mine", mine)).contains("sets up the region")
}

// These changes have no accounts, so whoever sent an invitation isn't a regional manager any more.
test "an invitation's sender is still a regional manager" {
  expect broken_by("rita", db => db.senders.put("bea", "rita")).contains("still a regional manager")
}

test "an invitation belongs to whoever sent it last" {
  expect broken_by("pat", db => db.senders.put("bea", each("pat", "rita"))).contains("sent it last")
}

test "only a new invitation replaces one that wasn't sent" {
  var before = sample_state()
  before.deliveries.put("bea", :given_up)
  var after = copy before
  after.deliveries.put("bea", :queued("next"))
  expect broken_between(before, after, "rita") == ""
  expect broken_between(before, after, "").contains("wasn't sent")
  after.deliveries.put("bea", :sent)
  expect broken_between(before, after, "rita").contains("wasn't sent")
}

test can_invite {
  none => false
  members.Member { id: "ann", name: "", role: 5 } => true
  members.Member { id: "ann", name: "", role: 0 } => false
  members.Member { id: "ann", name: "", role: 5, disabled: true } => false
}

test "only its department proposes, edits or withdraws a job" {
  (id, row) = each(
    ("new", job_of("pricing", :proposed)),
    ("waiting", job_of("pricing", :proposed, Terms { ..labels, title: "Signs" })),
    ("waiting", job_of("pricing", :withdrawn)),
  )

  expect broken_by("pat", db => db.jobs.put(id, row)) == ""
  expect broken_by(each("sam", "cora", "rita"), db => db.jobs.put(id, row))
    .contains("only its department")
  expect broken_by("sam", db => db.jobs.put("waiting", job_of("safety", :proposed)))
    .contains("only its department")
}

test "only the regional manager releases or defers a job" {
  decided = job_of("pricing", each(:released, :deferred))
  expect broken_by("rita", db => db.jobs.put("waiting", decided)) == ""
  expect broken_by("pat", db => db.jobs.put("waiting", decided)).contains("releases or defers")
}

test "a job is never moved to before the week that was asked for" {
  var before = sample_state()
  deferred = Job { terms: Terms { ..labels, week: 13 }, status: :deferred, deferred_from: 10 }
  before.jobs.put("waiting", Private("pricing", deferred))
  (moved, is_allowed) = each(
    (Job { ..deferred, terms: Terms { ..labels, week: 11 } }, true),
    (Job { terms: labels }, true),
    (Job { ..deferred, terms: Terms { ..labels, week: 9 } }, false),
    (Job { ..deferred, terms: Terms { ..labels, week: 9 }, status: :released }, false),
    (Job { terms: Terms { ..labels, week: 9 } }, false),
    (Job { ..deferred, deferred_from: 9 }, false),
    (Job { ..deferred, deferred_from: none }, false),
  )

  var after = copy before
  after.jobs.put("waiting", Private("pricing", moved))
  expect broken_between(before, after, "rita")
    == if is_allowed { "" } else { "a job is never moved to before the week that was asked for" }
}

test "a released job never changes" {
  moved = job_of("pricing", :released, Terms { ..labels, week: 11 })
  expect broken_by("rita", db => db.jobs.put("released", moved)).contains("never changes")
  reopened = job_of("pricing", each(:proposed, :withdrawn))
  expect broken_by("pat", db => db.jobs.put("released", reopened)).contains("never changes")
  expect broken_by(each("pat", "rita"), db => db.jobs.remove("released")) != ""
}

test "only the regional manager changes a store's week" {
  expect broken_by("rita", db => put_plan(edit db, 10, busy_week)) == ""
  expect broken_by(each("pat", "cora"), db => put_plan(edit db, 10, busy_week))
    .contains("changes a store's week")
}

test "no store has more work in a week than spare time" {
  full = Plan { ..busy_week, spare_hours: 1, is_adjusted: true }
  expect broken_by("rita", db => put_plan(edit db, 10, full)) == ""
  expect broken_by("rita", db => put_plan(edit db, 10, Plan { ..full, spare_hours: 0.75 }))
    .contains("more work")
}

test "a store only gets a job as it was released" {
  shortened = Task { ..labelling, effort: Effort { fixed: 1, per_aisle: 0 } }
  (week, wrong) = each(
    (10, Plan { ..busy_week, tasks: [Task { ..labelling, job_id: "waiting" }] }),
    (10, Plan { ..busy_week, tasks: [Task { ..labelling, department_id: "safety" }] }),
    (10, Plan { ..busy_week, tasks: [shortened] }),
    (11, busy_week),
  )

  expect broken_by("rita", db => put_plan(edit db, week, wrong)).contains("only gets a job")
}

test "a store doesn't get a job that wasn't proposed for it" {
  broken = broken_by("rita", db => {
    db.stores.put("mall", corner)
    db.plans.put(("mall", 10), Private("mall", busy_week))
  })

  expect broken.contains("only gets a job")
}

test "a week is measured by its store's own aisles and hours" {
  wrong = each(Plan { ..busy_week, aisles: 3 }, Plan { ..busy_week, spare_hours: 3 })
  expect broken_by("rita", db => put_plan(edit db, 10, wrong)).contains("own aisles")
}

test "a week that's over never changes" {
  expect broken_by("rita", db => put_plan(edit db, 9, quiet_week)).contains("week that's over")
}

test "a change of time zone doesn't reopen a week" {
  expect broken_by("rita", db => { db.time_zone = "Asia/Tokyo" }) == ""
  expect broken_by("pat", db => { db.time_zone = "Asia/Tokyo" }).contains("sets up the region")
  expect broken_by("rita", db => { db.time_zone = "America/Chicago" }).contains("reopen")
}

test "a week is over by the region's clocks, and not by UTC" {
  var before = sample_state()
  before.time_zone = "America/Chicago"
  var after = copy before
  put_plan(edit after, 9, quiet_week)
  expect broken_between(before, after, "rita") == ""
  after.time_zone = "UTC"
  expect broken_between(before, after, "rita").contains("week that's over")
}

test "a change to a store reaches all its weeks that aren't over" {
  larger = Store { ..corner, aisles: 5 }
  expect broken_by("rita", db => db.stores.put("corner", larger)).contains("reaches all its weeks")
}

test "only a store's own manager ticks off its jobs" {
  expect broken_by("cora", db => db.ticks.put(("corner", "listed"), tick)) == ""
  expect broken_by("cora", db => db.ticks.put(("mall", "listed"), tick)).contains("own manager")
  expect broken_by(each("rita", "pat"), db => db.ticks.remove(("corner", "done")))
    .contains("own manager")
}

test "a job that's ticked off isn't taken back" {
  expect broken_by("rita", db => put_plan(edit db, 12, quiet_week)).contains("isn't taken back")
}

test "every week belongs to a store" {
  expect broken_by("rita", db => db.stores.remove("kiosk")).contains("belongs to a store")
}

test "a store's week never has the same job twice" {
  twice = Plan { ..quiet_week, tasks: [labelling, labelling] }
  expect broken_by("rita", db => put_plan(edit db, 10, twice)).contains("same job twice")
}

test "a tick is for a job on that store's list" {
  job_id = each("released", "waiting", "unknown")
  expect broken_by("cora", db => db.ticks.put(("corner", job_id), tick)).contains("store's list")
}

// Corner missed this job in week 9, which is over.
const missed = Task { ..labelling, job_id: "missed" }

const caught_up = FollowUp { week: 11, moves: [Move { from: 9, to: 11 }] }

fn with_missed_job() -> State {
  var sample = sample_state()
  sample.jobs.insert("missed", job_of("pricing", :released, Terms { ..labels, week: 9 }))
  put_plan(edit sample, 9, Plan { ..quiet_week, tasks: [missed] })
  sample
}

fn following(before: State, job_id: Str, saved: FollowUp) -> State {
  var after = copy before
  after.follow_ups.put(("corner", job_id), saved)
  after
}

fn catching_up(before: State, task: Task, saved: FollowUp) -> State {
  var after = following(before, task.job_id, saved)
  put_plan(edit after, saved.week, Plan { ..quiet_week, tasks: [task] })
  after
}

test "only the regional manager catches a store up" {
  before = with_missed_job()
  expect broken_between(before, catching_up(before, missed, caught_up), "rita") == ""
  expect broken_between(before, following(before, "missed", caught_up), each("pat", "cora"))
    .contains("catches a store up")
}

test "a store doesn't get a job in a second week, or before the job's own" {
  before = with_missed_job()
  var twice = copy before
  put_plan(edit twice, 11, Plan { ..quiet_week, tasks: [missed] })
  early = catching_up(before, Task { ..labelling, job_id: "listed" }, FollowUp { week: 11 })
  expect broken_between(before, each(twice, early), "rita").contains("only gets a job")
}

test "a job that's ticked off isn't caught up" {
  var before = with_missed_job()
  before.ticks.put(("corner", "missed"), tick)
  expect broken_between(before, catching_up(before, missed, caught_up), "rita")
    .contains("isn't caught up")
}

test "a week that a job has left keeps a record of it" {
  unmoved = with_missed_job()
  moved = catching_up(unmoved, missed, caught_up)
  var forgotten = copy moved
  forgotten.follow_ups.remove(("corner", "missed"))
  revived = FollowUp { week: 9, moves: caught_up.moves + [Move { from: 11, to: 9 }] }
  (before, after) = each(
    (unmoved, catching_up(unmoved, missed, FollowUp { week: 11 })),
    (unmoved, catching_up(unmoved, missed, FollowUp { ..caught_up, week: 10 })),
    (moved, following(moved, "missed", FollowUp { week: 11 })),
    (moved, following(moved, "missed", revived)),
    (moved, forgotten),
  )

  expect broken_between(before, after, "rita").contains("keeps a record")
}

test "a job that's still to do stays in its week" {
  before = sample_state()
  moved = FollowUp { week: 13, moves: [Move { from: 12, to: 13 }] }
  expect broken_between(
    before,
    catching_up(before, Task { ..labelling, job_id: "listed" }, moved),
    "rita",
  ).contains("stays in its week")
}

test "only an outstanding store is excused, and it then can't get the job or tick it" {
  excused = following(with_missed_job(), "missed", FollowUp { week: 9, is_excused: true })
  expect broken_between(with_missed_job(), excused, "rita") == ""
  var ticked = copy excused
  ticked.ticks.put(("corner", "missed"), tick)
  expect broken_between(excused, ticked, "cora").contains("store's list")
  given = catching_up(excused, missed, FollowUp { ..caught_up, is_excused: true })
  expect broken_between(excused, given, "rita").contains("only gets a job")

  (job_id, words) = each(("listed", "stays in its week"), ("done", "or excused"))
  early = following(sample_state(), job_id, FollowUp { week: 12, is_excused: true })
  expect broken_between(sample_state(), early, "rita").contains(words)
}

test "a record isn't ticked off in place of a job that has been taken back" {
  before = following(with_missed_job(), "missed", caught_up)
  var after = copy before
  after.ticks.put(("corner", "missed"), tick)
  expect broken_between(before, after, "cora").contains("store's list")
}

// Returns the name of the rule that refuses these rows, which no change has touched. As at a start,
// `before` has no stores.
fn refused_at_start(make_rows: fn(edit State)) -> Text {
  var before = sample_state()
  make_rows(edit before)
  stores = before.stores.all().to_list()
  for (id, _) in stores { before.stores.remove(id) }
  var after = copy before
  for (id, saved) in stores { after.stores.insert(id, saved) }
  broken_between(before, after, "rita")
}

test "a server doesn't start on a week or a tick that the rules would have refused" {
  expect refused_at_start(db => put_plan(edit db, 10, busy_week)) == ""
  (key, row) = each(
    (("corner", 10), Private("corner", Plan { ..quiet_week, tasks: [labelling, labelling] })),
    (("corner", 11), Private("corner", busy_week)),
    (("corner", 10), Private("kiosk", busy_week)),
    (("mall", 10), Private("mall", quiet_week)),
  )

  expect refused_at_start(db => db.plans.put(key, row)).contains("each once")
  expect refused_at_start(db => db.ticks.put(("corner", "released"), tick)).contains("only those")
}

// Plays generated steps against the server and against a plain model of the whole region, over
// several weeks. The two have to agree on every answer, and on all that each person then sees.
// The model is written from NOTES.md, and calls none of the server's code.
import calls { Edit, Seen }
import random
import extra/data_table { Query }
import server/scenarios { TestClient, kill, move_clock, start }
import ../share/impact { Cause }
import ../share/workload { Effort, Hours }
import ./account { signed_in }
import ./behind { Behind }
import ./board
import ./calendar
import ./chance { pick }
import ./checklist
import ./excuses { Excuse }
import ./follow_up { Mark }
import ./gate
import ./job { Status, Terms }
import ./main { play }
import ./outstanding
import ./people { invited }
import ./proposals
import ./region { Region, catching_up, proposal, propose_job, set_up_region, this_week, week_hours }
import ./stores { StoreDetails }

// Stores and jobs are numbered from 0, and weeks from the scene's first. Pricing has the even jobs,
// and Safety the odd ones.
data Request { week: Int, fixed: Int, per_aisle: Int, stores: List<Int> }
data Size { aisles: Int, hours: Int }

table Zone | id: Str            | hours_ahead: Int {
  utc      | "UTC"              | 0
  tokyo    | "Asia/Tokyo"       | 9
  hawaii   | "Pacific/Honolulu" | -10
}

type Step =
  | propose(Request)
  | revise(job: Int, Request)
  | withdraw(job: Int)
  | release(job: Int, stores: List<Int>)
  | defer(job: Int, week: Int)
  | take_back(job: Int, store: Int, week: Int)
  | tick(job: Int, store: Int, week: Int, is_done: Bool)
  | catch_up(job: Int, weeks: List<(Int, Int)>)  // each store and its week
  | excuse(rows: List<(Int, Int)>)               // each store and job
  | undo_excuse(job: Int, store: Int)
  | record(store: Int, Size)
  | adjust(store: Int, week: Int, hours: Int?)
  | set_zone(Zone, may_end: Int?)
  | pass(hours: Int)
  | restart

// ## The model

fn Request.sorted(self) -> Request { Request { ..self, stores: @stores.sorted() } }

// `request` has the week that the job is in, and `asked_week` the one that its department wanted.
data ModelJob { request: Request, asked_week: Int, status: Status = :proposed }

// `final_size` is what the store was like when this week ended. `moved` has the week that each of
// its records went to.
data StoreWeek {
  jobs: List<Int> = [],
  moved: Map<Int, Int> = Map(),
  own_hours: Int? = none,
  final_size: Size? = none,
}

data Model {
  hour: Int = 9,  // since the first Monday began in UTC
  zone: Zone = :utc,
  sizes: List<Size> = [Size { aisles: 4, hours: 2 }, Size { aisles: 20, hours: 10 }],
  jobs: List<ModelJob> = [],
  weeks: Map<(Int, Int), StoreWeek> = Map(),  // by store and week
  ticks: Map<(Int, Int), Int> = Map(),        // the hour, by store and job
  excused: Set<(Int, Int)> = Set(),
  taken_back: Set<(Int, Int)> = Set(),
}

fn Model.week_of(self, hour: Int) -> Int { (hour + @zone.hours_ahead).floor_div(168) }
fn Model.week(self) -> Int { @week_of(@hour) }

fn Model.at(self, store: Int, week: Int) -> StoreWeek {
  @weeks.get((store, week)) else StoreWeek {}
}

fn Model.size(self, store: Int, week: Int) -> Size {
  @at(store, week).final_size else @sizes[store]
}

// The week in which a store has a job as more than a record.
fn Model.week_with(self, store: Int, job: Int) -> Int? {
  weeks = @weeks.keys().filter(((its_store, week)) => {
    its_store == store and @at(store, week).jobs.has(job) and not @at(store, week).moved.has(job)
  })

  expect weeks.size <= 1
  weeks.first()?.1
}

fn Model.can_tick(self, store: Int, job: Int, week: Int) -> Bool {
  @week_with(store, job) == week and not @excused.has((store, job))
}

fn Model.is_done_in(self, store: Int, job: Int, week: Int) -> Bool {
  @week_with(store, job) == week and @ticks.has((store, job))
}

type Standing = to_do | done | outstanding(Cause) | excused

// This is none unless the job is released, and was proposed for this store.
fn Model.standing(self, store: Int, job: Int) -> Standing? {
  ModelJob { request, status, .. } = @jobs[job]
  if status is not :released or not request.stores.has(store) { return none }
  if @excused.has((store, job)) { return :excused }
  week = @week_with(store, job)
    else return :outstanding(if @taken_back.has((store, job)) { :taken_back } else { :left_out })

  if @ticks.has((store, job)) {
    :done
  } else if week < @week() {
    :outstanding(:not_done)
  } else {
    :to_do
  }
}

fn Model.is_outstanding(self, store: Int, job: Int) -> Bool {
  @standing(store, job) is some(:outstanding(_))
}

// Each store and job, with the oldest job's week first.
fn Model.outstanding(self) -> List<(Int, Int)> {
  var rows = List<(Int, Int)>()
  for job in 0..@jobs.size {
    for store in 0..2 {
      if @is_outstanding(store, job) { rows.push((store, job)) }
    }
  }

  rows.sorted_by(((_, job)) => @jobs[job].request.week)
}

fn Model.is_waiting(self, job: Int) -> Bool { @jobs[job].status is :proposed | :deferred }

fn Model.minutes(self, store: Int, job: Int, week: Int) -> Int {
  request = @jobs[job].request
  request.fixed + request.per_aisle * @size(store, week).aisles
}

fn Model.used(self, store: Int, week: Int) -> Int {
  @at(store, week).jobs.sum(job => @minutes(store, job, week))
}

fn Model.has_room(self, store: Int, job: Int, week: Int) -> Bool {
  @used(store, week) + @minutes(store, job, week) <= @spare(store, week)
}

fn Model.spare(self, store: Int, week: Int) -> Int {
  60 * (@at(store, week).own_hours else @size(store, week).hours)
}

// Returns none if the step should be refused.
fn Model.after(take self, step: Step) -> Model? {
  if not @take_step(step) { return none }
  for (store, week) in @weeks.keys() {
    if @used(store, week) > @spare(store, week) { return none }
    if week < @week() {
      @weeks[(store, week)] = StoreWeek { ..@at(store, week), final_size: @size(store, week) }
    }
  }

  self
}

// Returns false if the step isn't allowed, whether or not the stores have time for it.
fn Model.take_step(edit self, step: Step) -> Bool {
  now = @week()
  match step {
    :propose(request) => {
      @jobs.push(ModelJob { request, asked_week: request.week })
      request.week >= now
    }
    :revise(job, request) => {
      if not @is_waiting(job) { return false }
      if request.sorted() != @jobs[job].request.sorted() {
        @jobs[job] = ModelJob { request, asked_week: request.week }
      }

      request.week >= now
    }
    :withdraw(job) => {
      if not @is_waiting(job) { return false }
      @jobs[job].status = :withdrawn
      true
    }
    :release(job, stores) => {
      ModelJob { request, status, .. } = copy @jobs[job]
      @jobs[job].status = :released
      for store in stores {
        if not @is_outstanding(store, job) { return false }
        @weeks.get_or_insert((store, request.week), StoreWeek {}).jobs.push(job)
      }

      status is not :withdrawn and request.week >= now
    }
    :defer(job, week) => {
      if not @is_waiting(job) or week == @jobs[job].request.week { return false }
      @jobs[job].request.week = week
      @jobs[job].status = if week == @jobs[job].asked_week { :proposed } else { :deferred }
      week >= now and week >= @jobs[job].asked_week
    }
    :take_back(job, store, week) => {
      if not @can_tick(store, job, week) or @ticks.has((store, job)) { return false }
      @weeks.get_or_insert((store, week), StoreWeek {}).jobs.retain(other => other != job)
      @taken_back.add((store, job))
      week >= now
    }
    :tick(job, store, week, is_done) => {
      if is_done {
        _ = @ticks.get_or_insert((store, job), @hour)
      } else {
        _ = @ticks.swap_remove((store, job))
      }

      @can_tick(store, job, week)
    }
    :catch_up(job, weeks) => {
      for (store, week) in weeks {
        is_allowed = week >= now and week >= @jobs[job].request.week and week <= now + 52
        if not is_allowed or not @is_outstanding(store, job) { return false }
        if @week_with(store, job) is some(missed) {
          @weeks.get_or_insert((store, missed), StoreWeek {}).moved[job] = week
        }

        @weeks.get_or_insert((store, week), StoreWeek {}).jobs.push(job)
      }

      true
    }
    :excuse(rows) => {
      for (store, job) in rows {
        if not @is_outstanding(store, job) { return false }
        @excused.add((store, job))
      }

      true
    }
    :undo_excuse(job, store) => @excused.swap_remove((store, job))
    :record(store, size) => {
      @sizes[store] = size
      true
    }
    :adjust(store, week, hours) => {
      @weeks.get_or_insert((store, week), StoreWeek {}).own_hours = hours
      week >= now
    }
    :set_zone(zone, may_end) => {
      @zone = zone
      @week() == now or (@week() > now and may_end == now)
    }
    :pass(hours) => {
      @hour += hours
      true
    }
    :restart => true
  }
}

// ## Choosing steps

fn any_stores(edit rng: random.Rng) -> List<Int> {
  choices: List<List<Int>> = [[0], [1], [0, 1], [0, 1], [1, 0]]
  pick(edit rng, choices)
}

fn any_request(edit rng: random.Rng, week: Int) -> Request {
  (fixed, per_aisle) = pick(edit rng, [(60, 0), (0, 15), (20, 10), (1, 5)])
  Request { week, fixed, per_aisle, stores: any_stores(edit rng) }
}

// Mostly the week that a store has a job in, and otherwise one in which it may have a record.
fn any_week_of(edit rng: random.Rng, model: Model, store: Int, job: Int) -> Int {
  own = model.jobs[job].request.week
  if rng.below(5) == 0 { own + rng.below(2) } else { model.week_with(store, job) else own }
}

// A step for a job that has been missed, or one that comes after such a step.
fn any_follow_up(edit rng: random.Rng, model: Model, rows: [(Int, Int)]) -> Step {
  (store, job) = pick(edit rng, rows)
  week = model.week() + pick(edit rng, [-1, 0, 0, 0, 0, 1, 1, 52, 53])
  match rng.below(13) {
    0..=3 => :catch_up(job, [(store, week)])
    4 => :catch_up(job, any_stores(edit rng).map(it => (it, week + it)))
    5 => :excuse([(store, job)])
    6 => :excuse([(store, job), pick(edit rng, rows)])
    7 => :undo_excuse(job, store)
    8 => :take_back(job, store, any_week_of(edit rng, model, store, job))
    9..=10 => :tick(job, store, any_week_of(edit rng, model, store, job), rng.below(3) > 0)
    11 => :release(job, [store])
    else => :pass(168)
  }
}

// Most steps are about a recent job and a week close to this one, so that they get in each other's
// way. Time moves to either side of the zones' midnights.
fn any_step(edit rng: random.Rng, model: Model) -> Step {
  week = model.week() + pick(edit rng, [-1, 0, 0, 0, 1])
  if model.jobs.size < 2 { return :propose(any_request(edit rng, model.week())) }
  (job, store) = (model.jobs.size - 1 - rng.below(min(3, model.jobs.size)), rng.below(2))
  if model.jobs[job].status is :deferred and rng.below(2) == 0 {
    return :defer(job, model.jobs[job].request.week - rng.below(4))
  }

  elsewhere = model.weeks.keys().flat_map(((its_store, its_week)) => {
    jobs = model.at(its_store, its_week).jobs
    jobs.filter(it => model.jobs[it].request.week != its_week).map(it => (its_store, it))
  })

  var followed = model.outstanding() + elsewhere
  for row in model.excused { followed.push(row) }
  if not followed.is_empty() and rng.below(5) < 2 {
    return any_follow_up(edit rng, model, followed)
  }

  match rng.below(42) {
    0..=4 => :propose(any_request(edit rng, week))
    5..=6 => :revise(job, any_request(edit rng, week))
    7 => :withdraw(job)
    8..=17 => :release(job, any_stores(edit rng))
    18..=19 => :defer(job, week + 1)
    20..=22 => :take_back(job, store, any_week_of(edit rng, model, store, job))
    23..=27 => :tick(job, store, any_week_of(edit rng, model, store, job), rng.below(4) > 0)
    28..=31 => :record(store, Size {
      aisles: pick(edit rng, [1, 4, 6, 20]),
      hours: pick(edit rng, [1, 2, 3, 10]),
    })
    32..=33 => :adjust(store, week, if rng.below(3) == 0 { none } else { rng.below(4) })
    34..=35 => :set_zone(
      pick(edit rng, Zone.all),
      if rng.below(4) == 0 { none } else { model.week() + pick(edit rng, [0, 0, 0, 0, -1, 1]) },
    )
    36..=38 => :pass(if model.hour % 168 == 9 { pick(edit rng, [156, 168]) } else { 12 })
    39..=40 => :defer(job, week + 3)
    else => :restart
  }
}

// ## The server

data World {
  region: Region,
  store_ids: List<Text>,
  managers: List<TestClient>,
  job_ids: List<Text> = [],
}

fn World.author(self, job: Int) -> TestClient {
  if job % 2 == 0 { @region.pat } else { @region.sam }
}

fn World.terms(self, job: Int, request: Request) -> Terms {
  Terms {
    title: "Job {job}",
    instructions: "",
    week: this_week + request.week,
    effort: Effort { fixed: request.fixed, per_aisle: request.per_aisle },
    store_ids: request.stores.map(store => copy @store_ids[store]),
  }
}

fn details(store: Int, size: Size) -> StoreDetails {
  StoreDetails {
    name: ["Corner", "Mall"][store],
    aisles: size.aisles,
    spare_hours: Hours.units(size.hours * 100),
  }
}

// A session lasts 30 days, and a run can go on for longer.
fn World.sign_in_again(edit self) {
  @region = Region {
    ..@region,
    rita: signed_in("admin"),
    pat: signed_in("pat"),
    sam: signed_in("sam"),
  }

  @managers = [signed_in("cora"), signed_in("max")]
}

// `model` is as it was before the step.
fn World.send(edit self, model: Model, step: Step) {
  rita = copy @region.rita
  match step {
    :propose(request) =>
      @job_ids.push(propose_job(@author(model.jobs.size), @terms(model.jobs.size, request)))
    :revise(job, request) => {
      change = Edit.of(@terms(job, model.jobs[job].request), @terms(job, request))
      _ = @author(job).send(Server.proposals.revise(@job_ids[job], change))
    }
    :withdraw(job) =>
      @author(job).send(Server.proposals.withdraw(Seen.of(proposal(rita, @job_ids[job]))))
    :release(job, stores) =>
      rita.send(@region.releasing(@job_ids[job], stores.map(store => copy @store_ids[store])))
    :defer(job, week) => rita.send(@region.deferring(@job_ids[job], this_week + week))
    :take_back(job, store, week) => rita.send(
      Server.gate.take_back(@job_ids[job], @store_ids[store], "Busy", listed_in: this_week + week)
    )
    :tick(job, store, week, is_done) => @managers[store].send(
      Server.checklist.set_done(@job_ids[job], @store_ids[store], this_week + week, is_done)
    )
    :catch_up(job, weeks) => rita.send(
      catching_up(
        @job_ids[job],
        weeks.map(((store, week)) => (copy @store_ids[store], this_week + week)),
      )
    )
    :excuse(rows) => {
      chosen =
        rows.map(((store, job)) => Excuse { job_id: @job_ids[job], store_ids: [@store_ids[store]] })
      rita.send(Server.excuses.excuse(chosen, "No need"))
    }
    :undo_excuse(job, store) => rita.send(Server.excuses.undo(@job_ids[job], @store_ids[store]))
    :record(store, size) => {
      change = Edit.of(details(store, model.sizes[store]), details(store, size))
      _ = rita.send(Server.stores.update(@store_ids[store], change))
    }
    :adjust(store, week, hours) => {
      change = Edit.of(week_hours(model.at(store, week).own_hours), week_hours(hours))
      _ = rita.send(Server.stores.adjust_week(@store_ids[store], this_week + week, change))
    }
    :set_zone(zone, may_end) => {
      change: Edit<Text> = Edit.of(model.zone.id, zone.id)
      _ = rita.send(Server.calendar.set_time_zone(change, may_end.map(week => this_week + week)))
    }
    :pass(hours) => {
      move_clock(1h * hours)
      @sign_in_again()
    }
    :restart => {
      kill()
      start([])
    }
  }
}

fn World.refusal_of(edit self, model: Model, step: Step) -> calls.CallErrorKind? {
  @send(model, step) catch e { return e.kind }
  none
}

data Shown { title: Text, minutes: Int, is_done: Bool, mark: Mark? }

fn shown(item: checklist.Item) -> Shown {
  Shown {
    title: item.title,
    minutes: item.minutes,
    is_done: item.done is not none,
    mark: item.mark,
  }
}

fn Model.shown(self, store: Int, job: Int, week: Int) -> Shown {
  var mark: Mark? = if @excused.has((store, job)) { :excused } else { none }
  if @at(store, week).moved.get(job) is some(to) { mark = :moved(this_week + to) }
  Shown {
    title: "Job {job}",
    minutes: @minutes(store, job, week),
    is_done: @is_done_in(store, job, week),
    mark,
  }
}

fn Model.leftovers(self, store: Int) -> List<Shown> {
  [4, 3, 2, 1].map(back => @week() - back).flat_map(week => {
    left = @at(store, week).jobs.filter(job => {
      @can_tick(store, job, week) and @week_of(@ticks.get((store, job)) else @hour) == @week()
    })

    left.map(job => @shown(store, job, week))
  })
}

fn World.expect_checklists(self, model: Model, store: Int) {
  for week in model.week() - 1..=model.week() + 1 {
    list = @managers[store].send(Server.checklist.of_store(@store_ids[store], this_week + week))
    expect list.items.map(shown)
      == model.at(store, week).jobs.map(job => model.shown(store, job, week))
    expect (list.load.aisles, list.load.used, list.load.spare)
      == (model.size(store, week).aisles, model.used(store, week), model.spare(store, week))
    leftovers: List<Shown> = if week == model.week() { model.leftovers(store) } else { [] }
    expect list.leftovers.map(shown) == leftovers
  }
}

// What a job adds to its total for this store.
fn Model.counted_minutes(self, store: Int, job: Int) -> Int {
  ModelJob { request, status, .. } = @jobs[job]
  week = if status is :released { @week_with(store, job) else @week() } else { request.week }
  @minutes(store, job, week)
}

// A job's figures count the stores that it's for, unless they're excused.
fn Model.expect_summary(self, job: Int, summary: board.JobSummary) {
  ModelJob { request, status, .. } = @jobs[job]
  stores = request.stores.filter(store => not @excused.has((store, job)))
  full = stores.filter(store => status is not :released and not @has_room(store, job, request.week))
  expect (summary.title, summary.week, summary.status)
    == ("Job {job}", this_week + request.week, status)
  expect summary.tally.stores == stores.size
    and summary.tally.minutes == stores.sum(store => @counted_minutes(store, job))
  expect summary.tally.outstanding == stores.count(store => @is_outstanding(store, job))
  expect summary.tally.done == stores.count(store => @ticks.has((store, job)))
  expect summary.overloaded == full.sorted().map(store => details(store, @sizes[store]).name)
}

fn World.expect_jobs(self, model: Model, department: Int) {
  listed = @author(department).send(Server.board.every_job(true))
  expect listed.size == (model.jobs.size + 1 - department) / 2
  for i, summary in listed { model.expect_summary(2 * i + department, summary) }
}

fn Model.first_room(self, store: Int, job: Int) -> Int? {
  for week in @week()..=@week() + 52 {
    if week >= @jobs[job].request.week and @has_room(store, job, week) { return this_week + week }
  }

  none
}

fn World.expect_outstanding(self, model: Model) {
  rows = @region.rita.send(Server.outstanding.list(Query { page_size: 100 })).page.rows
  expect rows.size == model.outstanding().size
  for i, (store, job) in model.outstanding() {
    expect (rows[i].job_id, rows[i].store_id) == (@job_ids[job], @store_ids[store])
    expect model.standing(store, job) == :outstanding(rows[i].cause)
    expect rows[i].minutes == model.minutes(store, job, model.week())
    expect rows[i].first_room == model.first_room(store, job)
  }
}

fn World.expect_board(self, model: Model, week: Int) {
  board = @region.rita.send(Server.board.of_week(this_week + week))
  expect board.outstanding
    == if week == model.week() { some(model.outstanding().size) } else { none }
  expect (board.behind is not none) == (week == model.week())
  var expected = List<(Text, Int, Int, Int)>()
  for job, ModelJob { request, status, .. } in model.jobs {
    stores = [0, 1].filter(store => model.at(store, week).jobs.has(job))
    if stores.is_empty() and (status is not :released or request.week != week) { continue }
    done = stores.count(store => model.is_done_in(store, job, week))
    expected.push(
      ("Job {job}", stores.size, done, stores.sum(store => model.minutes(store, job, week)))
    )
  }

  expect board.released
      .map(it => (it.title, it.tally.stores, it.tally.done, it.tally.minutes))
      .sorted()
    == expected.sorted()
}

// Another department's line has no title.
data BehindLine { week: Int, title: Text?, department: Text, minutes: Int }

fn behind_line(line: behind.Line) -> BehindLine {
  BehindLine {
    week: line.week - this_week,
    title: line.job?.title,
    department: line.department.name,
    minutes: line.minutes,
  }
}

// What opening a store's figure shows to a department, or with none to the regional manager.
fn Model.behind(self, store: Int, reader: Int?) -> List<BehindLine> {
  var lines = List<BehindLine>()
  names: List<Text> = ["Pricing", "Safety"]
  for week in @week() - 4..@week() {
    undone = @at(store, week).jobs
      .filter(job => { @can_tick(store, job, week) and not @ticks.has((store, job)) })

    named = undone.filter(job => reader is none or reader == job % 2)
    for job in named.sorted() {
      minutes = @minutes(store, job, week)
      lines.push(BehindLine { week, title: "Job {job}", department: names[job % 2], minutes })
    }

    others = undone.filter(job => not named.has(job))
    if others.first() is some(other) {
      minutes = others.sum(job => @minutes(store, job, week))
      lines.push(BehindLine { week, title: none, department: names[other % 2], minutes })
    }
  }

  lines
}

fn World.expect_behind(self, model: Model, reader: Int?) {
  member = if reader is some(department) { @author(department) } else { @region.rita }
  stores = member.send(Server.board.of_week(none)).behind else []
  expect stores.map(it => it.store_id).sorted() == @store_ids.sorted()
  for Behind { store_id, minutes, lines } in stores {
    store = @store_ids.find(store_id) else panic("that was just checked")
    expect minutes == model.leftovers(store).filter(it => not it.is_done).sum(it => it.minutes)
    expect lines.map(behind_line) == model.behind(store, reader)
  }
}

// A tick in a week that doesn't have the job finds nothing.
fn Model.refusal_for(self, step: Step) -> calls.CallErrorKind {
  is_absent = step is :tick(job, store, week, _) and not @at(store, week).jobs.has(job)
  if is_absent { :not_found } else { :invalid }
}

test "the region agrees with a plain model, week after week" (seed: u64) with scenarios {
  set_time_limit(10m)
  play(() => {
    region = set_up_region()
    managers: List<TestClient> = [region.cora, invited("max", :store(region.mall)).0]
    var world = World { store_ids: [region.corner, region.mall], managers, region }
    var model = Model {}, rng = random.new(seed)
    for _ in 0..80 {
      step = any_step(edit rng, model)
      next = model.after(step)
      expect (step, world.refusal_of(model, step))
        == (step, if next is none { some(model.refusal_for(step)) } else { none })
      model = next else model
      for side in 0..2 {
        world.expect_checklists(model, side)
        world.expect_jobs(model, side)
        world.expect_behind(model, side)
      }

      world.expect_behind(model, none)
      world.expect_outstanding(model)
      world.expect_board(model, model.week() + pick(edit rng, [-1, 0, 0, 1]))
    }
  })
}

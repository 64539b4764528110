// Plays generated steps against the server and against a plain model of the whole region, over
// several weeks. The two have to agree on every answer, and on all that each person then sees.
// The model is written from NOTES.md, and calls none of the server's code.
import calls { Edit, Seen }
import random
import server/scenarios { TestClient, kill, move_clock, start }
import ../share/workload { Effort, Hours }
import ./account { signed_in }
import ./board
import ./calendar
import ./checklist
import ./gate
import ./job { Status, Terms }
import ./main { play }
import ./people { invited }
import ./proposals
import ./region { Region, proposal, propose_job, set_up_region, this_week }
import ./stores { StoreDetails, WeekHours }

// Stores and jobs are numbered from 0, and weeks from the scene's first. Pricing has the even jobs,
// and Safety the odd ones.
data Request { week: Int, fixed: Int, per_aisle: Int, stores: List<Int> }
data Size { aisles: Int, hours: Int }

table Zone | id: Str            | hours_ahead: Int {
  utc      | "UTC"              | 0
  tokyo    | "Asia/Tokyo"       | 9
  hawaii   | "Pacific/Honolulu" | -10
}

type Step =
  | propose(Request)
  | revise(job: Int, Request)
  | withdraw(job: Int)
  | release(job: Int, stores: List<Int>)
  | defer(job: Int, week: Int)
  | take_back(job: Int, store: Int)
  | tick(job: Int, store: Int, is_done: Bool)
  | record(store: Int, Size)
  | adjust(store: Int, week: Int, hours: Int?)
  | set_zone(Zone)
  | pass(hours: Int)
  | restart

// ## The model

fn Request.sorted(self) -> Request { Request { ..self, stores: @stores.sorted() } }

// `request` has the week that the job is in, and `asked_week` the one that its department wanted.
data ModelJob { request: Request, asked_week: Int, status: Status = :proposed }

// `final_size` is what the store was like when this week ended.
data StoreWeek { jobs: List<Int> = [], own_hours: Int? = none, final_size: Size? = none }

data Model {
  hour: Int = 9,  // since the first Monday began in UTC
  zone: Zone = :utc,
  sizes: List<Size> = [Size { aisles: 4, hours: 2 }, Size { aisles: 20, hours: 10 }],
  jobs: List<ModelJob> = [],
  weeks: Map<(Int, Int), StoreWeek> = Map(),  // by store and week
  ticks: Map<(Int, Int), Int> = Map(),        // the hour, by store and job
}

fn Model.week_of(self, hour: Int) -> Int { (hour + @zone.hours_ahead).floor_div(168) }
fn Model.week(self) -> Int { @week_of(@hour) }

fn Model.at(self, store: Int, week: Int) -> StoreWeek {
  @weeks.get((store, week)) else StoreWeek {}
}

fn Model.size(self, store: Int, week: Int) -> Size {
  @at(store, week).final_size else @sizes[store]
}

fn Model.has(self, store: Int, job: Int) -> Bool {
  @at(store, @jobs[job].request.week).jobs.has(job)
}

fn Model.is_waiting(self, job: Int) -> Bool { @jobs[job].status is :proposed | :deferred }

fn Model.minutes(self, store: Int, job: Int) -> Int {
  request = @jobs[job].request
  request.fixed + request.per_aisle * @size(store, request.week).aisles
}

fn Model.used(self, store: Int, week: Int) -> Int {
  @at(store, week).jobs.sum(job => @minutes(store, job))
}

fn Model.spare(self, store: Int, week: Int) -> Int {
  60 * (@at(store, week).own_hours else @size(store, week).hours)
}

// Returns none if the step should be refused.
fn Model.after(take self, step: Step) -> Model? {
  if not @take_step(step) { return none }
  for (store, week) in @weeks.keys() {
    if @used(store, week) > @spare(store, week) { return none }
    if week < @week() {
      @weeks[(store, week)] = StoreWeek { ..@at(store, week), final_size: @size(store, week) }
    }
  }

  self
}

// Returns false if the step isn't allowed, whether or not the stores have time for it.
fn Model.take_step(edit self, step: Step) -> Bool {
  now = @week()
  match step {
    :propose(request) => {
      @jobs.push(ModelJob { request, asked_week: request.week })
      request.week >= now
    }
    :revise(job, request) => {
      if not @is_waiting(job) { return false }
      if request.sorted() != @jobs[job].request.sorted() {
        @jobs[job] = ModelJob { request, asked_week: request.week }
      }

      request.week >= now
    }
    :withdraw(job) => {
      if not @is_waiting(job) { return false }
      @jobs[job].status = :withdrawn
      true
    }
    :release(job, stores) => {
      ModelJob { request, status, .. } = copy @jobs[job]
      for store in stores {
        if @has(store, job) or not request.stores.has(store) { return false }
        @weeks.get_or_insert((store, request.week), StoreWeek {}).jobs.push(job)
      }

      @jobs[job].status = :released
      status is not :withdrawn and request.week >= now
    }
    :defer(job, week) => {
      if not @is_waiting(job) or week == @jobs[job].request.week { return false }
      @jobs[job].request.week = week
      @jobs[job].status = if week == @jobs[job].asked_week { :proposed } else { :deferred }
      week >= now and week >= @jobs[job].asked_week
    }
    :take_back(job, store) => {
      if not @has(store, job) or @ticks.has((store, job)) { return false }
      week = @jobs[job].request.week
      @weeks.get_or_insert((store, week), StoreWeek {}).jobs.retain(other => other != job)
      week >= now
    }
    :tick(job, store, is_done) => {
      if is_done {
        _ = @ticks.get_or_insert((store, job), @hour)
      } else {
        _ = @ticks.swap_remove((store, job))
      }

      @has(store, job)
    }
    :record(store, size) => {
      @sizes[store] = size
      true
    }
    :adjust(store, week, hours) => {
      @weeks.get_or_insert((store, week), StoreWeek {}).own_hours = hours
      week >= now
    }
    :set_zone(zone) => {
      @zone = zone
      @week() >= now
    }
    :pass(hours) => {
      @hour += hours
      true
    }
    :restart => true
  }
}

// ## Choosing steps

fn pick<T: Copy>(edit rng: random.Rng, choices: [T]) -> T { choices[rng.below(choices.size)] }

fn any_stores(edit rng: random.Rng) -> List<Int> {
  choices: List<List<Int>> = [[0], [1], [0, 1], [0, 1], [1, 0]]
  pick(edit rng, choices)
}

fn any_request(edit rng: random.Rng, week: Int) -> Request {
  (fixed, per_aisle) = pick(edit rng, [(60, 0), (0, 15), (20, 10), (1, 5)])
  Request { week, fixed, per_aisle, stores: any_stores(edit rng) }
}

// Most steps are about a recent job and a week close to this one, so that they get in each other's
// way. Time moves to either side of the zones' midnights.
fn any_step(edit rng: random.Rng, model: Model) -> Step {
  week = model.week() + pick(edit rng, [-1, 0, 0, 0, 1])
  if model.jobs.size < 2 { return :propose(any_request(edit rng, model.week())) }
  (job, store) = (model.jobs.size - 1 - rng.below(min(3, model.jobs.size)), rng.below(2))
  if model.jobs[job].status is :deferred and rng.below(2) == 0 {
    return :defer(job, model.jobs[job].request.week - rng.below(4))
  }

  match rng.below(42) {
    0..=4 => :propose(any_request(edit rng, week))
    5..=6 => :revise(job, any_request(edit rng, week))
    7 => :withdraw(job)
    8..=17 => :release(job, any_stores(edit rng))
    18..=19 => :defer(job, week + 1)
    20..=22 => :take_back(job, store)
    23..=27 => :tick(job, store, rng.below(4) > 0)
    28..=31 => :record(store, Size {
      aisles: pick(edit rng, [1, 4, 6, 20]),
      hours: pick(edit rng, [1, 2, 3, 10]),
    })
    32..=33 => :adjust(store, week, if rng.below(3) == 0 { none } else { rng.below(4) })
    34..=35 => :set_zone(pick(edit rng, Zone.all))
    36..=38 => :pass(if model.hour % 168 == 9 { pick(edit rng, [156, 168]) } else { 12 })
    39..=40 => :defer(job, week + 3)
    else => :restart
  }
}

// ## The server

data World {
  region: Region,
  store_ids: List<Text>,
  managers: List<TestClient>,
  job_ids: List<Text> = [],
}

fn World.author(self, job: Int) -> TestClient {
  if job % 2 == 0 { @region.pat } else { @region.sam }
}

fn World.terms(self, job: Int, request: Request) -> Terms {
  Terms {
    title: "Job {job}",
    instructions: "",
    week: this_week + request.week,
    effort: Effort { fixed: request.fixed, per_aisle: request.per_aisle },
    store_ids: request.stores.map(store => copy @store_ids[store]),
  }
}

fn details(store: Int, size: Size) -> StoreDetails {
  StoreDetails {
    name: ["Corner", "Mall"][store],
    aisles: size.aisles,
    spare_hours: Hours.units(size.hours * 100),
  }
}

fn week_hours(hours: Int?) -> WeekHours {
  whole = hours else return WeekHours { hours: none }
  WeekHours { hours: Hours.units(whole * 100) }
}

// A session lasts 30 days, and a run can go on for longer.
fn World.sign_in_again(edit self) {
  @region = Region {
    ..@region,
    rita: signed_in("admin"),
    pat: signed_in("pat"),
    sam: signed_in("sam"),
  }

  @managers = [signed_in("cora"), signed_in("max")]
}

// `model` is as it was before the step.
fn World.send(edit self, model: Model, step: Step) {
  rita = copy @region.rita
  match step {
    :propose(request) =>
      @job_ids.push(propose_job(@author(model.jobs.size), @terms(model.jobs.size, request)))
    :revise(job, request) => {
      change = Edit.of(@terms(job, model.jobs[job].request), @terms(job, request))
      _ = @author(job).send(Server.proposals.revise(@job_ids[job], change))
    }
    :withdraw(job) =>
      @author(job).send(Server.proposals.withdraw(Seen.of(proposal(rita, @job_ids[job]))))
    :release(job, stores) =>
      rita.send(@region.releasing(@job_ids[job], stores.map(store => copy @store_ids[store])))
    :defer(job, week) => rita.send(@region.deferring(@job_ids[job], this_week + week))
    :take_back(job, store) =>
      rita.send(Server.gate.take_back(@job_ids[job], @store_ids[store], "Busy"))
    :tick(job, store, is_done) => {
      week = this_week + model.jobs[job].request.week
      @managers[store].send(
        Server.checklist.set_done(@job_ids[job], @store_ids[store], week, is_done)
      )
    }
    :record(store, size) => {
      change = Edit.of(details(store, model.sizes[store]), details(store, size))
      _ = rita.send(Server.stores.update(@store_ids[store], change))
    }
    :adjust(store, week, hours) => {
      change = Edit.of(week_hours(model.at(store, week).own_hours), week_hours(hours))
      _ = rita.send(Server.stores.adjust_week(@store_ids[store], this_week + week, change))
    }
    :set_zone(zone) => _ = rita.send(Server.calendar.set_time_zone(Edit.of(model.zone.id, zone.id)))
    :pass(hours) => {
      move_clock(1h * hours)
      @sign_in_again()
    }
    :restart => {
      kill()
      start([])
    }
  }
}

fn World.refusal_of(edit self, model: Model, step: Step) -> calls.CallErrorKind? {
  @send(model, step) catch e { return e.kind }
  none
}

fn shown(item: checklist.Item) -> (Text, Int, Bool) {
  (item.title, item.minutes, item.done is not none)
}

fn Model.shown(self, store: Int, job: Int) -> (Text, Int, Bool) {
  ("Job {job}", @minutes(store, job), @ticks.has((store, job)))
}

fn Model.leftovers(self, store: Int) -> List<Int> {
  earlier = [4, 3, 2, 1].flat_map(back => copy @at(store, @week() - back).jobs)
  earlier.filter(job => @week_of(@ticks.get((store, job)) else @hour) == @week())
}

fn World.expect_checklists(self, model: Model, store: Int) {
  for week in model.week() - 1..=model.week() + 1 {
    list = @managers[store].send(Server.checklist.of_store(@store_ids[store], this_week + week))
    expect list.items.map(shown) == model.at(store, week).jobs.map(job => model.shown(store, job))
    expect (list.load.aisles, list.load.used, list.load.spare)
      == (model.size(store, week).aisles, model.used(store, week), model.spare(store, week))
    leftovers: List<Int> = if week == model.week() { model.leftovers(store) } else { [] }
    expect list.leftovers.map(shown) == leftovers.map(job => model.shown(store, job))
  }
}

fn Model.is_outstanding(self, store: Int, job: Int) -> Bool {
  ModelJob { request, status, .. } = @jobs[job]
  is_missed = request.week < @week() and not @ticks.has((store, job))
  status is :released and request.stores.has(store) and (is_missed or not @has(store, job))
}

// What a job adds to its total for this store.
fn Model.counted_minutes(self, store: Int, job: Int) -> Int {
  ModelJob { request, status, .. } = @jobs[job]
  if status is not :released or @has(store, job) { return @minutes(store, job) }
  request.fixed + request.per_aisle * @sizes[store].aisles
}

// A job's figures count the stores that it's for.
fn Model.expect_summary(self, job: Int, summary: board.JobSummary) {
  ModelJob { request, status, .. } = @jobs[job]
  stores = request.stores
  full = stores.filter(store => {
    status is not :released
      and @used(store, request.week) + @minutes(store, job) > @spare(store, request.week)
  })

  expect (summary.title, summary.week, summary.status)
    == ("Job {job}", this_week + request.week, status)
  expect summary.store_count == stores.size
    and summary.minutes == stores.sum(store => @counted_minutes(store, job))
  expect summary.outstanding_count == stores.count(store => @is_outstanding(store, job))
  expect summary.done_count == stores.count(store => @ticks.has((store, job)))
  expect summary.overloaded == full.sorted().map(store => details(store, @sizes[store]).name)
}

fn World.expect_jobs(self, model: Model, department: Int) {
  listed = @author(department).send(Server.board.every_job(true))
  expect listed.size == (model.jobs.size + 1 - department) / 2
  for i, summary in listed { model.expect_summary(2 * i + department, summary) }
}

test "the region agrees with a plain model, week after week" (seed: u64) with scenarios {
  set_time_limit(10m)
  play(() => {
    region = set_up_region()
    managers: List<TestClient> = [region.cora, invited("max", :store(region.mall)).0]
    var world = World { store_ids: [region.corner, region.mall], managers, region }
    var model = Model {}, rng = random.new(seed)
    for _ in 0..60 {
      step = any_step(edit rng, model)
      next = model.after(step)
      refusal: calls.CallErrorKind = if step is :tick(_, _, _) { :not_found } else { :invalid }
      expect (step, world.refusal_of(model, step))
        == (step, if next is none { some(refusal) } else { none })
      model = next else model
      for side in 0..2 {
        world.expect_checklists(model, side)
        world.expect_jobs(model, side)
      }
    }
  })
}

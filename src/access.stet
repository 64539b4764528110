// Who may see and do what. Queries and mutations get their rows from these functions, and don't
// test the caller themselves.
import calls
import extra/text_order
import server/backend { Staff, User }
import server/private_rows { Private }
import ../share/weeks { Week }
import ./follow_up { FollowUp, Mark }
import ./job { Job }
import ./plan { Plan }
import ./roles { Role }
import ./state { Department, State, Store, Tick }

// Where someone works, which decides all that they may see and do.
pub type Seat = waiting | regional_manager | department(id: Text) | store(id: Text)

// Who is asking. Only this module can make one, so nobody can ask as someone else.
pub check Viewer { pub readonly id: Text, pub readonly seat: Seat }

pub fn seat_of(db: State, user_id: Str, rank: Int) -> Seat {
  if roles.with_rank(rank) is :regional_manager { return :regional_manager }
  match db.posts.get(user_id) {
    some(:department(id)) => :department(id)
    some(:store(id)) => :store(id)
    none => :waiting
  }
}

spec fn is_seat_of(db: State, user: User, seat: Seat) -> Bool {
  (is_manager, post) = (user.role >= Role.regional_manager.rank(), db.posts.row(user.id))
  match seat {
    :regional_manager => is_manager
    :department(id) => not is_manager and post == :department(id)
    :store(id) => not is_manager and post == :store(id)
    :waiting => not is_manager and post is none
  }
}

pub fn viewer(db: State, user: User) -> Viewer {
  claim result.id == user.id and is_seat_of(db, user, result.seat)

  Viewer { id: user.id, seat: seat_of(db, user.id, user.role) }
}

// The server only gives an export a `Staff` if a regional manager is calling.
pub fn regional_manager(staff: Staff) -> Viewer { Viewer { id: staff.id, seat: :regional_manager } }

pub type Action = see_region | see_checklist | set_up | propose | decide | tick

table may(seat: Seat, action: Action) -> Bool {
  :regional_manager | :see_region or :see_checklist or :set_up or :decide => true
  :department(_)    | :see_region or :propose => true
  :store(_)         | :see_checklist or :tick => true
  _                 | _                       => false
}

table refusal(action: Action) -> Str {
  :see_region        => "Only head office and the regional manager can see that."
  :set_up or :decide => "Only the regional manager can do that."
  :propose           => "Only a department can propose, edit or withdraw a job."
  :see_checklist     => "Only a store's manager and the regional manager can see its jobs."
  :tick              => "Only a store's own manager can tick off its jobs."
}

pub fn Viewer.may(self, action: Action) -> Bool { may(@seat, action) }

pub fn permit(db: State, user: User, action: Action) -> Viewer {
  claim if succeeds { result.id == user.id and is_seat_of(db, user, result.seat) }

  asker = viewer(db, user)
  if not asker.may(action) { fail calls.forbidden(refusal(action)) }
  asker
}

// ## Stores and departments

fn Viewer.sees_store(self, id: Str) -> Bool { @may(:see_region) or @seat == :store(id) }

pub fn Viewer.store(self, db: State, id: Str) -> Store {
  if @sees_store(id) and db.stores.get(id) is some(store) { return store }
  fail calls.not_found("We can't find that store.")
}

// These are in the order of their names.
pub fn Viewer.stores(self, db: State) -> List<(Text, Store)> {
  var stores = db.stores.all().to_list().filter(((id, _)) => @sees_store(id))
  text_order.sort_by(edit stores, ((_, store)) => store.name)
  stores
}

pub fn Viewer.store_ids(self, db: State) -> List<Text> {
  db.stores.all().keys().filter(id => @sees_store(id))
}

pub fn Viewer.department(self, db: State, id: Str) -> Department {
  if @seat is not :waiting and db.departments.get(id) is some(department) { return department }
  fail calls.not_found("We can't find that department.")
}

pub fn Viewer.department_ids(self, db: State) -> List<Text> {
  if @may(:see_region) { db.departments.all().keys() } else { [] }
}

// ## Jobs

pub fn Viewer.department_id(self) -> Text {
  :department(id) = @seat else fail calls.forbidden(refusal(:propose))
  id
}

pub fn read_job(asker: Viewer, stored: Private<Job>) -> read Job? {
  from stored

  claim (result is not none)
    == (asker.seat is :regional_manager or asker.seat == :department(stored.owner))

  match asker.seat {
    :regional_manager => stored.read(private_rows.read_as(stored.owner))
    :department(own) => stored.read(private_rows.read_as(own))
    :store(_) | :waiting => none
  }
}

// The job is there, and the user is a regional manager or is in the department that proposed it.
pub spec fn may_read_job(db: State, user: User, id: Str) -> Bool {
  db.jobs.row(id) is some(stored)
    and (user.role >= Role.regional_manager.rank()
      or db.posts.row(user.id) == :department(stored.owner))
}

pub data FoundJob { id: Text, department_id: Text, job: Job }

pub spec fn Viewer.may_read(self, db: State, id: Str) -> Bool {
  db.jobs.row(id) is some(stored)
    and (@seat is :regional_manager or @seat == :department(stored.owner))
}

fn Viewer.find_job(self, db: State, id: Str) -> FoundJob? {
  stored = try db.jobs.get(id)
  FoundJob { id, department_id: stored.owner, job: try read_job(self, stored) }
}

pub fn Viewer.job(self, db: State, id: Str) -> FoundJob {
  @find_job(db, id) else fail calls.not_found("We can't find that job.")
}

pub fn Viewer.jobs(self, db: State) -> List<FoundJob> {
  claim every found in result { @may_read(db, found.id) }

  db.jobs.all().keys().filter_map(id => @find_job(db, id))
}

// These are in the order of their weeks.
pub fn Viewer.waiting_jobs(self, db: State) -> List<FoundJob> {
  claim every found in result { @may_read(db, found.id) }

  db.jobs.all_by(it => it.waiting).keys().filter_map(id => @find_job(db, id))
}

pub fn Viewer.released_jobs(self, db: State, week: Week) -> List<FoundJob> {
  claim every found in result { @may_read(db, found.id) }

  db.jobs.all_with_key(it => it.released, week).keys().filter_map(id => @find_job(db, id))
}

// These are in the order of their weeks.
pub fn Viewer.all_released_jobs(self, db: State) -> List<FoundJob> {
  claim every found in result { @may_read(db, found.id) }

  db.jobs.all_by(it => it.released).keys().filter_map(id => @find_job(db, id))
}

pub fn Viewer.jobs_among(self, db: State, ids: [Text]) -> List<FoundJob> {
  claim every found in result { @may_read(db, found.id) }

  ids.filter_map(id => @find_job(db, id))
}

// The part of a job that a store is told.
pub data Brief { title: Text, instructions: Text }

// A store has to have the job in the week `listed_in`.
pub fn read_brief(db: State, asker: Viewer, job_id: Str, listed_in: Week) -> Brief? {
  claim if result is not none {
    asker.seat is :regional_manager
      or (asker.seat is :store(own) and any week: Week { is_on_list(db, asker, own, week, job_id) })
  }

  stored = try db.jobs.get(job_id)
  terms = (try stored.read(private_rows.read_as(stored.owner))).terms
  may_see = asker.seat is :regional_manager
    or (asker.seat is :store(own) and is_on_list(db, asker, own, listed_in, job_id))
  if may_see {
    Brief { title: terms.title, instructions: terms.instructions }
  } else {
    none
  }
}

fn is_on_list(db: State, asker: Viewer, store_id: Str, week: Week, job_id: Str) -> Bool {
  // read_brief and its claim both call this, so only this claim would notice a mistake in it.
  claim if result {
    state.inside(db.plans.row((store_id, week))) is some(saved)
      and any task in saved.tasks { task.job_id == job_id }
  }

  db.plans.get((store_id, week)) is some(stored)
    and read_plan(asker, stored) is some(found)
    and found.has(job_id)
}

pub fn Viewer.brief(self, db: State, job_id: Str, listed_in: Week) -> Brief {
  read_brief(db, self, job_id, listed_in) else fail calls.not_found("We can't find that job.")
}

// ## Stores' weeks

// A plan has its jobs' departments and minutes, but nothing of what they're about.
pub fn read_plan(asker: Viewer, stored: Private<Plan>) -> read Plan? {
  from stored

  claim (result is not none)
    == (asker.seat is :regional_manager | :department(_) or asker.seat == :store(stored.owner))

  if asker.sees_store(stored.owner) {
    stored.read(private_rows.read_as(stored.owner))
  } else {
    none
  }
}

// A week that nothing has been saved for has the store's usual hours, and no jobs.
pub fn Viewer.plan(self, db: State, store_id: Str, week: Week) -> Plan {
  Store { aisles, spare_hours, .. } = @store(db, store_id)
  stored = db.plans.get((store_id, week)) else return Plan { aisles, spare_hours }
  read_plan(self, stored) else panic("a plan's owner is its store")
}

pub fn Viewer.tick(self, db: State, store_id: Str, job_id: Str) -> Tick? {
  if @sees_store(store_id) { db.ticks.get((store_id, job_id)) } else { none }
}

pub fn Viewer.follow_up(self, db: State, store_id: Str, job_id: Str) -> FollowUp? {
  if @sees_store(store_id) { db.follow_ups.get((store_id, job_id)) } else { none }
}

// How many stores have ticked a job off.
pub fn Viewer.tick_count(self, db: State, job_id: Str) -> Int {
  if @may(:see_region) { db.ticks.count_by(it => it.job, job_id) } else { 0 }
}

// The stores that have a follow-up on a job.
pub fn Viewer.followed_stores(self, db: State, job_id: Str) -> List<Text> {
  keys = db.follow_ups.all_with_key(it => it.job, job_id).keys()
  keys.map(key => copy key.0).filter(id => @sees_store(id))
}

// `week` is one in which the store has the job.
pub fn Viewer.mark(self, db: State, store_id: Str, job_id: Str, week: Week) -> Mark? {
  follow_up.mark_in(@follow_up(db, store_id, job_id), week)
}

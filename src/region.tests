// The small region that most scenes begin with.
import calls { Edit, ExportCall, Seen }
import extra/data_table { Query }
import server/scenarios { TestClient }
import ../share/weeks { Week }
import ../share/workload { Effort, Hours, SpareHours }
import ./account { signed_in }
import ./calendar
import ./checklist
import ./departments
import ./excuses { Excuse }
import ./gate
import ./job { Placement, Terms }
import ./jobs
import ./loads
import ./outstanding
import ./people { invited }
import ./proposals { NewJob, Proposal }
import ./stores { StoreDetails, WeekHours }

// A scene starts on Monday, March 1, 2027.
pub const this_week: Week = 2_982
pub const march_8: Week = this_week + 1
pub const march_15: Week = this_week + 2
pub const march_22: Week = this_week + 3
pub const march_29: Week = this_week + 4
pub const april_5: Week = this_week + 5

pub data Region {
  rita: TestClient,  // the regional manager
  pat: TestClient,   // in Pricing
  sam: TestClient,   // in Safety
  cora: TestClient,  // manages Corner
  pricing: Text,
  safety: Text,
  corner: Text,  // 4 aisles and 120 spare minutes
  mall: Text,    // 20 aisles and 600 spare minutes
}

pub fn set_up_region() -> Region {
  rita = signed_in("admin")
  pricing = rita.send(Server.departments.add("Pricing"))
  safety = rita.send(Server.departments.add("Safety"))
  mall = rita.send(Server.stores.add(StoreDetails { name: "Mall", aisles: 20, spare_hours: 10 }))
  corner = rita.send(Server.stores.add(StoreDetails { name: "Corner", aisles: 4, spare_hours: 2 }))
  Region {
    pat: invited("pat", :department(pricing)).0,
    sam: invited("sam", :department(safety)).0,
    cora: invited("cora", :store(corner)).0,
    rita,
    pricing,
    safety,
    corner,
    mall,
  }
}

// A job for both stores, this week.
pub fn Region.terms(self, title: Str, fixed: Int, per_aisle: Int) -> Terms {
  Terms {
    title,
    instructions: "",
    week: this_week,
    effort: Effort { fixed, per_aisle },
    store_ids: [@corner, @mall],
  }
}

pub fn propose_job(member: TestClient, terms: Terms) -> Text {
  member.send(Server.proposals.propose(NewJob { terms }))
}

pub fn proposal(member: TestClient, id: Str) -> Proposal { member.send(Server.proposals.one(id)) }

pub fn Region.releasing(self, id: Str, store_ids: List<Text>) -> ExportCall<()> {
  Server.gate.release(Seen.of(proposal(@rita, id)), store_ids)
}

pub fn Region.deferring(self, id: Str, week: Week) -> ExportCall<()> {
  Server.gate.defer(Seen.of(proposal(@rita, id)), week, "Too busy")
}

pub fn Region.ticking(
  self,
  id: Str,
  is_done: Bool = true,
  week: Week = this_week,
) -> ExportCall<()> {
  Server.checklist.set_done(id, @corner, week, is_done)
}

pub fn catching_up(id: Str, placements: [(Text, Int)]) -> ExportCall<()> {
  Server.gate.catch_up(id, placements.map(((store_id, week)) => Placement { store_id, week }))
}

// Excuses one store from each of these jobs.
pub fn excusing(job_ids: [Text], store_id: Str) -> ExportCall<()> {
  chosen = job_ids.map(job_id => Excuse { job_id, store_ids: [store_id] })
  Server.excuses.excuse(chosen, "Prices changed again")
}

// Has Pricing propose a job for both stores, and releases it to both, or else just `to` these.
pub fn Region.release_new(
  self,
  title: Str,
  fixed: Int,
  per_aisle: Int,
  week: Week = this_week,
  to: List<Text>? = none,
) -> Text {
  terms = Terms { ..@terms(title, fixed, per_aisle), week }
  id = propose_job(@pat, terms)
  @rita.send(@releasing(id, to else terms.store_ids))
  id
}

// Labels is the usual job. It takes 1 h at Corner, and 3 h 40 min at Mall.
pub fn Region.release_labels(self, week: Week = this_week, to: List<Text>? = none) -> Text {
  @release_new("Labels", 20, 10, week: week, to: to)
}

// Has someone propose a job for Corner alone, and releases it.
pub fn Region.release_to_corner(
  self,
  author: TestClient,
  title: Str,
  minutes: Int,
  week: Week = this_week,
) {
  id = propose_job(author, Terms { ..@terms(title, minutes, 0), week, store_ids: [@corner] })
  @rita.send(@releasing(id, [@corner]))
}

// The minutes that are in use at Corner and at Mall.
pub fn Region.used(self, week: Week = this_week) -> List<Int> {
  @rita.send(Server.loads.tightest(week, 1)).map(load => load.used)
}

// Labels is released to both stores, and only Mall ticks it off.
pub fn Region.leave_labels_undone(self) -> Text {
  id = @release_labels()
  invited("max", :store(@mall)).0.send(Server.checklist.set_done(id, @mall, this_week, true))
  id
}

pub fn Region.corner_list(self, week: Week? = none) -> checklist.Checklist {
  @cora.send(Server.checklist.of_store(@corner, week))
}

// How many stores have done a job, out of how many, how many are outstanding, and their minutes.
pub fn Region.figures(self, id: Str) -> (Int, Int, Int, Int) {
  tally = @rita.send(Server.jobs.sheet(id)).tally
  (tally.done, tally.stores, tally.outstanding, tally.minutes)
}

// A week's own hours, in whole hours. With none, it has the store's usual ones.
pub fn week_hours(hours: Int?) -> WeekHours {
  whole = hours else return WeekHours { hours: none }
  WeekHours { hours: Hours.units(whole * 100) }
}

// Gives hours of its own to a week that has the store's usual ones.
pub fn Region.give_hours(self, store_id: Str, week: Week, hours: SpareHours) {
  change = Edit.of(WeekHours { hours: none }, WeekHours { hours })
  _ = @rita.send(Server.stores.adjust_week(store_id, week, change))
}

pub fn Region.change_corner(self, aisles: Int, spare_hours: SpareHours) {
  was = copy @rita.send(Server.stores.list())[0].details
  change = Edit.of(was, StoreDetails { ..was, aisles, spare_hours })
  _ = @rita.send(Server.stores.update(@corner, change))
}

// The rows on the first page of someone's Outstanding.
pub fn outstanding_rows(member: TestClient) -> List<Text> {
  member.send(Server.outstanding.list(Query {})).page.rows.map(row => {
    room: Text = if row.first_room is some(week) { calendar.name_of(week) } else { "no room" }
    "{row.title}, {row.store_name}, {row.cause.name}, {row.minutes}, {room}"
  })
}

// A job, as it's saved. Its row's owner is the department that proposed it.
import server/private_rows { Private }
import server/store
import ../share/weeks { Week }
import ../share/workload { Effort }

pub type Title = Text
  where not it.is_blank() and it.char_count() <= 80, "Name the job, in up to 80 characters."

pub type Instructions = Text
  where it.char_count() <= 2_000, "Keep the instructions to 2,000 characters."

pub type Reason = Text
  where not it.is_blank() and it.char_count() <= 300, "Give a reason, in up to 300 characters."

pub type StoreIds = List<Text> where not it.is_empty(), "Choose at least one store."

// What a department asks for.
pub data Terms {
  title: Title,
  instructions: Instructions,
  week: Week,
  effort: Effort,
  store_ids: StoreIds,
}

pub type Status = proposed | deferred | released | withdrawn

// The week in which a store is given a job.
pub data Placement { store_id: Text, week: Week }

pub type Placements = List<Placement> where not it.is_empty(), "Choose at least one store."

pub type Happening =
  | proposed
  | edited
  | withdrawn
  | deferred(to: Week, reason: Reason)
  | moved_back(to: Week, reason: Reason)
  | released(store_ids: StoreIds)
  | taken_back(store_id: Text, reason: Reason)
  | caught_up(placements: Placements)
  | excused(store_ids: StoreIds, reason: Reason)
  | excuse_undone(store_id: Text)

pub data Event { at: Moment, user_id: Text, what: Happening }

// While a job is deferred, `deferred_from` is the week that its department last asked for. It's
// none if the job was deferred before that was recorded.
pub data Job {
  terms: Terms,
  status: Status = :proposed,
  history: List<Event> = [],
  deferred_from: Week? = none,
}

pub fn Job.is_waiting(self) -> Bool { @status is :proposed | :deferred }

fn Job.asked_week(self) -> Week? {
  if @status is :proposed { @terms.week } else { @deferred_from }
}

// The earliest week that a waiting job may be moved to. If the week that was asked for isn't known,
// it's the earliest that the job has been deferred to since its last edit, which is later.
pub fn Job.earliest_week(self) -> Week {
  if @asked_week() is some(week) { return week }
  var earliest = @terms.week
  for event in reverse @history {
    if event.what is :edited { break }
    if event.what is :deferred(week, _) { earliest = min(earliest, week) }
  }

  earliest
}

pub fn Job.moved_to(self, week: Week) -> Job {
  status: Status = if @asked_week() == week { :proposed } else { :deferred }
  Job { ..self, terms: Terms { ..@terms, week }, status, deferred_from: @asked_week() }
}

pub data JobIndexes { waiting: store.Index<Week>, released: store.Index<Week> }

pub JobIndexes is store.Indexes<Text, Private<Job>> {
  fn add_keys(edit self, _id: Text, stored: Private<Job>) {
    job = stored.read_for_index(@waiting)
    if job.is_waiting() { @waiting.add(job.terms.week) }
    if job.status is :released { @released.add(job.terms.week) }
  }
}

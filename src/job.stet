// A job, as it's saved. Its row's owner is the department that proposed it.
import server/private_rows { Private }
import server/store
import ../share/weeks { Week }
import ../share/workload { Effort }

pub type Title = Text
  where not it.is_blank() and it.char_count() <= 80, "Name the job, in up to 80 characters."

pub type Instructions = Text
  where it.char_count() <= 2_000, "Keep the instructions to 2,000 characters."

pub type Reason = Text
  where not it.is_blank() and it.char_count() <= 300, "Give a reason, in up to 300 characters."

pub type StoreIds = List<Text> where not it.is_empty(), "Choose at least one store."

// What a department asks for.
pub data Terms {
  title: Title,
  instructions: Instructions,
  week: Week,
  effort: Effort,
  store_ids: StoreIds,
}

pub type Status = proposed | deferred | released | withdrawn

pub type Happening =
  | proposed
  | edited
  | withdrawn
  | deferred(to: Week, reason: Reason)
  | released(store_ids: StoreIds)
  | taken_back(store_id: Text, reason: Reason)

pub data Event { at: Moment, user_id: Text, what: Happening }

pub data Job { terms: Terms, status: Status = :proposed, history: List<Event> = [] }

pub fn Job.is_waiting(self) -> Bool { @status is :proposed | :deferred }

pub data JobIndexes { waiting: store.Index<Week>, released: store.Index<Week> }

pub JobIndexes is store.Indexes<Text, Private<Job>> {
  fn add_keys(edit self, _id: Text, stored: Private<Job>) {
    job = stored.read_for_index(@waiting)
    if job.is_waiting() { @waiting.add(job.terms.week) }
    if job.status is :released { @released.add(job.terms.week) }
  }
}

// What a department does: it proposes a job, and can edit or withdraw it until it's released.
import calls { Edit, Seen }
import server/backend { Tx, User }
import server/private_rows { Private }
import ../share/weeks { WeekCount }
import ./access { Viewer }
import ./calendar
import ./job { Event, Happening, Job, Status, Terms }
import ./state { State }

// A job as someone saw it when they made a decision. If any of it has changed since, the decision
// is refused.
pub data Proposal { id: Text, terms: Terms, status: Status }

pub fn Proposal.new(id: Str, saved: Job) -> Proposal {
  Proposal { id, terms: saved.terms, status: saved.status }
}

export query one(user: User, db: State, id: Text) -> Proposal {
  claim succeeds == access.may_read_job(db, user, id)

  Proposal(id, access.permit(db, user, :see_region).job(db, id).job)
}

// A job for `week_count` weeks running. It's one record so that a form's draft holds all of it.
pub data NewJob { terms: Terms, week_count: WeekCount = 1 }

// Returns the id of the first week's proposal.
export mutation propose(user: User, edit db: State, edit tx: Tx, new_job: NewJob) -> Text {
  NewJob { terms, week_count } = new_job
  viewer = access.permit(db, user, :propose)
  first_id = add_job(edit db, edit tx, viewer, terms)
  for later in 1..week_count {
    invariant db.adds_no_decision_to(old db)

    _ = add_job(edit db, edit tx, viewer, Terms { ..terms, week: terms.week + later })
  }

  first_id
}

fn add_job(edit db: State, edit tx: Tx, viewer: Viewer, terms: Terms) -> Text {
  check_terms(db, viewer, tx.now, terms)
  id = tx.new_id()
  proposed = Event { at: tx.now, user_id: tx.user_id, what: :proposed }
  db.jobs.insert(id, Private(viewer.department_id(), Job { terms, history: [proposed] }))
  id
}

// A deferred job that's edited is a fresh proposal, since the reason may no longer apply.
export mutation revise(
  user: User,
  edit db: State,
  edit tx: Tx,
  id: Text,
  change: Edit<Terms>,
) -> Terms {
  viewer = access.permit(db, user, :propose)
  found = viewer.job(db, id)
  check_is_waiting(found.job)
  terms = change.over(found.job.terms)
  check_terms(db, viewer, tx.now, terms)
  if with_stores_sorted(terms) == with_stores_sorted(found.job.terms) { return found.job.terms }
  save(edit db, tx, id, found.department_id, Job { ..found.job, terms, status: :proposed }, :edited)
  terms
}

// The stores come in the order that they were ticked in, which means nothing.
fn with_stores_sorted(terms: Terms) -> Terms {
  Terms { ..terms, store_ids: terms.store_ids.sorted() }
}

export mutation withdraw(user: User, edit db: State, edit tx: Tx, seen: Seen<Proposal>) {
  id = seen.value.id
  found = access.permit(db, user, :propose).job(db, id)
  check_is_waiting(found.job)
  seen.check_unchanged(Proposal(id, found.job))
  save(edit db, tx, id, found.department_id, Job { ..found.job, status: :withdrawn }, :withdrawn)
}

// Saves a job, with a line in its history for what has just happened to it.
pub fn save(
  edit db: State,
  tx: Tx,
  id: Str,
  department_id: Str,
  take changed: Job,
  what: Happening,
) {
  claim db.jobs.differs_only_at(old db.jobs, id) and db.jobs.row(id)?.owner == department_id
  claim state.inside(db.jobs.row(id)) is some(saved)
    and identical(saved.terms, old changed.terms)
    and saved.status == old changed.status
    and saved.deferred_from == old changed.deferred_from

  changed.history.push(Event { at: tx.now, user_id: tx.user_id, what })
  db.jobs.put(id, Private(department_id, changed))
}

pub fn check_is_waiting(saved: Job) {
  check_is_not_withdrawn(saved)
  if saved.status is :released {
    fail calls.invalid("This job has been released, so it can no longer be changed.")
  }
}

pub fn check_is_not_withdrawn(saved: Job) {
  if saved.status is :withdrawn {
    fail calls.invalid("This job has been withdrawn by its department.")
  }
}

fn check_terms(db: State, viewer: Viewer, now: Moment, terms: Terms) {
  calendar.check_is_open(db, now, terms.week)
  if terms.effort.fixed == 0 and terms.effort.per_aisle == 0 {
    fail calls.invalid("Every job takes some time. Enter fixed minutes, or minutes per aisle.")
  }

  if Set.of(terms.store_ids).size < terms.store_ids.size {
    fail calls.invalid("Choose each store only once.")
  }

  for store_id in terms.store_ids { _ = viewer.store(db, store_id) }
}

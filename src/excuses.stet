// The regional manager lets a store off a job that it has missed, or undoes that.
import calls
import server/backend { Tx, User }
import ../share/weeks { Week }
import ./access { Viewer }
import ./calendar
import ./follow_up { FollowUp }
import ./job { Happening, Reason, StoreIds }
import ./proposals
import ./standing
import ./state { State }

pub data Excuse { job_id: Text, store_ids: StoreIds }
pub type Excuses = List<Excuse> where not it.is_empty(), "Choose at least one row."

// Excuses all of these outstanding stores, or none.
export mutation excuse(user: User, edit db: State, edit tx: Tx, excuses: Excuses, reason: Reason) {
  claim if succeeds {
    excuses_just(old db, db, excuses, state.first_open_week(old db.time_zone, old tx.now))
  }

  claim identical(db.plans, old db.plans)

  viewer = access.permit(db, user, :decide)
  excuse_all(edit db, tx, viewer, excuses, reason, calendar.week_at(db.time_zone, tx.now))
}

fn excuse_all(
  edit db: State,
  tx: Tx,
  viewer: Viewer,
  excuses: [Excuse],
  reason: Reason,
  this_week: Week,
) {
  proved require viewer.seat is :regional_manager
  claim if succeeds {
    adds_only_history(old db, db) and excuses_just(old db, db, excuses, this_week)
  }

  for done, chosen in excuses {
    invariant adds_only_history(old db, db)
    invariant excuses_just(old db, db, excuses[..done], this_week)

    excuse_from_job(edit db, tx, viewer, chosen, reason, this_week)
  }
}

fn excuse_from_job(
  edit db: State,
  tx: Tx,
  viewer: Viewer,
  chosen: Excuse,
  reason: Reason,
  this_week: Week,
) {
  proved require viewer.seat is :regional_manager
  claim if succeeds { adds_only_history(old db, db) }
  claim if succeeds {
    every key: (Text, Text) {
      changes_if(is_among(chosen, key), old db, db, key, this_week)
    }
  }

  found = viewer.job(db, chosen.job_id)
  for done, store_id in chosen.store_ids {
    invariant every key: (Text, Text) {
      changes_if(
        key.1 == chosen.job_id and chosen.store_ids[..done].has(key.0),
        old db,
        db,
        key,
        this_week,
      )
    }

    store = viewer.store(db, store_id)
    is_outstanding = found.job.status is :released
      and found.job.terms.store_ids.has(store_id)
      and standing.is_outstanding(db, viewer, found, store_id, this_week)
    if not is_outstanding {
      fail calls.invalid(
        "Nothing was excused. {store.name} isn't outstanding on “{found.job.terms.title}”."
      )
    }

    followed = standing.follow_up_of(db, viewer, found, store_id)
    db.follow_ups.put((store_id, found.id), FollowUp { ..followed, is_excused: true })
  }

  what = Happening.excused(chosen.store_ids, reason)
  proposals.save(edit db, tx, found.id, found.department_id, found.job, what)
}

export mutation undo(user: User, edit db: State, edit tx: Tx, job_id: Text, store_id: Text) {
  claim if succeeds { sets_excuse(old db, db, store_id, job_id, false) }
  claim db.follow_ups.differs_only_at(old db.follow_ups, (store_id, job_id))
  claim identical(db.plans, old db.plans)

  viewer = access.permit(db, user, :decide)
  (found, store) = (viewer.job(db, job_id), viewer.store(db, store_id))
  followed = standing.follow_up_of(db, viewer, found, store_id)
  if found.job.status is not :released or not followed.is_excused {
    fail calls.invalid("{store.name} isn't excused from this job.")
  }

  db.follow_ups.put((store_id, job_id), FollowUp { ..followed, is_excused: false })
  proposals.save(edit db, tx, job_id, found.department_id, found.job, :excuse_undone(store_id))
}

// ## What the claims mean

// Each of these stores was outstanding on its job and is now excused, and no other has changed.
spec fn excuses_just(before: State, after: State, excuses: [Excuse], this_week: Week) -> Bool {
  every key: (Text, Text) {
    changes_if(any chosen in excuses { is_among(chosen, key) }, before, after, key, this_week)
  }
}

spec fn is_among(chosen: Excuse, key: (Text, Text)) -> Bool {
  key.1 == chosen.job_id and chosen.store_ids.has(key.0)
}

spec fn changes_if(
  is_chosen: Bool,
  before: State,
  after: State,
  key: (Text, Text),
  this_week: Week,
) -> Bool {
  if not is_chosen {
    return identical(after.follow_ups.row(key), before.follow_ups.row(key))
  }

  saved = state.inside(before.jobs.row(key.1)) else return false
  saved.status is :released
    and saved.terms.store_ids.has(key.0)
    and standing.still_needs(before, key.0, key.1, saved.terms.week, this_week)
    and sets_excuse(before, after, key.0, key.1, true)
}

// The store's week and its records stay as they were, which is why an undoing puts it back.
spec fn sets_excuse(
  before: State,
  after: State,
  store_id: Str,
  job_id: Str,
  is_excused: Bool,
) -> Bool {
  later = after.follow_ups.row((store_id, job_id)) else return false
  later.is_excused == is_excused
    and state.due_week(before, store_id, job_id) == later.week
    and identical(later.moves, before.follow_ups.row((store_id, job_id))?.moves else [])
}

// Any job that has changed is released, and has kept its department and its terms.
spec fn adds_only_history(before: State, after: State) -> Bool {
  every id: Text {
    (was, now) = (before.jobs.row(id), after.jobs.row(id))
    identical(now, was)
      or (state.inside(was) is some(earlier)
        and state.inside(now) is some(later)
        and now?.owner == was?.owner
        and earlier.status is :released
        and later.status is :released
        and identical(later.terms, earlier.terms))
  }
}

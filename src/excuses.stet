// The regional manager lets a store off a job that it has missed, or undoes that.
import calls
import server/backend { Tx, User }
import ../share/weeks { Week }
import ./access { Viewer }
import ./calendar
import ./follow_up { FollowUp }
import ./job { Happening, Reason, StoreIds }
import ./proposals
import ./standing
import ./state { State }

pub data Excuse { job_id: Text, store_ids: StoreIds }
pub type Excuses = List<Excuse> where not it.is_empty(), "Choose at least one row."

// Excuses all of these outstanding stores, or none.
export mutation excuse(user: User, edit db: State, edit tx: Tx, excuses: Excuses, reason: Reason) {
  viewer = access.permit(db, user, :decide)
  this_week = calendar.week_at(db.time_zone, tx.now)
  for chosen in excuses {
    excuse_from_job(edit db, tx, viewer, chosen, reason, this_week)
  }
}

fn excuse_from_job(
  edit db: State,
  tx: Tx,
  viewer: Viewer,
  chosen: Excuse,
  reason: Reason,
  this_week: Week,
) {
  found = viewer.job(db, chosen.job_id)
  for store_id in chosen.store_ids {
    store = viewer.store(db, store_id)
    is_outstanding = found.job.status is :released
      and found.job.terms.store_ids.has(store_id)
      and standing.is_outstanding(db, viewer, found, store_id, this_week)
    if not is_outstanding {
      fail calls.invalid(
        "Nothing was excused. {store.name} isn't outstanding on “{found.job.terms.title}”."
      )
    }

    followed = standing.follow_up_of(db, viewer, found, store_id)
    db.follow_ups.put((store_id, found.id), FollowUp { ..followed, is_excused: true })
  }

  what = Happening.excused(chosen.store_ids, reason)
  proposals.save(edit db, tx, found.id, found.department_id, found.job, what)
}

export mutation undo(user: User, edit db: State, edit tx: Tx, job_id: Text, store_id: Text) {
  viewer = access.permit(db, user, :decide)
  (found, store) = (viewer.job(db, job_id), viewer.store(db, store_id))
  followed = standing.follow_up_of(db, viewer, found, store_id)
  if found.job.status is not :released or not followed.is_excused {
    fail calls.invalid("{store.name} isn't excused from this job.")
  }

  db.follow_ups.put((store_id, job_id), FollowUp { ..followed, is_excused: false })
  proposals.save(edit db, tx, job_id, found.department_id, found.job, :excuse_undone(store_id))
}

// What has happened to a job, in words.
import ./access { Viewer }
import ./account
import ./calendar
import ./job { Happening, Job }
import ./state { State }

pub data HistoryLine { at: Moment, text: Text, reason: Text? }

// The latest comes first.
pub fn of_job(db: State, viewer: Viewer, saved: Job) -> List<HistoryLine> {
  saved.history.reversed().map(event => HistoryLine {
    at: event.at,
    text: "{account.name_of(db, event.user_id)} {describe(db, viewer, event.what)}",
    reason: reason_for(event.what),
  })
}

fn describe(db: State, viewer: Viewer, what: Happening) -> Text {
  match what {
    :proposed => "proposed it"
    :edited => "edited it"
    :withdrawn => "withdrew it"
    :deferred(week, _) => "deferred it to the week of {calendar.name_of(week)}"
    :moved_back(week, _) => "moved it back to the week of {calendar.name_of(week)}"
    :released(ids) if ids.size == 1 => "released it to {viewer.store(db, ids[0]).name}"
    :released(ids) => "released it to {ids.size} stores"
    :taken_back(id, _) => "took it back from {viewer.store(db, id).name}"
    :caught_up(placements) => {
      parts = placements.map(it => {
        "{viewer.store(db, it.store_id).name} for the week of {calendar.name_of(it.week)}"
      })

      "gave it to {parts.join(", ")}"
    }
    :excused(ids, _) => "excused {ids.map(id => viewer.store(db, id).name).join(", ")}"
    :excuse_undone(id) => "undid the excuse for {viewer.store(db, id).name}"
  }
}

fn reason_for(what: Happening) -> Text? {
  match what {
    :deferred(_, reason) | :moved_back(_, reason) | :taken_back(_, reason) | :excused(_, reason) =>
      reason
    :proposed | :edited | :withdrawn | :released(_) | :caught_up(_) | :excuse_undone(_) => none
  }
}

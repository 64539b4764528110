// What has become of a job at one store since its release, as it's saved. It's kept apart from the
// store's weeks, since one that's over never changes.
import server/store
import ../share/weeks { Week }

// An undone job was caught up, and left a record of itself in the week `from`.
pub data Move { from: Week, to: Week }

// `week` is the last that the store was given the job in, even if it has been taken back since.
pub data FollowUp { week: Week, moves: List<Move> = [], is_excused: Bool = false }

pub data FollowUpIndexes { job: store.Index<Text> }

pub FollowUpIndexes is store.Indexes<(Text, Text), FollowUp> {
  fn add_keys(edit self, key: (Text, Text), _saved: FollowUp) { @job.add(key.1) }
}

// Why a job that's in a store's week can't be ticked off or taken back there.
pub type Mark = moved(to: Week) | excused

// `week` is one that has the job.
pub fn mark_in(follow_up: FollowUp?, week: Week) -> Mark? {
  saved = try follow_up
  if saved.week == week {
    return if saved.is_excused { :excused } else { none }
  }

  move = saved.moves.first_where(it => it.from == week) else {
    panic("a week that a job has left keeps a record of it")
  }

  :moved(move.to)
}

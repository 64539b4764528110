// What the server saves. rules.stet has the rules that every change to it has to follow.
part rules
part validity

import tzdata
import server/members
import server/private_rows { Private }
import server/saved_state
import server/store
import ../share/weeks { Week }
import ../share/workload { Aisles, SpareHours }
import ./follow_up { FollowUp, FollowUpIndexes, Move }
import ./job { Job, JobIndexes, Terms }
import ./plan { Plan, Task }
import ./roles { Role }

// A form shows the message that follows each `where`.
pub type UserName = Text
  where not it.is_blank() and it.char_count() <= 100, "Enter a name of up to 100 characters."

pub type PlaceName = Text
  where not it.is_blank() and it.char_count() <= 40, "Enter a name of up to 40 characters."

// `spare_hours` is what the store has in a usual week.
pub data Store { name: PlaceName, aisles: Aisles, spare_hours: SpareHours }

pub data Department { name: PlaceName, color: Int }

// Where the regional manager has said that someone works.
pub type Post = department(id: Text) | store(id: Text)

// What has become of an invitation's mail. `id` tells an invitation from that person's next one.
pub type Delivery = queued(id: Text) | sent | given_up

// Says that a store has done a job.
pub data Tick { user_id: Text, at: Moment }

pub data TickIndexes { job: store.Index<Text> }

pub TickIndexes is store.Indexes<(Text, Text), Tick> {
  fn add_keys(edit self, key: (Text, Text), _tick: Tick) { @job.add(key.1) }
}

pub type State {
  // By user id. Show these to others, and not email addresses.
  pub names: store.Table<Text, UserName> = store.Table(),
  pub posts: store.Table<Text, Post> = store.Table(),  // by user id

  // Who last sent each invitation that hasn't been accepted, by the invitee's id. One that's older
  // than this table has no row.
  pub senders: store.Table<Text, Text> = store.Table(),
  pub departments: store.Table<Text, Department> = store.Table(),
  pub stores: store.Table<Text, Store> = store.Table(),
  pub jobs: store.Table<Text, Private<Job>, store.InMemory, JobIndexes> = store.Table(),
  pub plans: store.Table<(Text, Week), Private<Plan>> = store.Table(),  // by store and week
  // by store and job
  pub ticks: store.Table<(Text, Text), Tick, store.InMemory, TickIndexes> = store.Table(),
  pub time_zone: Text = "UTC",

  // By store and job. With no row, a store can only have a job in the job's own week.
  pub follow_ups: store.Table<(Text, Text), FollowUp, store.InMemory, FollowUpIndexes> =
    store.Table(),

  // By invitee's id, for each invitation that hasn't been accepted.
  pub deliveries: store.Table<Text, Delivery> = store.Table(),
}

pub State is store.Tables

pub const database = saved_state.Database<State>.new()

// Users sign in with an email address that they've shown is theirs. Their session is in a cookie.
pub const store_options: saved_state.Options = saved_state.Options {
  members: members.Options {
    token_transport: :cookie,
    names: :confirmed_emails,
    // This lets one regional manager remove another who has left.
    top_role: Role.regional_manager.rank(),
  },
}

// What has become of each invitation's mail.
//
// The queue of mail can't say that for long. It forgets a mail that it has given up after 30 days,
// and drops one with no sign if its invitation has expired, or its invitee is disabled. So an
// invitation only counts as sent once the relay has accepted its mail.
import system
import tasks
import server/jobs { Queue }
import server/members { ResetMails }
import server/password_reset
import server/rules
import server/store
import ./state { State, database }

// The ids of the invitees whose latest invitation wasn't sent, and is no longer being tried.
pub fn given_up_ids() -> Set<Text> {
  refused = Set.of(given_up_in_queue())
  db = database.state()
  Set.of(db.deliveries.all().keys().filter(id => match db.deliveries.get(id) {
    some(:given_up) => true
    some(:queued(_)) => refused.has(id)
    else => false
  }))
}

fn given_up_in_queue() -> List<Text> {
  store.read_state(database.jobs(), queues => {
    failed = queues.stuck(ResetMails {}, most: system.no_limit)
    failed.filter(job => job.is_given_up).map(job => job.value)
  })
}

// Call this once the relay has accepted a mail with this code.
pub fn note_accepted(invitee_id: Str, code: Str) {
  // A newer invitation ends the code, and one that comes after this test changes the row.
  seen = database.state().deliveries.get(invitee_id)
  if seen is not some(:queued(_)) or not password_reset.is_valid_code(code, database) { return }
  database.change(rules.no_caller(), (db, _) => {
    if db.deliveries.get(invitee_id) == seen { db.deliveries.put(invitee_id, :sent) }
  })
}

// Saves which mail has left the queue unsent, until the server stops.
pub fn watch_queue() {
  loop {
    if not queued_ids(database.state()).is_empty() {
      database.change(rules.no_caller(), (db, tx) => {
        for id in queued_ids(db) {
          if ResetMails {}.count_for(tx, id) == 0 { db.deliveries.put(id, :given_up) }
        }
      })
    }

    if tasks.sleep(1s) is :canceled { return }
  }
}

fn queued_ids(db: State) -> List<Text> {
  db.deliveries.all().keys().filter(id => db.deliveries.get(id) is some(:queued(_)))
}

// An invitation that an older version saved has no row, so it goes by what's still in the queue.
pub fn add_missing_rows() {
  given_up = given_up_in_queue()
  database.change(rules.no_caller(), (db, tx) => {
    for member in tx.members.list().items {
      if not member.invited or db.deliveries.has(member.id) { continue }
      is_unsent = given_up.has(member.id) or ResetMails {}.count_for(tx, member.id) > 0
      db.deliveries.put(member.id, if is_unsent { :queued(tx.new_id()) } else { :sent })
    }
  })
}

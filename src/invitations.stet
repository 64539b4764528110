// An invitation, from when it's sent until it's accepted or ended.
//
// Stet's accounts hold the invitee and their link. Beside that, each invitation has a row in
// `senders` and one in `deliveries`, which `record` adds and `forget` removes. deliveries.stet
// follows its mail in between. One that an older version saved may have no sender.
import server/backend { Staff, Tx }
import server/members { Member }
import server/password_reset
import ./access { Seat }
import ./roles
import ./seats
import ./state { State, UserName, database }

pub data Invitation { name: UserName, email: Text, seat: Seat }

// Adds a member, and mails them a link. Until they've used it, inviting them again sends a new one.
pub Invitation is backend.Change {
  fn save(self, staff: Staff, edit db: State, edit tx: Tx) {
    member = password_reset.invite(edit tx, @email, members.as_staff(staff), database)
    seats.give(staff, edit db, edit tx, member.id, @seat)
    db.names.put(member.id, @name)
    record(edit db, edit tx, member.id)
  }
}

// Notes that the caller has just sent an invitation, in place of any earlier one to that person.
fn record(edit db: State, edit tx: Tx, invitee_id: Str) {
  db.senders.put(invitee_id, tx.user_id)
  db.deliveries.put(invitee_id, :queued(tx.new_id()))
}

// For an invitation that has been accepted or ended. It does nothing if there wasn't one.
pub fn forget(edit db: State, invitee_id: Str) {
  db.senders.remove(invitee_id)
  db.deliveries.remove(invitee_id)
}

// Removes someone who hasn't accepted, which ends their link and frees their address.
pub fn end(staff: Staff, edit db: State, edit tx: Tx, invitee_id: Str) {
  members.withdraw_invitation(edit tx, invitee_id, members.as_staff(staff), database)
  db.names.remove(invitee_id)
  db.posts.remove(invitee_id)
  forget(edit db, invitee_id)
}

// Ends the invitations that someone who is leaving their place sent, or may have sent, and returns
// their addresses.
pub fn end_all_from(staff: Staff, edit db: State, edit tx: Tx, leaver: Member) -> List<Text> {
  if leaver.invited or roles.with_rank(leaver.role) is not :regional_manager { return [] }
  ended = tx.members.list().items.filter(member => {
    sender = db.senders.get(member.id)
    member.invited and (sender is none or sender == leaver.id)
  })

  for member in ended { end(staff, edit db, edit tx, member.id) }
  ended.map(member => member.name)
}

// Someone is `not_sent` if they've been invited, but their invitation's mail has been given up.
pub type Membership = joined | invited | not_sent

// `given_up_ids` comes from deliveries.stet.
pub fn membership_of(member: Member, given_up_ids: Set<Text>) -> Membership {
  if not member.invited { return :joined }
  if given_up_ids.has(member.id) { :not_sent } else { :invited }
}

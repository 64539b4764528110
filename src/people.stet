// What a regional manager does to other people's accounts. They can demote or disable each other,
// but nobody can change their own account, so one is always left.
//
// Nothing here sets a password or an address, since whoever can do that can sign in as anyone, and
// read what's private to them. People choose their own passwords, by a link that's mailed to them.
import calls { Seen }
import server/backend { After, Staff, Tx }
import server/members
import server/password_reset
import ./access { Seat }
import ./account { Place, UserName, place_of }
import ./account_mail
import ./deliveries
import ./roles { Role }
import ./state { database, State }

// If the role went to whoever joined first, a stranger could take over a new server. If no regional
// manager can sign in, a new ADMIN_EMAIL adds another, who can then disable the old ones.
pub fn add_first_admin() {
  members.add_admin_from_env_with(
    "ADMIN_EMAIL",
    "ADMIN_PASSWORD",
    database,
    Role.regional_manager.rank(),
    (draft, admin) => { draft.state.names.insert(admin.id, "Regional manager") },
  )
}

pub data Person {
  key id: Text,
  name: Text,
  email: Text,
  place: Place,
  is_invited: Bool,
  is_not_sent: Bool,  // Their invitation's mail has been given up.
  is_disabled: Bool,
  may_change: Bool,
}

export query list(staff: Staff) -> List<Person> {
  db = database.state()
  viewer = access.regional_manager(staff)
  given_up = deliveries.given_up_ids()
  database.members().list().items.map(member => Person {
    id: member.id,
    name: account.name_of(db, member.id),
    email: member.name,
    place: place_of(db, viewer, access.seat_of(db, member.id, member.role)),
    is_invited: member.invited,
    is_not_sent: given_up.has(member.id),
    is_disabled: member.disabled,
    may_change: member.id != staff.id,
  })
}

// Everywhere that someone can be put.
export query places(staff: Staff, db: State) -> List<Place> {
  viewer = access.regional_manager(staff)
  var seats: List<Seat> = [:waiting]
  for id in viewer.department_ids(db) { seats.push(:department(id)) }
  for (id, _) in viewer.stores(db) { seats.push(:store(id)) }
  seats.push(:regional_manager)
  seats.map(seat => place_of(db, viewer, seat))
}

// Adds a member, and mails them a link. Until they've used it, inviting them again sends a new one.
// Checking the mail settings needs a port, which a transaction can't use. So this returns `After`,
// and Invitation's `save` is the transaction.
export mutation invite(_: Staff, name: UserName, email: Text, seat: Seat) -> After<Invitation, ()> {
  account_mail.check_can_send()
  After(Invitation { name, email, seat })
}

data Invitation { name: UserName, email: Text, seat: Seat }

Invitation is backend.Change {
  fn save(self, staff: Staff, edit db: State, edit tx: Tx) {
    member = password_reset.invite(edit tx, @email, members.as_staff(staff), database)
    give_seat(staff, edit db, edit tx, member.id, @seat)
    db.names.put(member.id, @name)
    db.senders.put(member.id, tx.user_id)
    db.deliveries.put(member.id, :queued(tx.new_id()))
  }
}

export mutation withdraw(staff: Staff, edit db: State, edit tx: Tx, id: Text) {
  end_invitation(staff, edit db, edit tx, id)
}

// Removes someone who hasn't accepted, which ends their link and frees their address.
fn end_invitation(staff: Staff, edit db: State, edit tx: Tx, id: Str) {
  members.withdraw_invitation(edit tx, id, members.as_staff(staff), database)
  db.names.remove(id)
  db.posts.remove(id)
  db.senders.remove(id)
  db.deliveries.remove(id)
}

// Ends the invitations that someone who is leaving their place sent, or may have sent, and returns
// their addresses.
fn end_invitations_from(
  staff: Staff,
  edit db: State,
  edit tx: Tx,
  leaver: members.Member,
) -> List<Text> {
  if leaver.invited or roles.with_rank(leaver.role) is not :regional_manager { return [] }
  ended = tx.members.list().items.filter(member => {
    sender = db.senders.get(member.id)
    member.invited and (sender is none or sender == leaver.id)
  })

  for member in ended { end_invitation(staff, edit db, edit tx, member.id) }
  ended.map(member => member.name)
}

// Returns the addresses whose invitations this has ended.
export mutation move(
  staff: Staff,
  edit db: State,
  edit tx: Tx,
  id: Text,
  seen: Seen<Seat>,
  seat: Seat,
) -> List<Text> {
  if id == staff.id {
    fail calls.forbidden("Ask another regional manager to move you.")
  }

  member = tx.members.get(id) else fail calls.not_found("We can't find that person.")
  seen.check_unchanged(access.seat_of(db, id, member.role))
  give_seat(staff, edit db, edit tx, id, seat)
  if seat is :regional_manager { [] } else { end_invitations_from(staff, edit db, edit tx, member) }
}

fn give_seat(staff: Staff, edit db: State, edit tx: Tx, user_id: Str, seat: Seat) {
  _ = place_of(db, access.regional_manager(staff), seat)
  role: Role = if seat is :regional_manager { :regional_manager } else { :member }
  members.set_role(edit tx, user_id, role.rank(), members.as_staff(staff), database)
  match seat {
    :department(id) => db.posts.put(user_id, :department(id))
    :store(id) => db.posts.put(user_id, :store(id))
    :waiting | :regional_manager => db.posts.remove(user_id)
  }
}

// For someone who has left. They're signed out and can't sign in, and their rows stay. Returns
// the addresses whose invitations this has ended.
export mutation set_disabled(
  staff: Staff,
  edit db: State,
  edit tx: Tx,
  id: Text,
  is_disabled: Bool,
) -> List<Text> {
  if not is_disabled {
    members.enable(edit tx, id, members.as_staff(staff), database)
    return []
  }

  members.disable(edit tx, id, members.as_staff(staff), database)
  leaver = tx.members.get(id) else panic("only an account that's there can be disabled")
  end_invitations_from(staff, edit db, edit tx, leaver)
}

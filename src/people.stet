// What a regional manager does to other people's accounts. They can demote or disable each other,
// but nobody can change their own account, so one is always left.
//
// Nothing here sets a password or an address, since whoever can do that can sign in as anyone, and
// read what's private to them. People choose their own passwords, by a link that's mailed to them.
import calls { Seen }
import server/backend { After, Staff, Tx }
import server/members
import ./access { Seat }
import ./account { Place, UserName, place_of }
import ./account_mail
import ./deliveries
import ./invitations { Invitation, Membership }
import ./roles { Role }
import ./seats
import ./state { database, State }

// If the role went to whoever joined first, a stranger could take over a new server. If no regional
// manager can sign in, a new ADMIN_EMAIL adds another, who can then disable the old ones.
pub fn add_first_admin() {
  members.add_admin_from_env_with(
    "ADMIN_EMAIL",
    "ADMIN_PASSWORD",
    database,
    Role.regional_manager.rank(),
    (draft, admin) => { draft.state.names.insert(admin.id, "Regional manager") },
  )
}

pub data Person {
  key id: Text,
  name: Text,
  email: Text,
  place: Place,
  membership: Membership,
  is_disabled: Bool,
  may_change: Bool,
}

export query list(staff: Staff) -> List<Person> {
  db = database.state()
  viewer = access.regional_manager(staff)
  given_up = deliveries.given_up_ids()
  database.members().list().items.map(member => Person {
    id: member.id,
    name: account.name_of(db, member.id),
    email: member.name,
    place: place_of(db, viewer, access.seat_of(db, member.id, member.role)),
    membership: invitations.membership_of(member, given_up),
    is_disabled: member.disabled,
    may_change: member.id != staff.id,
  })
}

// Everywhere that someone can be put.
export query places(staff: Staff, db: State) -> List<Place> {
  viewer = access.regional_manager(staff)
  var choices: List<Seat> = [:waiting]
  for id in viewer.department_ids(db) { choices.push(:department(id)) }
  for (id, _) in viewer.stores(db) { choices.push(:store(id)) }
  choices.push(:regional_manager)
  choices.map(seat => place_of(db, viewer, seat))
}

// Checking the mail settings needs a port, which a transaction can't use. So this returns `After`,
// and Invitation's `save` is the transaction.
export mutation invite(_: Staff, name: UserName, email: Text, seat: Seat) -> After<Invitation, ()> {
  account_mail.check_can_send()
  After(Invitation { name, email, seat })
}

export mutation withdraw(staff: Staff, edit db: State, edit tx: Tx, id: Text) {
  invitations.end(staff, edit db, edit tx, id)
}

// Returns the addresses whose invitations this has ended.
export mutation move(
  staff: Staff,
  edit db: State,
  edit tx: Tx,
  id: Text,
  seen: Seen<Seat>,
  seat: Seat,
) -> List<Text> {
  if id == staff.id {
    fail calls.forbidden("Ask another regional manager to move you.")
  }

  member = tx.members.get(id) else fail calls.not_found("We can't find that person.")
  seen.check_unchanged(access.seat_of(db, id, member.role))
  seats.give(staff, edit db, edit tx, id, seat)
  if seat is :regional_manager { return [] }
  invitations.end_all_from(staff, edit db, edit tx, member)
}

// For someone who has left. They're signed out and can't sign in, and their rows stay. Returns
// the addresses whose invitations this has ended.
export mutation set_disabled(
  staff: Staff,
  edit db: State,
  edit tx: Tx,
  id: Text,
  is_disabled: Bool,
) -> List<Text> {
  if not is_disabled {
    members.enable(edit tx, id, members.as_staff(staff), database)
    return []
  }

  members.disable(edit tx, id, members.as_staff(staff), database)
  leaver = tx.members.get(id) else panic("only an account that's there can be disabled")
  invitations.end_all_from(staff, edit db, edit tx, leaver)
}

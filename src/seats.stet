// Saves where someone works, whether they're being invited or moved.
import server/backend { Staff, Tx }
import server/members
import ./access { Seat }
import ./account { place_of }
import ./roles { Role }
import ./state { State, database }

// Fails if there's no such department or store.
pub fn give(staff: Staff, edit db: State, edit tx: Tx, user_id: Str, seat: Seat) {
  _ = place_of(db, access.regional_manager(staff), seat)
  role: Role = if seat is :regional_manager { :regional_manager } else { :member }
  members.set_role(edit tx, user_id, role.rank(), members.as_staff(staff), database)
  match seat {
    :department(id) => db.posts.put(user_id, :department(id))
    :store(id) => db.posts.put(user_id, :store(id))
    :waiting | :regional_manager => db.posts.remove(user_id)
  }
}

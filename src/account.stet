// Joining, signing in, and a user's own account.
import calls { Edit }
import server/backend { Now, Password, Session, User }
import ../share/joining { anyone_may_join }
import ../share/weeks { Week }
import ./access { Seat, Viewer }
import ./account_mail
import ./calendar
import ./state { database, State }

pub type UserName = state.UserName

pub fn name_of(db: State, user_id: Str) -> Text { db.names.get(user_id) else "" }

// A seat, with the name that people know it by.
pub data Place { seat: Seat, name: Text }

// Fails if there's no such department or store.
pub fn place_of(db: State, viewer: Viewer, seat: Seat) -> Place {
  name: Text = match seat {
    :waiting => "Nowhere yet"
    :regional_manager => "Regional manager"
    :department(id) => viewer.department(db, id).name
    :store(id) => viewer.store(db, id).name
  }

  Place { seat, name }
}

fn own_name(db: State, user: User) -> UserName {
  db.names.get(user.id) else panic("every way of adding an account saves a name")
}

pub data Me { id: Text, name: UserName, place: Place, this_week: Week }

export query me(user: User, now: Now, db: State) -> Me {
  viewer = access.viewer(db, user)
  Me {
    id: user.id,
    name: own_name(db, user),
    place: place_of(db, viewer, viewer.seat),
    this_week: calendar.week_at(db.time_zone, now),
  }
}

export mutation rename(user: User, edit db: State, change: Edit<UserName>) -> UserName {
  name = change.over(own_name(db, user))
  db.names.put(user.id, name)
  name
}

// The page calls this twice: the first call mails a code, and the second brings it. Without that, a
// stranger could take someone's address, and be given their records by staff who go by it. The
// function that's passed last runs in the transaction that adds the user. It can refuse them or
// save rows.
export mutation join(
  edit session: Session,
  name: UserName,
  email: Text,
  password: Password,
  code: Text?,
) by anyone {
  safe to repeat

  if not anyone_may_join { fail calls.forbidden("You need an invitation to join.") }
  account_mail.check_can_send()
  backend.sign_up_with_code(edit session, email, password, code, database, (draft, user) => {
    draft.state.names.insert(user.id, name)
  })
}

export mutation sign_in(edit session: Session, email: Text, password: Password) by anyone {
  safe to repeat

  backend.sign_in(edit session, email, password, database)
}

export mutation change_password(
  edit session: Session,
  user: User,
  old_password: Password,
  new_password: Password,
) {
  backend.change_password(edit session, user, old_password, new_password, database, (_, _) => {})
}

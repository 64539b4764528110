// Who may see and do what. Queries and mutations get their rows from these functions, and don't
// test the caller themselves.
import calls
import server/backend { User }
import ./roles
import ./state { State, Store }

// A caller who is known to be a regional manager. Only this module can make one.
pub check Manager {}

pub fn manager(user: User) -> Manager {
  if roles.with_rank(user.role) is not :regional_manager {
    fail calls.forbidden("Only the regional manager can do that.")
  }

  Manager {}
}

pub fn store(db: State, _manager: Manager, id: Str) -> Store {
  db.stores.get(id) else fail calls.not_found("We can't find that store.")
}

pub fn stores(db: State, _manager: Manager) -> List<(Text, Store)> { db.stores.all().to_list() }

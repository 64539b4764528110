// Head office's departments.
import calls { Edit }
import unicode
import server/backend { Tx, User }
import ../share/department_tag { DepartmentTag }
import ./access { Viewer }
import ./state { Department, PlaceName, State }

// The page has this many colors for departments.
const color_count = 8

pub fn tag(db: State, viewer: Viewer, id: Str) -> DepartmentTag {
  Department { name, color } = viewer.department(db, id)
  DepartmentTag { id, name, color }
}

export query list(user: User, db: State) -> List<DepartmentTag> {
  viewer = access.permit(db, user, :set_up)
  viewer.department_ids(db).map(id => tag(db, viewer, id))
}

export mutation add(user: User, edit db: State, edit tx: Tx, name: PlaceName) -> Text {
  _ = access.permit(db, user, :set_up)
  id = tx.new_id()
  check_name_is_free(db, id, name)
  db.departments.insert(id, Department { name, color: db.departments.size() % color_count + 1 })
  id
}

export mutation rename(user: User, edit db: State, id: Text, change: Edit<PlaceName>) -> PlaceName {
  saved = access.permit(db, user, :set_up).department(db, id)
  name = change.over(saved.name)
  check_name_is_free(db, id, name)
  db.departments.put(id, Department { ..saved, name })
  name
}

fn check_name_is_free(db: State, id: Str, name: Str) {
  for row in db.departments.all() {
    if row.key() != id and unicode.name_key(row.value().name) == unicode.name_key(name) {
      fail calls.invalid("There's already a department with that name.")
    }
  }
}

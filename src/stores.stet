// The stores, with their aisles and their spare hours.
import calls { Edit }
import unicode
import server/backend { Tx, User }
import ../share/workload { Aisles, SpareHours }
import ./access
import ./state { PlaceName, State, Store }

pub data StoreDetails { name: PlaceName, aisles: Aisles, spare_hours: SpareHours }
pub data ListedStore { key id: Text, details: StoreDetails }

fn details_of(store: Store) -> StoreDetails {
  StoreDetails { name: store.name, aisles: store.aisles, spare_hours: store.spare_hours }
}

fn StoreDetails.to_store(self) -> Store {
  Store { name: @name, aisles: @aisles, spare_hours: @spare_hours }
}

export query list(user: User, db: State) -> List<ListedStore> {
  viewer = access.permit(db, user, :see_region)
  viewer.stores(db).map(((id, store)) => ListedStore { id, details: details_of(store) })
}

export mutation add(user: User, edit db: State, edit tx: Tx, details: StoreDetails) -> Text {
  _ = access.permit(db, user, :set_up)
  id = tx.new_id()
  check_name_is_free(db, id, details.name)
  db.stores.insert(id, details.to_store())
  id
}

export mutation update(
  user: User,
  edit db: State,
  id: Text,
  change: Edit<StoreDetails>,
) -> StoreDetails {
  viewer = access.permit(db, user, :set_up)
  details = change.over(details_of(viewer.store(db, id)))
  check_name_is_free(db, id, details.name)
  db.stores.put(id, details.to_store())
  details
}

fn check_name_is_free(db: State, id: Str, name: Str) {
  for row in db.stores.all() {
    if row.key() != id and unicode.name_key(row.value().name) == unicode.name_key(name) {
      fail calls.invalid("There's already a store with that name.", field: "name")
    }
  }
}

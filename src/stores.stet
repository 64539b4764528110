// The stores, with their aisles and their spare hours.
import calls { Edit }
import unicode
import extra/text_order
import server/backend { Tx, User }
import ../share/workload { Aisles, SpareHours }
import ./access
import ./state { PlaceName, State, Store }

pub data StoreDetails { name: PlaceName, aisles: Aisles, spare_hours: SpareHours }
pub data ListedStore { key id: Text, details: StoreDetails }

fn details_of(store: Store) -> StoreDetails {
  StoreDetails { name: store.name, aisles: store.aisles, spare_hours: store.spare_hours }
}

fn StoreDetails.to_store(self) -> Store {
  Store { name: @name, aisles: @aisles, spare_hours: @spare_hours }
}

export query list(user: User, db: State) -> List<ListedStore> {
  var stores = access.stores(db, access.manager(user))
    .map(((id, store)) => ListedStore { id, details: details_of(store) })
  text_order.sort_by(edit stores, it => it.details.name)
  stores
}

export mutation add(user: User, edit db: State, edit tx: Tx, details: StoreDetails) -> Text {
  _ = access.manager(user)
  id = tx.new_id()
  check_name_is_free(db, id, details.name)
  db.stores.insert(id, details.to_store())
  id
}

export mutation update(
  user: User,
  edit db: State,
  id: Text,
  change: Edit<StoreDetails>,
) -> StoreDetails {
  details = change.over(details_of(access.store(db, access.manager(user), id)))
  check_name_is_free(db, id, details.name)
  db.stores.put(id, details.to_store())
  details
}

fn check_name_is_free(db: State, id: Str, name: Str) {
  for row in db.stores.all() {
    if row.key() != id and unicode.name_key(row.value().name) == unicode.name_key(name) {
      fail calls.invalid("There's already a store with that name.", field: "name")
    }
  }
}

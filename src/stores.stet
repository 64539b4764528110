// The stores, with their aisles and their spare hours.
import calls { Edit }
import unicode
import server/backend { Tx, User }
import ../share/weeks { Week }
import ../share/workload { Aisles, SpareHours, time_text }
import ./access
import ./calendar
import ./plan { Plan, save_if_it_fits }
import ./state { PlaceName, State, Store }

pub data StoreDetails { name: PlaceName, aisles: Aisles, spare_hours: SpareHours }
pub data ListedStore { key id: Text, details: StoreDetails }

fn details_of(store: Store) -> StoreDetails {
  StoreDetails { name: store.name, aisles: store.aisles, spare_hours: store.spare_hours }
}

fn StoreDetails.to_store(self) -> Store {
  Store { name: @name, aisles: @aisles, spare_hours: @spare_hours }
}

export query list(user: User, db: State) -> List<ListedStore> {
  viewer = access.permit(db, user, :see_region)
  viewer.stores(db).map(((id, store)) => ListedStore { id, details: details_of(store) })
}

export mutation add(user: User, edit db: State, edit tx: Tx, details: StoreDetails) -> Text {
  _ = access.permit(db, user, :set_up)
  id = tx.new_id()
  check_name_is_free(db, id, details.name)
  db.stores.insert(id, details.to_store())
  id
}

// The change applies from this week on. It's refused if it would overload any of those weeks.
export mutation update(
  user: User,
  edit db: State,
  edit tx: Tx,
  id: Text,
  change: Edit<StoreDetails>,
) -> StoreDetails {
  viewer = access.permit(db, user, :set_up)
  details = change.over(details_of(viewer.store(db, id)))
  check_name_is_free(db, id, details.name)
  store = details.to_store()
  db.stores.put(id, store)

  this_week = calendar.week_at(db.time_zone, tx.now)
  keys = db.plans.all().under(id).keys()
  for done, (_, week) in keys {
    invariant db.adds_no_overload_to(old db)
    invariant db.has_matched_stores_since(old db)
    invariant db.adds_only_released_work_to(old db)
    invariant every key: (Text, Week) {
      identical(state.tasks_in(db.plans.row(key)), state.tasks_in(old db.plans.row(key)))
    }

    invariant every key: (Text, Week) {
      (db.plans.row(key) is none) == (old db.plans.row(key) is none)
    }

    invariant every i in 0..done {
      keys[i].1 < this_week or state.matches_store(db, id, db.plans.row(keys[i]))
    }

    if week >= this_week {
      save_plan(edit db, id, week, viewer.plan(db, id, week).following(store))
    }
  }

  prove db.matches_store_from(id, this_week)
  details
}

// `hours` is none in a week that has the store's usual hours.
pub data WeekHours { hours: SpareHours? }

pub fn WeekHours.new(plan: Plan) -> WeekHours {
  WeekHours { hours: if plan.is_adjusted { plan.spare_hours } else { none } }
}

export mutation adjust_week(
  user: User,
  edit db: State,
  edit tx: Tx,
  id: Text,
  week: Week,
  change: Edit<WeekHours>,
) -> WeekHours {
  viewer = access.permit(db, user, :set_up)
  var plan = viewer.plan(db, id, week)
  calendar.check_is_open(db, tx.now, week)
  adjusted = change.over(WeekHours(plan))
  plan.is_adjusted = adjusted.hours is not none
  if adjusted.hours is some(hours) { plan.spare_hours = hours }
  save_plan(edit db, id, week, plan.following(viewer.store(db, id)))
  adjusted
}

fn save_plan(edit db: State, id: Str, week: Week, plan: Plan) {
  if not save_if_it_fits(edit db, id, week, plan) {
    overload = "by {time_text(-plan.left())} in the week of {calendar.name_of(week)}"
    fail calls.invalid("That would overload the store {overload}. Take a job back from it first.")
  }
}

fn check_name_is_free(db: State, id: Str, name: Str) {
  for row in db.stores.all() {
    if row.key() != id and unicode.name_key(row.value().name) == unicode.name_key(name) {
      fail calls.invalid("There's already a store with that name.", field: "name")
    }
  }
}

// The stores, with their aisles and their spare hours.
import calls { Edit }
import unicode
import server/backend { Tx, User }
import ../share/weeks { Week }
import ../share/workload { Aisles, SpareHours, minutes_in, time_text }
import ./access { Viewer }
import ./calendar
import ./plan { Plan, Task, save_if_it_fits }
import ./state { PlaceName, State, Store }

pub data StoreDetails { name: PlaceName, aisles: Aisles, spare_hours: SpareHours }
pub data ListedStore { key id: Text, details: StoreDetails }

fn details_of(store: Store) -> StoreDetails {
  StoreDetails { name: store.name, aisles: store.aisles, spare_hours: store.spare_hours }
}

fn StoreDetails.to_store(self) -> Store {
  Store { name: @name, aisles: @aisles, spare_hours: @spare_hours }
}

export query list(user: User, db: State) -> List<ListedStore> {
  viewer = access.permit(db, user, :see_region)
  viewer.stores(db).map(((id, store)) => ListedStore { id, details: details_of(store) })
}

export mutation add(user: User, edit db: State, edit tx: Tx, details: StoreDetails) -> Text {
  _ = access.permit(db, user, :set_up)
  id = tx.new_id()
  check_name_is_free(db, id, details.name)
  db.stores.insert(id, details.to_store())
  id
}

// The change applies from this week on. It's refused if it would overload any of those weeks.
export mutation update(
  user: User,
  edit db: State,
  edit tx: Tx,
  id: Text,
  change: Edit<StoreDetails>,
) -> StoreDetails {
  claim db.has_the_same_jobs_as(old db) and db.has_the_same_own_hours_as(old db)
  claim if succeeds {
    db.stores.row(id) is some(saved)
      and saved.aisles == result.aisles
      and saved.spare_hours == result.spare_hours
  }

  viewer = access.permit(db, user, :set_up)
  was = viewer.store(db, id)
  details = change.over(details_of(was))
  check_name_is_free(db, id, details.name)
  store = details.to_store()
  db.stores.put(id, store)
  carry_into_weeks(edit db, viewer, id, was, store, calendar.week_at(db.time_zone, tx.now))
  details
}

// Gives a store's new aisles and hours to each of its saved weeks, from `first` on.
fn carry_into_weeks(
  edit db: State,
  viewer: Viewer,
  id: Str,
  was: Store,
  store: Store,
  first: Week,
) {
  proved require identical(db.stores.row(id), some(store))
  claim if succeeds { db.matches_store_from(id, first) }
  claim db.has_the_same_jobs_as(old db) and edits_only_weeks_from(old db, db, id, first)
  claim db.has_the_same_own_hours_as(old db)

  // The rules' proofs need these.
  claim db.adds_no_overload_to(old db)
    and db.has_matched_stores_since(old db)
    and db.adds_only_released_work_to(old db)

  keys = db.plans.all().under(id).keys()
  for done, (_, week) in keys {
    invariant db.adds_no_overload_to(old db)
    invariant db.has_matched_stores_since(old db)
    invariant db.has_the_same_own_hours_as(old db)
    invariant db.adds_only_released_work_to(old db)
    invariant db.has_the_same_jobs_as(old db)
    invariant edits_only_weeks_from(old db, db, id, first)
    invariant every i in 0..done {
      keys[i].1 < first or state.matches_store(db, id, db.plans.row(keys[i]))
    }

    prove keys[done].0 == id and identical(keys[done], (id, week))
    if week >= first {
      plan = viewer.plan(db, id, week)
      save_plan(edit db, viewer, id, week, plan.following(was), plan.following(store))
    }
  }
}

spec fn edits_only_weeks_from(before: State, after: State, id: Str, first: Week) -> Bool {
  every key: (Text, Week) {
    (was, now) = (before.plans.row(key), after.plans.row(key))
    identical(now, was) or (key.0 == id and key.1 >= first and was is not none and now is not none)
  }
}

// `hours` is none in a week that has the store's usual hours.
pub data WeekHours { hours: SpareHours? }

pub fn WeekHours.new(plan: Plan) -> WeekHours {
  WeekHours { hours: if plan.is_adjusted { plan.spare_hours } else { none } }
}

export mutation adjust_week(
  user: User,
  edit db: State,
  edit tx: Tx,
  id: Text,
  week: Week,
  change: Edit<WeekHours>,
) -> WeekHours {
  claim db.has_the_same_jobs_as(old db) and db.plans.differs_only_at(old db.plans, (id, week))
  claim if succeeds {
    state.inside(db.plans.row((id, week))) is some(saved)
      and saved.is_adjusted == (result.hours is not none)
      and saved.spare_hours == (result.hours else db.stores.row(id)?.spare_hours else 0)
  }

  viewer = access.permit(db, user, :set_up)
  store = viewer.store(db, id)
  present = viewer.plan(db, id, week).following(store)
  var plan = copy present
  calendar.check_is_open(db, tx.now, week)
  adjusted = change.over(WeekHours(plan))
  plan.is_adjusted = adjusted.hours is not none
  if adjusted.hours is some(hours) { plan.spare_hours = hours }
  save_plan(edit db, viewer, id, week, present, plan.following(store))
  adjusted
}

// `present` is the week without the change, and `wanted` is the week with it.
fn save_plan(edit db: State, viewer: Viewer, id: Str, week: Week, present: Plan, wanted: Plan) {
  if not save_if_it_fits(edit db, id, week, wanted) {
    staying = wanted.tasks.filter(task => {
      viewer.tick(db, id, task.job_id) is not none
        or viewer.mark(db, id, task.job_id, week) is not none
    })

    fail calls.invalid(overload_text(week, present, wanted, staying))
  }
}

// A way out that's taken before the change has to be accepted in the week as it is at present.
// `staying` has the jobs that can't be taken back.
fn overload_text(week: Week, present: Plan, wanted: Plan, staying: List<Task>) -> Text {
  overload = "That would overload the store by {time_text(-wanted.left())} in the week of {calendar.name_of(week)}."
  can_take_back = present.left() >= 0 and Plan { ..wanted, tasks: staying }.left() >= 0
  hours = wanted.least_hours() else {
    return if can_take_back { "{overload} Take jobs back from it first." } else { overload }
  }

  need = "{overload} That week needs at least {time_text(minutes_in(hours))}."
  or_take_back = if can_take_back { ", or take jobs back from it" } else { "" }
  if present.used() <= minutes_in(hours) {
    "{need} Give it {hours} hours{or_take_back}."
  } else if not wanted.is_adjusted {
    // The store is losing aisles too, so these hours are only enough as part of the same change.
    "{need} Enter {hours} spare hours a week{or_take_back}."
  } else {
    need
  }
}

fn check_name_is_free(db: State, id: Str, name: Str) {
  for row in db.stores.all() {
    if row.key() != id and unicode.name_key(row.value().name) == unicode.name_key(name) {
      fail calls.invalid("There's already a store with that name.", field: "name")
    }
  }
}

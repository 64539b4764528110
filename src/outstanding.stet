// The jobs that stores have missed, and the weeks in which they'd have room for them.
import extra/data_table { Query, ServerPage }
import server/backend { Now, User }
import ../share/department_tag { DepartmentTag }
import ../share/impact { Cause }
import ../share/weeks { Week, horizon }
import ../share/workload { minutes_for }
import ./access { FoundJob, Viewer }
import ./calendar
import ./departments
import ./standing
import ./state { State }

// One job at one store. `week` is the job's own, and `minutes` is by the store's present aisles.
pub data Row {
  job_id: Text,
  title: Text,
  department: DepartmentTag,
  week: Week,
  store_id: Text,
  store_name: Text,
  cause: Cause,
  minutes: Int,
  first_room: Week?,
}

// `departments` are those that the list can be narrowed by.
pub data Listing { page: ServerPage<Row>, departments: List<DepartmentTag>, may_act: Bool }

// Rows never expire, so the list comes a page at a time. The query's filters are "store" and
// "department", and the oldest job's week always comes first.
export query list(user: User, now: Now, db: State, query: Query) -> Listing {
  claim if succeeds {
    every row in result.page.rows { access.may_read_job(db, user, row.job_id) }
  }

  viewer = access.permit(db, user, :see_region)
  this_week = calendar.week_at(db.time_zone, now)
  (store_ids, department_ids) = (query.filter_values("store"), query.filter_values("department"))
  stores =
    viewer.stores(db).map(((id, _)) => id).filter(id => store_ids.is_empty() or store_ids.has(id))
  var released = viewer.all_released_jobs(db)
  released.retain(found => department_ids.is_empty() or department_ids.has(found.department_id))
  counts = if store_ids.is_empty() {
    standing.outstanding_counts(db, viewer, released, this_week)
  } else {
    released.map(found => missed_among(db, viewer, found, stores, this_week).size)
  }

  var matching = List<(Int, Int)>()  // a position in `released`, and one among that job's stores
  for at, count in counts {
    for place in 0..count { matching.push((at, place)) }
  }

  ServerPage { rows: shown, total, .. } = query.page_of(matching)
  var missed = Map<Int, List<Text>>(), rows = List<Row>()
  for (at, place) in shown {
    if not missed.has(at) {
      missed[at] = missed_among(db, viewer, released[at], stores, this_week)
    }

    rows.push(row_for(db, viewer, released[at], missed[at][place], this_week))
  }

  may_act = viewer.may(:decide)
  choices: List<Text> = if may_act { viewer.department_ids(db) } else { [] }
  Listing {
    page: ServerPage { rows, total, query },
    departments: choices.map(id => departments.tag(db, viewer, id)),
    may_act,
  }
}

pub fn count(db: State, viewer: Viewer, this_week: Week) -> Int {
  standing.outstanding_counts(db, viewer, viewer.all_released_jobs(db), this_week).sum()
}

// Those of these stores that are outstanding on a released job.
fn missed_among(
  db: State,
  viewer: Viewer,
  found: FoundJob,
  store_ids: [Text],
  this_week: Week,
) -> List<Text> {
  store_ids.filter(id => {
    found.job.terms.store_ids.has(id) and standing.is_outstanding(db, viewer, found, id, this_week)
  })
}

fn row_for(db: State, viewer: Viewer, found: FoundJob, store_id: Str, this_week: Week) -> Row {
  (terms, store) = (found.job.terms, viewer.store(db, store_id))
  Row {
    job_id: found.id,
    title: terms.title,
    department: departments.tag(db, viewer, found.department_id),
    week: terms.week,
    store_id,
    store_name: store.name,
    cause: standing.cause(db, viewer, found, store_id),
    minutes: minutes_for(terms.effort, store.aisles),
    first_room: first_room(db, viewer, found, store_id, this_week),
  }
}

// `left` is the store's spare time with the job added, which is negative if it doesn't fit.
pub data Room { week: Week, left: Int }

// An outstanding store, and each week that it may be given the job in.
pub data Choice { key store_id: Text, store_name: Text, minutes: Int, rooms: List<Room> }

export query choices(user: User, now: Now, db: State, job_id: Text) -> List<Choice> {
  viewer = access.permit(db, user, :decide)
  (found, this_week) = (viewer.job(db, job_id), calendar.week_at(db.time_zone, now))
  if found.job.status is not :released { return [] }
  missed = Set.of(missed_among(db, viewer, found, found.job.terms.store_ids, this_week))
  viewer.stores(db).filter(((id, _)) => missed.has(id)).map(((store_id, store)) => Choice {
    store_id,
    store_name: store.name,
    minutes: minutes_for(found.job.terms.effort, store.aisles),
    rooms: allowed_weeks(found, this_week)
      .filter_map(week => room_in(db, viewer, found, store_id, week)),
  })
}

fn allowed_weeks(found: FoundJob, this_week: Week) -> List<Week> {
  var weeks = List<Week>()
  for week in max(this_week, found.job.terms.week)..=this_week + horizon { weeks.push(week) }
  weeks
}

fn first_room(db: State, viewer: Viewer, found: FoundJob, store_id: Str, this_week: Week) -> Week? {
  for week in allowed_weeks(found, this_week) {
    if room_in(db, viewer, found, store_id, week) is some(room) and room.left >= 0 { return week }
  }

  none
}

// This is none if the week has a record of the job, as it may after the clock has been set back.
fn room_in(db: State, viewer: Viewer, found: FoundJob, store_id: Str, week: Week) -> Room? {
  plan = viewer.plan(db, store_id, week).following(viewer.store(db, store_id))
  if plan.has(found.id) { return none }
  Room { week, left: plan.left() - minutes_for(found.job.terms.effort, plan.aisles) }
}

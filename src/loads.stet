// How much of each store's spare time is in use, and by which departments.
import calls
import server/backend { Now, User }
import ../share/store_load { Load, Share }
import ../share/weeks { Week, WeekCount, outlook_weeks }
import ../share/workload { minutes_for, minutes_in }
import ./access { Viewer }
import ./calendar
import ./departments
import ./plan { Plan }
import ./state { State }

// Gives each store's load in whichever of these weeks leaves it the least time. A job that fits
// there fits in all of them.
export query tightest(user: User, db: State, first: Week, week_count: WeekCount) -> List<Load> {
  viewer = access.permit(db, user, :see_region)
  last = Week.of(first + week_count - 1) else fail calls.invalid("Choose an earlier week.")
  viewer.stores(db).map(((store_id, _)) => {
    var found = of_store(db, viewer, store_id, first)
    for week in first + 1..=last {
      load = of_store(db, viewer, store_id, week)
      if load.spare - load.used < found.spare - found.used { found = load }
    }

    found
  })
}

export query outlook(user: User, now: Now, db: State) -> List<Load> {
  viewer = access.permit(db, user, :see_region)
  this_week = calendar.week_at(db.time_zone, now)
  var found = List<Load>()
  for week in this_week..this_week + outlook_weeks { found += of_every_store(db, viewer, week) }
  found
}

pub fn of_every_store(db: State, viewer: Viewer, week: Week) -> List<Load> {
  viewer.stores(db).map(((store_id, _)) => of_store(db, viewer, store_id, week))
}

pub fn of_store(db: State, viewer: Viewer, store_id: Str, week: Week) -> Load {
  plan = viewer.plan(db, store_id, week)
  Load {
    store_id,
    name: viewer.store(db, store_id).name,
    week,
    aisles: plan.aisles,
    spare: minutes_in(plan.spare_hours),
    is_adjusted: plan.is_adjusted,
    used: plan.used(),
    shares: shares_of(db, viewer, plan),
  }
}

// Departments come in the same order in every store, so that their bars are easy to compare.
fn shares_of(db: State, viewer: Viewer, plan: Plan) -> List<Share> {
  var totals = Map<Text, Int>()
  for task in plan.tasks {
    totals.get_or_insert(task.department_id, 0) += minutes_for(task.effort, plan.aisles)
  }

  shares =
    totals.map((id, minutes) => Share { department: departments.tag(db, viewer, id), minutes })
  shares.sorted_by(share => share.department.id)
}

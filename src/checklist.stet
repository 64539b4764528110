// A store's released jobs, which its manager ticks off.
import calls
import server/backend { Now, Tx, User }
import ../share/department_tag { DepartmentTag }
import ../share/impact { Done }
import ../share/store_load { Load }
import ../share/weeks { Week }
import ../share/workload { Effort, minutes_for }
import ./access { Viewer }
import ./account
import ./behind
import ./calendar
import ./departments
import ./follow_up { Mark }
import ./loads
import ./roles { Role }
import ./state { State, Tick }
import ./stores { WeekHours }

pub data Item {
  key job_id: Text,
  title: Text,
  instructions: Text,
  department: DepartmentTag,
  week: Week,
  effort: Effort,
  minutes: Int,
  done: Done?,
  mark: Mark?,
}

// `leftovers` are the jobs from earlier weeks that were still to do when this one began. Only the
// present week has any.
pub data Checklist { load: Load, hours: WeekHours, items: List<Item>, leftovers: List<Item> }

// How many weeks a store is reminded of a job that it hasn't done.
pub const reminder_weeks = 4

export query of_store(user: User, now: Now, db: State, store_id: Text, week: Week?) -> Checklist {
  claim if succeeds {
    user.role >= Role.regional_manager.rank() or db.posts.row(user.id) == :store(store_id)
  }

  claim if succeeds {
    lists_its_jobs(db, store_id, week else state.first_open_week(db.time_zone, now), result.items)
  }

  spec open_week = state.first_open_week(db.time_zone, now)
  claim if succeeds and (week else open_week) == open_week {
    unticked_minutes(result.leftovers) == behind.minutes_behind(db, store_id, open_week)
  }

  viewer = access.permit(db, user, :see_checklist)
  this_week = calendar.week_at(db.time_zone, now)
  shown = week else this_week
  Checklist {
    load: loads.of_store(db, viewer, store_id, shown),
    hours: WeekHours(viewer.plan(db, store_id, shown)),
    items: items_in(db, viewer, store_id, shown),
    leftovers: if shown == this_week { leftovers(db, viewer, store_id, this_week) } else { [] },
  }
}

// These are all the jobs in a store's week and no others, with their minutes and their ticks.
spec fn lists_its_jobs(db: State, store_id: Str, week: Week, items: [Item]) -> Bool {
  saved = state.inside(db.plans.row((store_id, week))) else return items.is_empty()
  items.size == saved.tasks.size and every i in 0..items.size {
    (item, task) = (items[i], saved.tasks[i])
    item.job_id == task.job_id
      and item.title == state.inside(db.jobs.row(task.job_id))?.terms.title
      and item.minutes == task.effort.fixed + task.effort.per_aisle * saved.aisles
      and (item.mark is none) == state.can_tick(db, store_id, task.job_id, week)
      and (item.done is none)
        == (db.ticks.row((store_id, task.job_id)) is none or item.mark is not none)
  }
}

spec fn unticked_minutes(items: [Item]) -> Int {
  items.sum(item => if item.done is none { item.minutes } else { 0 })
}

fn items_in(db: State, viewer: Viewer, store_id: Str, week: Week) -> List<Item> {
  claim if succeeds { lists_its_jobs(db, store_id, week, result) }

  plan = viewer.plan(db, store_id, week)
  plan.tasks.map(task => {
    brief = viewer.brief(db, task.job_id, week)
    mark = viewer.mark(db, store_id, task.job_id, week)
    Item {
      job_id: task.job_id,
      title: brief.title,
      instructions: brief.instructions,
      department: departments.tag(db, viewer, task.department_id),
      week,
      effort: task.effort,
      minutes: minutes_for(task.effort, plan.aisles),
      done: if mark is none { done_at(db, viewer, store_id, task.job_id) } else { none },
      mark,
    }
  })
}

// One that's ticked off stays for the rest of the week, so that a slip can be undone.
fn leftovers(db: State, viewer: Viewer, store_id: Str, this_week: Week) -> List<Item> {
  claim if succeeds {
    unticked_minutes(result) == behind.minutes_behind(db, store_id, this_week)
  }

  var found = List<Item>()
  for week in max(0, this_week - reminder_weeks)..this_week {
    found += items_in(db, viewer, store_id, week).filter(item => {
      done = item.done else return item.mark is none
      calendar.week_at(db.time_zone, done.at) >= this_week
    })
  }

  found
}

pub fn done_at(db: State, viewer: Viewer, store_id: Str, job_id: Str) -> Done? {
  tick = try viewer.tick(db, store_id, job_id)
  Done { by_name: account.name_of(db, tick.user_id), at: tick.at }
}

// Ticks a job off at the caller's own store. If two managers both do, the first one's tick stands.
export mutation set_done(
  user: User,
  edit db: State,
  edit tx: Tx,
  job_id: Text,
  store_id: Text,
  week: Week,
  is_done: Bool,
) {
  spec is_own_job = user.role < Role.regional_manager.rank()
    and old db.posts.row(user.id) == :store(store_id)
    and old db.stores.row(store_id) is not none
    and state.can_tick(old db, store_id, job_id, week)
  claim succeeds == is_own_job
  claim if succeeds { (db.ticks.row((store_id, job_id)) is not none) == is_done }
  claim db.ticks.differs_only_at(old db.ticks, (store_id, job_id))

  viewer = access.permit(db, user, :tick)
  if not viewer.plan(db, store_id, week).has(job_id) {
    fail calls.not_found("That job isn't on your list. It may have been taken back.")
  }

  match viewer.mark(db, store_id, job_id, week) {
    some(:moved(to)) =>
      fail calls.invalid("That job was moved to the week of {calendar.name_of(to)}.")
    some(:excused) => fail calls.invalid("Your store has been excused from that job.")
    none => {}
  }

  if not is_done {
    db.ticks.remove((store_id, job_id))
  } else if viewer.tick(db, store_id, job_id) is none {
    db.ticks.insert((store_id, job_id), Tick { user_id: tx.user_id, at: tx.now })
  }
}

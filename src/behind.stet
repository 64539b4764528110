// How far behind each store is: the leftovers on its own list that it hasn't ticked off.
import extra/text_order
import ../share/department_tag { DepartmentTag }
import ../share/weeks { Week }
import ../share/workload { minutes_for }
import ./access { Viewer }
import ./checklist { reminder_weeks }
import ./departments
import ./job { Title }
import ./plan { Task }
import ./state { State }

pub data JobLink { id: Text, title: Text }

// A department never sees another's jobs. So a line with no `job` is all that its department has
// left over from that week.
pub data Line { job: JobLink?, department: DepartmentTag, week: Week, minutes: Int }

// A store's figure is sent with the lines that make it up, so that the two are never out of step.
pub data Behind { store_id: Text, minutes: Int, lines: List<Line> }

data Undone { job_id: Text, department_id: Text, week: Week, minutes: Int }

// What a store's figure should be, whoever is asking. Its own list is proved against this too.
pub spec fn minutes_behind(db: State, store_id: Str, this_week: Week) -> Int {
  range_list(max(0, this_week - 4), this_week).sum(week => minutes_undone(db, store_id, week))
}

spec fn minutes_undone(db: State, store_id: Str, week: Week) -> Int {
  saved = state.inside(db.plans.row((store_id, week))) else return 0
  saved.tasks.sum(task => minutes_owed(db, store_id, week, task, saved.aisles))
}

spec fn minutes_owed(db: State, store_id: Str, week: Week, task: Task, aisles: Int) -> Int {
  is_undone = state.can_tick(db, store_id, task.job_id, week)
    and db.ticks.row((store_id, task.job_id)) is none
  if is_undone { task.effort.fixed + task.effort.per_aisle * aisles } else { 0 }
}

pub fn of_every_store(db: State, viewer: Viewer, this_week: Week) -> List<Behind> {
  claim if succeeds {
    every store in result {
      store.minutes == minutes_behind(db, store.store_id, this_week)
        and store.lines.sum(line => line.minutes) == store.minutes
        and every line in store.lines {
          if line.job is some(job) { viewer.may_read(db, job.id) }
        }
    }
  }

  stores = viewer.store_ids(db).map(id => (copy id, undone_at(db, viewer, id, this_week)))

  // Many stores may have missed the same job, so each is only read once.
  var job_ids = Set<Text>()
  for (_, undone) in stores {
    for task in undone { job_ids.add(task.job_id) }
  }

  readable = viewer.jobs_among(db, job_ids.keys())
  titles = Map.of(readable, found => (copy found.id, copy found.job.terms.title))
  stores.map(((store_id, undone)) => added_up(db, viewer, store_id, undone, titles))
}

fn undone_at(db: State, viewer: Viewer, store_id: Str, this_week: Week) -> List<Undone> {
  claim if succeeds {
    result.sum(task => task.minutes) == minutes_behind(db, store_id, this_week)
  }

  var found = List<Undone>()
  for week in max(0, this_week - reminder_weeks)..this_week {
    found += undone_in(db, viewer, store_id, week)
  }

  found
}

fn undone_in(db: State, viewer: Viewer, store_id: Str, week: Week) -> List<Undone> {
  claim if succeeds {
    result.sum(task => task.minutes) == minutes_undone(db, store_id, week)
  }

  plan = viewer.plan(db, store_id, week)
  var found = List<Undone>()
  for at, task in plan.tasks {
    invariant found.sum(it => it.minutes)
      == plan.tasks[..at].sum(it => minutes_owed(db, store_id, week, it, plan.aisles))

    if viewer.tick(db, store_id, task.job_id) is not none { continue }
    if viewer.mark(db, store_id, task.job_id, week) is not none { continue }
    minutes = minutes_for(task.effort, plan.aisles)
    found.push(Undone { job_id: task.job_id, department_id: task.department_id, week, minutes })
  }

  found
}

// `titles` has just the jobs that the viewer may read.
fn added_up(
  db: State,
  viewer: Viewer,
  store_id: Str,
  undone: [Undone],
  titles: Map<Text, Title>,
) -> Behind {
  claim if succeeds {
    result.store_id == store_id
      and result.minutes == undone.sum(task => task.minutes)
      and result.lines.sum(line => line.minutes) == result.minutes
      and every line in result.lines {
        if line.job is some(job) { titles.has(job.id) }
      }
  }

  var lines = List<Line>(), unnamed = Map<(Text, Week), Int>()
  for at, Undone { job_id, department_id, week, minutes } in undone {
    invariant lines.sum(line => line.minutes) + unnamed.values().sum()
      == undone[..at].sum(task => task.minutes)

    if titles.get(job_id) is some(title) {
      department = departments.tag(db, viewer, department_id)
      lines.push(Line { job: JobLink { id: job_id, title }, department, week, minutes })
    } else {
      unnamed.get_or_insert((department_id, week), 0) += minutes
    }
  }

  others = unnamed.map(((department_id, week), minutes) => {
    Line { job: none, department: departments.tag(db, viewer, department_id), week, minutes }
  })

  prove others.sum(line => line.minutes) == unnamed.values().sum()
  lines += others
  lines.sort_by(place_of)
  Behind { store_id, minutes: undone.sum(task => task.minutes), lines }
}

// Each week ends with other departments' lines, whose order says nothing about their jobs' titles.
fn place_of(line: Line) -> (Week, Bool, Text) {
  (line.week, line.job is none, text_order.sort_key(line.job?.title else line.department.name))
}

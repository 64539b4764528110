// How far behind each store is: the leftovers on its own list that it hasn't ticked off.
import extra/text_order
import ../share/weeks { Week }
import ../share/workload { minutes_for }
import ./access { Viewer }
import ./checklist { reminder_weeks }
import ./departments { DepartmentTag }
import ./job { Title }
import ./state { State }

pub data JobLink { id: Text, title: Text }

// A department never sees another's jobs. So a line with no `job` is all that its department has
// left over from that week.
pub data Line { job: JobLink?, department: DepartmentTag, week: Week, minutes: Int }

// A store's figure is sent with the lines that make it up, so that the two are never out of step.
pub data Behind { store_id: Text, minutes: Int, lines: List<Line> }

data Undone { job_id: Text, department_id: Text, week: Week, minutes: Int }

pub fn of_every_store(db: State, viewer: Viewer, this_week: Week) -> List<Behind> {
  stores = viewer.store_ids(db).map(id => (copy id, undone_at(db, viewer, id, this_week)))

  // Many stores may have missed the same job, so each is only read once.
  var job_ids = Set<Text>()
  for (_, undone) in stores {
    for task in undone { job_ids.add(task.job_id) }
  }

  readable = viewer.jobs_among(db, job_ids.keys())
  titles = Map.of(readable, found => (copy found.id, copy found.job.terms.title))
  stores.map(((store_id, undone)) => Behind {
    store_id,
    minutes: undone.sum(task => task.minutes),
    lines: in_order(lines_for(db, viewer, undone, titles)),
  })
}

fn undone_at(db: State, viewer: Viewer, store_id: Str, this_week: Week) -> List<Undone> {
  var found = List<Undone>()
  for week in max(0, this_week - reminder_weeks)..this_week {
    plan = viewer.plan(db, store_id, week)
    for task in plan.tasks {
      if viewer.tick(db, store_id, task.job_id) is not none { continue }
      if viewer.mark(db, store_id, task.job_id, week) is not none { continue }
      minutes = minutes_for(task.effort, plan.aisles)
      found.push(Undone { job_id: task.job_id, department_id: task.department_id, week, minutes })
    }
  }

  found
}

// `titles` has just the jobs that the viewer may read.
fn lines_for(db: State, viewer: Viewer, undone: [Undone], titles: Map<Text, Title>) -> List<Line> {
  var lines = List<Line>(), unnamed = Map<(Text, Week), Int>()
  for Undone { job_id, department_id, week, minutes } in undone {
    if titles.get(job_id) is some(title) {
      department = departments.tag(db, viewer, department_id)
      lines.push(Line { job: JobLink { id: job_id, title }, department, week, minutes })
    } else {
      unnamed.get_or_insert((department_id, week), 0) += minutes
    }
  }

  lines + unnamed.map(((department_id, week), minutes) => {
    Line { job: none, department: departments.tag(db, viewer, department_id), week, minutes }
  })
}

// Each week ends with other departments' lines, whose order says nothing about their jobs' titles.
fn in_order(take lines: List<Line>) -> List<Line> {
  text_order.sort_by(edit lines, line => line.job?.title else line.department.name)
  lines.sort_by(line => (line.week, line.job is none))
  lines
}

// The region's week at a glance. A department gets the same board, with only its own jobs on it.
import server/backend { Now, User }
import ../share/department_tag { DepartmentTag }
import ../share/impact { overloaded_names }
import ../share/store_load { Load }
import ../share/weeks { Week, recent_weeks }
import ../share/workload { minutes_for }
import ./access { FoundJob, Viewer }
import ./behind { Behind }
import ./calendar
import ./departments
import ./job { Status }
import ./jobs { Tally }
import ./loads
import ./outstanding
import ./state { State }

// On a board, a released job's tally counts only the stores that have it in that week.
pub data JobSummary {
  key id: Text,
  title: Text,
  department: DepartmentTag,
  week: Week,
  status: Status,
  tally: Tally,
  overloaded: List<Text>,
}

pub data Backlog { key week: Week, count: Int }

// A proposal whose week is over also waits on the present week's board, so that it isn't forgotten.
// `elsewhere` counts the proposals that wait on other boards. Only the present week's board
// counts what's outstanding, and says how far behind each store is.
pub data Board {
  week: Week,
  waiting: List<JobSummary>,
  released: List<JobSummary>,
  elsewhere: List<Backlog>,
  outstanding: Int?,
  loads: List<Load>,
  behind: List<Behind>?,
}

export query of_week(user: User, now: Now, db: State, wanted: Week?) -> Board {
  claim if succeeds {
    every listed in result.waiting { access.may_read_job(db, user, listed.id) }
  }

  claim if succeeds {
    every listed in result.released { access.may_read_job(db, user, listed.id) }
  }

  spec open_week = state.first_open_week(db.time_zone, now)
  claim if succeeds {
    (result.behind is not none) == ((wanted else open_week) == open_week)
  }

  claim if succeeds and result.behind is some(stores) {
    every store in stores {
      store.minutes == behind.minutes_behind(db, store.store_id, open_week)
        and store.lines.sum(line => line.minutes) == store.minutes
        and every line in store.lines {
          if line.job is some(job) { access.may_read_job(db, user, job.id) }
        }
    }
  }

  viewer = access.permit(db, user, :see_region)
  this_week = calendar.week_at(db.time_zone, now)
  week = wanted else this_week
  var waiting = List<JobSummary>(), elsewhere = Map<Week, Int>()
  for found in viewer.waiting_jobs(db) {
    due = max(found.job.terms.week, this_week)
    if week == due or week == found.job.terms.week {
      waiting.push(overall(db, viewer, found, this_week))
    } else {
      elsewhere.get_or_insert(due, 0) += 1
    }
  }

  Board {
    week,
    waiting,
    released: released_in(db, viewer, week),
    elsewhere: elsewhere.map((due, count) => Backlog { week: due, count }),
    outstanding: if week == this_week { outstanding.count(db, viewer, this_week) } else { none },
    loads: loads.of_every_store(db, viewer, week),
    behind: if week == this_week { behind.of_every_store(db, viewer, this_week) } else { none },
  }
}

export query every_job(user: User, now: Now, db: State, with_older: Bool) -> List<JobSummary> {
  claim if succeeds {
    every listed in result { access.may_read_job(db, user, listed.id) }
  }

  viewer = access.permit(db, user, :see_region)
  this_week = calendar.week_at(db.time_zone, now)
  since = if with_older { 0 } else { this_week - recent_weeks }
  viewer.jobs(db)
    .filter(found => found.job.terms.week >= since)
    .map(found => overall(db, viewer, found, this_week))
}

fn overall(db: State, viewer: Viewer, found: FoundJob, this_week: Week) -> JobSummary {
  claim if succeeds { result.id == found.id }

  impacts = jobs.impacts_of(db, viewer, found, this_week)
  var shown = summary(db, viewer, found, jobs.tally_of(impacts))
  if found.job.status is not :released { shown.overloaded = overloaded_names(impacts) }
  shown
}

// The jobs that were released for this week, and then those that are caught up in it.
fn released_in(db: State, viewer: Viewer, week: Week) -> List<JobSummary> {
  claim if succeeds {
    every listed in result { viewer.may_read(db, listed.id) }
  }

  var tallies = Map.of(viewer.released_jobs(db, week), found => (copy found.id, Tally {}))
  for (store_id, _) in viewer.stores(db) {
    plan = viewer.plan(db, store_id, week)
    for task in plan.tasks {
      edit tally = tallies.get_or_insert(task.job_id, Tally {})
      tally.stores += 1
      tally.minutes += minutes_for(task.effort, plan.aisles)
      is_ticked = viewer.tick(db, store_id, task.job_id) is not none
      if is_ticked and viewer.mark(db, store_id, task.job_id, week) is none { tally.done += 1 }
    }
  }

  viewer.jobs_among(db, tallies.keys()).map(found => summary(db, viewer, found, tallies[found.id]))
}

fn summary(db: State, viewer: Viewer, found: FoundJob, tally: Tally) -> JobSummary {
  claim if succeeds { result.id == found.id }

  JobSummary {
    id: found.id,
    title: found.job.terms.title,
    department: departments.tag(db, viewer, found.department_id),
    week: found.job.terms.week,
    status: found.job.status,
    tally,
    overloaded: [],
  }
}

// The region's week at a glance. A department gets the same board, with only its own jobs on it.
import server/backend { Now, User }
import ../share/weeks { Week, recent_weeks }
import ./access { FoundJob, Viewer }
import ./calendar
import ./departments { DepartmentTag }
import ./job { Status }
import ./jobs { Tally }
import ./loads { Load }
import ./outstanding
import ./state { State }

// On a board, a released job's figures count only the stores that have it in that week.
pub data JobSummary {
  key id: Text,
  title: Text,
  department: DepartmentTag,
  week: Week,
  status: Status,
  store_count: Int,
  done_count: Int,
  outstanding_count: Int,
  minutes: Int,
  overloaded: List<Text>,
}

pub data Backlog { key week: Week, count: Int }

// A proposal whose week is over also waits on the present week's board, so that it isn't forgotten.
// `elsewhere` counts the proposals that wait on other boards. Only the present week's board
// counts what's outstanding.
pub data Board {
  week: Week,
  waiting: List<JobSummary>,
  released: List<JobSummary>,
  elsewhere: List<Backlog>,
  outstanding: Int?,
  loads: List<Load>,
}

export query of_week(user: User, now: Now, db: State, wanted: Week?) -> Board {
  claim if succeeds {
    every listed in result.waiting { access.may_read_job(db, user, listed.id) }
  }

  claim if succeeds {
    every listed in result.released { access.may_read_job(db, user, listed.id) }
  }

  viewer = access.permit(db, user, :see_region)
  this_week = calendar.week_at(db.time_zone, now)
  week = wanted else this_week
  var waiting = List<JobSummary>(), elsewhere = Map<Week, Int>()
  for found in viewer.waiting_jobs(db) {
    due = max(found.job.terms.week, this_week)
    if week == due or week == found.job.terms.week {
      waiting.push(overall(db, viewer, found, this_week))
    } else {
      elsewhere.get_or_insert(due, 0) += 1
    }
  }

  Board {
    week,
    waiting,
    released: viewer.released_jobs(db, week).map(found => in_week(db, viewer, found, this_week)),
    elsewhere: elsewhere.map((due, count) => Backlog { week: due, count }),
    outstanding: if week == this_week { outstanding.count(db, viewer, this_week) } else { none },
    loads: loads.of_every_store(db, viewer, week),
  }
}

export query every_job(user: User, now: Now, db: State, with_older: Bool) -> List<JobSummary> {
  claim if succeeds {
    every listed in result { access.may_read_job(db, user, listed.id) }
  }

  viewer = access.permit(db, user, :see_region)
  this_week = calendar.week_at(db.time_zone, now)
  since = if with_older { 0 } else { this_week - recent_weeks }
  viewer.jobs(db)
    .filter(found => found.job.terms.week >= since)
    .map(found => overall(db, viewer, found, this_week))
}

fn overall(db: State, viewer: Viewer, found: FoundJob, this_week: Week) -> JobSummary {
  claim if succeeds { result.id == found.id }

  impacts = jobs.impacts_of(db, viewer, found, this_week)
  var shown = summary(db, viewer, found, jobs.tally_of(impacts))
  if found.job.status is not :released { shown.overloaded = jobs.overloaded_names(impacts) }
  shown
}

fn in_week(db: State, viewer: Viewer, found: FoundJob, this_week: Week) -> JobSummary {
  claim if succeeds { result.id == found.id }

  impacts = jobs.impacts_of(db, viewer, found, this_week).filter(it => it.is_released)
  summary(db, viewer, found, Tally { ..jobs.tally_of(impacts), outstanding: 0 })
}

fn summary(db: State, viewer: Viewer, found: FoundJob, tally: Tally) -> JobSummary {
  JobSummary {
    id: found.id,
    title: found.job.terms.title,
    department: departments.tag(db, viewer, found.department_id),
    week: found.job.terms.week,
    status: found.job.status,
    store_count: tally.stores,
    done_count: tally.done,
    outstanding_count: tally.outstanding,
    minutes: tally.minutes,
    overloaded: [],
  }
}

// The small labels that several screens use.
import locale
import ../../share/department_tag { DepartmentTag }
import ../../share/impact { Cause }
import ../../share/store_load { Load }
import ../../share/weeks { Week }
import ../../share/workload { Effort, time_text }
import ../../src/board { JobSummary }
import ../../src/job { Status }

pub view DepartmentLabel(department: DepartmentTag) {
  <span class="department color-{department.color}">{department.name}</span>
}

pub view StoreName(load: Load) {
  <span class="store-name">
    <strong>{load.name}</strong>
    <small class="muted">
      "{load.aisles.with_noun("aisle", "aisles")} · {time_text(load.spare)} spare"
    </small>
  </span>
}

pub view StatusBadge(status: Status) {
  match status {
    :proposed => <span class="badge">"Proposed"</span>
    :deferred => <span class="badge warning">"Deferred"</span>
    :released => <span class="badge success">"Released"</span>
    :withdrawn => <span class="badge muted">"Withdrawn"</span>
  }
}

pub view FitBadge(overloaded: List<Text>) {
  if overloaded.is_empty() {
    <span class="badge success fit">"Fits"</span>
  } else {
    <span class="badge danger fit" tabindex="0" data-tip={locale.list(overloaded)}>
      "Overloads {overloaded.size.with_noun("store", "stores")}"
    </span>
  }
}

// Says whether a waiting job fits, or how far stores have got with a released one. `no_stores` says
// why a released job's figures would count none.
pub view JobOutlook(job: JobSummary, this_week: Week, no_stores: Str) {
  match job.status {
    :proposed | :deferred if job.week < this_week => <span class="badge warning">
      "Missed its week"
    </span>
    :proposed | :deferred => <FitBadge overloaded={job.overloaded}/>
    :released if job.tally.stores == 0 => <span class="badge">{no_stores}</span>
    :released => {
      <span class="badge" class.success={job.tally.done == job.tally.stores}>
        "{job.tally.done} of {job.tally.stores} done"
      </span>
      if job.tally.outstanding > 0 {
        " "
        <span class="badge warning">"{job.tally.outstanding} outstanding"</span>
      }
    }
    :withdrawn => {}
  }
}

pub table cause_text(cause: Cause) -> Str {
  :left_out   => "Left out"
  :taken_back => "Taken back"
  :not_done   => "Not done"
}

pub fn effort_text(effort: Effort) -> Text {
  match (effort.fixed, effort.per_aisle) {
    (fixed, 0) => "{fixed} min"
    (0, per_aisle) => "{per_aisle} min per aisle"
    (fixed, per_aisle) => "{fixed} min + {per_aisle} min per aisle"
  }
}

// Every job that someone may see, to search and filter.
import fields
import icons { Icon }
import locale
import time { Date }
import extra/data_table { DataTable, column }
import ../../share/weeks { monday_of, recent_weeks }
import ../../share/workload { time_text }
import ../../src/account
import ../../src/board { JobSummary }
import ./labels { DepartmentLabel, JobOutlook, StatusBadge }
import ./layout { Shell }

data JobRow { job: JobSummary, monday: Date }

JobRow is fields.Fields

view JobsScreen(edit older: Bool = false) at "/jobs" in Shell {
  live me = await Server.account.me()
  live listed = await Server.board.every_job(@older)

  live columns = [
    column("job.title", "Job", cell_class: "name-cell"),
    column(
      "job.department.name",
      "Department",
      filter: @me.place.seat is :regional_manager,
      cell_class: "name-cell",
    ),
    column("monday", "Week of"),
    column("job.status", "Status", filter: true),
    column("outlook", "At the stores", has_data: false),
    column("job.tally.minutes", "Total time"),
  ]
  live rows = @listed.map(job => JobRow { job, monday: monday_of(job.week) })
  live table = data_table.table(@rows, row => row.job.id, @columns, default_sort: "-monday")

  <title>"Jobs"</title>
  <header>
    if @me.place.seat is :department(_) {
      <h1>"Jobs from {@me.place.name}"</h1>
      <a class="button primary" href="/propose"><Icon name={icons.plus}/>"Propose a job"</a>
    } else {
      <h1>"Jobs"</h1>
    }
  </header>
  <DataTable
    table={@table}
    label="Jobs"
    class="jobs-table"
    empty="No jobs have been proposed lately."
  >
    view buttons() {
      <label>
        <input type="checkbox" checked={edit @older}/>"Go back more than {recent_weeks} weeks"
      </label>
    }
    view cell(row, field) {
      match field {
        "job.title" => <a class="row-link" href="/jobs/{row.job.id}">{row.job.title}</a>
        "job.department.name" => <DepartmentLabel department={row.job.department}/>
        "job.status" => <StatusBadge status={row.job.status}/>
        "outlook" => <JobOutlook job={row.job} this_week={@me.this_week} no_stores="All excused"/>
        "monday" => "{locale.date(row.monday)}"
        else => "{time_text(row.job.tally.minutes)}"
      }
    }
  </DataTable>
}

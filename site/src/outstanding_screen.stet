// Each job that a store has missed, until it's done or the regional manager has dealt with it.
import fields
import extra/data_table { Column, FilterOption, Query, column }
import ../../share/workload { time_text }
import ../../src/outstanding { Row }
import ../../src/stores
import ./catch_up_dialog { CatchUpDialog }
import ./excuse_dialog { ExcuseDialog }
import ./labels { DepartmentLabel, cause_text }
import ./layout { Shell }
import ./week_names { full_monday_text }

// The first column's field names a row's checkbox.
data ShownRow { job: Text, row: Row }

ShownRow is fields.Fields

view OutstandingScreen(
  edit filter: Text = "",
  edit page: Int = 1,
  edit page_size: Int = 25,
) at "/outstanding" in Shell {
  live listing =
    await Server.outstanding.list(Query { filter: @filter, page: @page, page_size: @page_size })
  live listed = await Server.stores.list()

  live query = Query { filter: @filter, page: @page, page_size: @page_size }
  live store_options = @listed.map(it => FilterOption { value: it.id, label: it.details.name })
  live department_options =
    @listing.departments.map(it => FilterOption { value: it.id, label: it.name })
  live facts: List<Column> = [
    column("job", "Job", sortable: false, cell_class: "name-cell"),
    column("store", "Store", sortable: false, options: @store_options, cell_class: "name-cell"),
    column(
      "department",
      "Department",
      sortable: false,
      options: @department_options,
      cell_class: "name-cell",
    ),
    column("week", "Job's week", sortable: false),
    column("cause", "Why", sortable: false),
    column("minutes", "Time", sortable: false, numeric: true),
    column("room", "First room", sortable: false),
  ]
  live columns = if @listing.may_act {
    @facts + [data_table.actions_column("Catch up", width: 104)]
  } else {
    @facts
  }

  live rows =
    @listing.page.rows.map(row => ShownRow { job: "{row.title} at {row.store_name}", row })
  live table = data_table.table(
    @rows,
    it => "{it.row.job_id} {it.row.store_id}",
    @columns,
    @query,
    selectable: @listing.may_act,
    server_total: @listing.page.total,
    is_loading: @listing.page.query != @query,
    on.query: (@filter, @page, @page_size) = (value.filter, value.page, value.page_size),
  )
  var catching_up: Row? = none
  var excusing = List<Row>()

  <title>"Outstanding"</title>
  <hgroup>
    <h1>"Outstanding"</h1>
    <p>"Released jobs that a store was left out of, had taken back, or didn't do in time."</p>
  </hgroup>
  <div class="row">
    <data_table.Filter table={@table} field="store"/>
    if @listing.may_act {
      <data_table.Filter table={@table} field="department"/>
      <button
        class="end"
        disabled={@table.selected.is_empty()}
        on.click={@excusing = @table.selected_rows().map(it => it.row)}
      >
        "Excuse selected…"
      </button>
    }
  </div>
  <data_table.Table
    table={@table}
    class="outstanding-table"
    label="Outstanding jobs"
    empty="Nothing is outstanding."
  >
    view cell(shown, field) {
      row = shown.row
      match field {
        "job" => <a href="/jobs/{row.job_id}">{row.title}</a>
        "store" => "{row.store_name}"
        "department" => <DepartmentLabel department={row.department}/>
        "week" => "{full_monday_text(row.week)}"
        "cause" => <span class="badge warning">{cause_text(row.cause)}</span>
        "minutes" => "{time_text(row.minutes)}"
        "actions" => <button
          class="small"
          aria-label="Catch {row.store_name} up on {row.title}"
          on.click={@catching_up = row}
        >
          "Catch up…"
        </button>
        else => if row.first_room is some(week) {
          "{full_monday_text(week)}"
        } else {
          <span class="danger">"No week has room"</span>
        }
      }
    }
  </data_table.Table>
  <data_table.Footer table={@table}/>
  if @catching_up is some(row) {
    <CatchUpDialog row={row} on.close={@catching_up = none}/>
  }
  if not @excusing.is_empty() {
    <ExcuseDialog
      rows={@excusing}
      on.close={@excusing = []}
      on.excused={
        @excusing = []
        @table.clear_selection()
      }
    />
  }
}

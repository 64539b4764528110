// Every store, with its aisles, its usual spare hours, and how full its next weeks are.
import fields
import icons { Icon }
import extra/data_table { Column, DataTable, column }
import ../../share/store_load { Load }
import ../../share/weeks { Week, monday_of, outlook_weeks }
import ../../share/workload { minutes_in, time_text }
import ../../src/account
import ../../src/calendar
import ../../src/loads
import ../../src/stores { ListedStore }
import ./labels { DepartmentLabel }
import ./layout { Shell }
import ./load_bar { Bar }
import ./store_forms { EditStoreDialog, NewStoreDialog }
import ./time_zone { TimeZoneNote }
import ./week_names { monday_text }

view StoresScreen() at "/stores" in Shell {
  live me = await Server.account.me()
  live listed = await Server.stores.list()
  live outlook = await Server.loads.outlook()
  live time_zone = await Server.calendar.time_zone()
  live may_edit = @me.place.seat is :regional_manager
  var is_adding = false
  var edited_id: Text? = none

  <title>"Stores"</title>
  <header>
    <hgroup>
      <h1>"Stores"</h1>
      <p>"The time that each store has left for head office in the weeks ahead."</p>
    </hgroup>
    if @may_edit {
      <button class="primary" on.click={@is_adding = true}>
        <Icon name={icons.plus}/>"Add a store"
      </button>
    }
  </header>
  <StoreTable
    listed={@listed}
    outlook={@outlook}
    this_week={@me.this_week}
    may_edit={@may_edit}
    on.choose={@edited_id = value}
  />
  <ColorKey loads={@outlook}/>
  <TimeZoneNote name={@time_zone} may_change={@may_edit}/>
  if @is_adding { <NewStoreDialog on.close={@is_adding = false}/> }
  if @listed.first_where(it => it.id == @edited_id) is some(edited) {
    <EditStoreDialog store={edited} on.close={@edited_id = none}/>
  }
}

data StoreRow { id: Text, name: Text, aisles: Int, spare: Int }

StoreRow is fields.Fields

view StoreTable(
  listed: List<ListedStore>,
  outlook: List<Load>,
  this_week: Week,
  may_edit: Bool,
  on.choose: Text,
) {
  live rows = listed.map(it => StoreRow {
    id: it.id,
    name: it.details.name,
    aisles: it.details.aisles,
    spare: minutes_in(it.details.spare_hours),
  })

  live columns = store_columns(this_week, may_edit)
  live table = data_table.table(@rows, row => row.id, @columns, default_sort: "name")

  <DataTable table={@table} label="Stores" class="stores-table" empty="There are no stores yet.">
    view cell(row, field) {
      if outlook.first_where(it => it.store_id == row.id and "{it.week}" == field) is some(load) {
        <WeekCell load={load} is_link={may_edit}/>
      } else if field == "actions" {
        <button class="ghost icon" aria-label="Edit {row.name}" on.click={on.choose(row.id)}>
          <Icon name={icons.pencil}/>
        </button>
      } else if field == "spare" {
        "{time_text(row.spare)}"
      } else {
        "{@table.cell_text(row, field)}"
      }
    }
  </DataTable>
}

// A week's column goes by that week's number.
fn store_columns(this_week: Week, may_edit: Bool) -> List<Column> {
  var columns: List<Column> = [
    column("name", "Store", cell_class: "name-cell"),
    column("aisles", "Aisles"),
    column("spare", "Usual spare"),
  ]
  for week in this_week..this_week + outlook_weeks {
    columns.push(
      column(
        "{week}",
        if week == this_week { "This week" } else { monday_text(week) },
        has_data: false,
      )
    )
  }

  if may_edit { columns.push(data_table.actions_column("Edit")) }
  columns
}

view WeekCell(load: Load, is_link: Bool) {
  <a
    class="week-cell"
    href={if is_link { "/stores/{load.store_id}?of={monday_of(load.week)}" }}
    tabindex="0"
    data-tip="{time_text(load.used)} of {time_text(load.spare)} in use"
  >
    <Bar load={load}/>
    <small>{time_text(load.spare - load.used)} " left"</small>
  </a>
}

view ColorKey(loads: List<Load>) {
  live shown = Map.of(loads.flat_map(load => load.shares), it => (it.department.id, it.department))

  <p class="row color-key">
    for department in @shown.values().sorted_by(it => it.id) {
      <DepartmentLabel department={department}/>
    }
  </p>
}

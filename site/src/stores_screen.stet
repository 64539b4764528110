// Every store, with its aisles and its spare hours.
import fields
import icons { Icon }
import extra/data_table { DataTable, column }
import ../../share/workload { minutes_in, time_text }
import ../../src/stores
import ./layout { Shell }
import ./store_forms { EditStoreDialog, NewStoreDialog }
import ./time_zone { TimeZoneNote }
import ../../src/calendar

data StoreRow { id: Text, name: Text, aisles: Int, spare: Int }

StoreRow is fields.Fields

view StoresScreen() at "/stores" in Shell {
  live listed = await Server.stores.list()
  live time_zone = await Server.calendar.time_zone()
  var is_adding = false
  var edited_id: Text? = none

  live rows = @listed.map(it => StoreRow {
    id: it.id,
    name: it.details.name,
    aisles: it.details.aisles,
    spare: minutes_in(it.details.spare_hours),
  })

  live columns = [
    column("name", "Store"),
    column("aisles", "Aisles"),
    column("spare", "Usual spare time"),
    data_table.actions_column("Edit"),
  ]
  live table = data_table.table(@rows, row => row.id, @columns, default_sort: "name")

  <title>"Stores"</title>
  <header>
    <h1>"Stores"</h1>
    <button class="primary" on.click={@is_adding = true}>
      <Icon name={icons.plus}/>"Add a store"
    </button>
  </header>
  <DataTable table={@table} label="Stores" empty="There are no stores yet.">
    view cell(row, field) {
      match field {
        "spare" => "{time_text(row.spare)}"
        "actions" => <button
          class="ghost icon"
          aria-label="Edit {row.name}"
          on.click={@edited_id = row.id}
        >
          <Icon name={icons.pencil}/>
        </button>
        else => "{@table.cell_text(row, field)}"
      }
    }
  </DataTable>
  <TimeZoneNote name={@time_zone} may_change={true}/>
  if @is_adding { <NewStoreDialog on.close={@is_adding = false}/> }
  if @listed.first_where(it => it.id == @edited_id) is some(edited) {
    <EditStoreDialog store={edited} on.close={@edited_id = none}/>
  }
}

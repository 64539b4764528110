// The regional manager's list of accounts, and where each person works.
import fields
import icons { Icon }
import extra/data_table { DataTable, column }
import widgets/menus { Menu, MenuItem }
import ../../src/people { Person }
import ./layout { Shell }
import ./people_forms { InviteDialog, MoveDialog, report_ended_invitations }

data PersonRow { person: Person }

PersonRow is fields.Fields

view PeopleScreen() at "/people" in Shell {
  live everyone = await Server.people.list()
  live places = await Server.people.places()
  var is_inviting = false
  var moved_id: Text? = none

  live columns = [
    column("person.name", "Name", cell_class: "name-cell"),
    column("person.email", "Email", cell_class: "name-cell"),
    column("person.place.name", "Works in", cell_class: "name-cell"),
    data_table.actions_column("Actions"),
  ]
  live rows = @everyone.map(person => PersonRow { person })
  live table = data_table.table(@rows, row => row.person.id, @columns, default_sort: "person.name")

  <title>"People"</title>
  <header>
    <hgroup>
      <h1>"People"</h1>
      <p>"Where someone works decides what they can see and do."</p>
    </hgroup>
    <button class="primary" on.click={@is_inviting = true}>
      <Icon name={icons.plus}/>"Invite someone"
    </button>
  </header>
  <DataTable table={@table} label="People" class="people-table">
    view cell(row, field) {
      match field {
        "person.place.name" => <Whereabouts
          person={row.person}
          on.move={@moved_id = row.person.id}
        />
        "actions" => <PersonMenu person={row.person} on.move={@moved_id = row.person.id}/>
        else => "{@table.cell_text(row, field)}"
      }
    }
  </DataTable>
  if @is_inviting {
    <InviteDialog places={@places} on.close={@is_inviting = false}/>
  }
  if @everyone.first_where(person => person.id == @moved_id) is some(person) {
    <MoveDialog person={person} places={@places} on.close={@moved_id = none}/>
  }
}

view Whereabouts(person: Person, on.move) {
  <span class="row">
    match person.place.seat {
      :waiting => <button
        class="small"
        aria-label="Give {person.email} a place"
        on.click={on.move()}
      >
        "Give them a place"
      </button>
      :regional_manager => "{person.place.name}"
      :department(_) => <span>{person.place.name}<span class="muted">" · head office"</span></span>
      :store(_) => <span>{person.place.name}<span class="muted">" · store manager"</span></span>
    }
    match person.membership {
      :joined => {}
      :invited => <span class="badge">"Invited"</span>
      :not_sent => <span class="badge warning">"Not sent"</span>
    }
    if person.is_disabled { <span class="badge danger">"Disabled"</span> }
  </span>
}

view PersonMenu(person: Person, on.move) {
  fn set_disabled(is_disabled: Bool) {
    report_ended_invitations(await Server.people.set_disabled(person.id, is_disabled))
  }

  if not person.may_change { return }
  <Menu class="ghost icon" aria-label="Change {person.email}">
    view label() { <Icon name={icons.ellipsis}/> }
    <MenuItem on.click={on.move()}>"Change where they work"</MenuItem>
    <MenuItem on.click={await set_disabled(not person.is_disabled)}>
      if person.is_disabled { "Enable their account" } else { "Disable their account" }
    </MenuItem>
    if person.membership is not :joined {
      <MenuItem on.click={Server.people.withdraw(person.id)}>"Withdraw the invitation"</MenuItem>
    }
  </Menu>
}

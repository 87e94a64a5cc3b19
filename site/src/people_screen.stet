// The secretary's list of accounts. For anyone else the query is refused, and they get the error
// page.
import fields
import icons { Icon }
import extra/data_table { DataTable }
import widgets/menus
import ../../share/legible { set_apart }
import ../../src/libraries { Library }
import ../../src/people { Person }
import ./layout { Shell }
import ./people_forms { InviteDialog, PositionDialog }

data PersonRow { id: Text, name: Text, email: Text, role: Text, library: Text, status: Text }

PersonRow is fields.Fields

fn row_for(person: Person, all_libraries: [Library]) -> PersonRow {
  library = all_libraries.first_where(it => it.id == person.position.library_id)
  PersonRow {
    id: person.id,
    name: set_apart(person.name),
    email: person.email,
    role: person.position.role.title,
    library: set_apart(library?.name else "Consortium office"),
    status: match person.status {
      :active => "Active"
      :invited => "Invited"
      :disabled => "Disabled"
    },
  }
}

view PeopleScreen() at "/people" in Shell {
  live everyone = await Server.people.list()
  live all_libraries = await Server.libraries.list()
  live rows = @everyone.map(person => row_for(person, @all_libraries))
  live columns = [
    data_table.column("name", "Name", cell_class: "wrap person-name"),
    data_table.column("email", "Email"),
    data_table.column("role", "Position", filter: true),
    data_table.column("library", "Library", filter: true),
    data_table.column("status", "Account"),
    data_table.actions_column("Actions"),
  ]
  live table = data_table.table(@rows, row => row.id, @columns, default_sort: "library,role")
  var is_inviting = false
  var changing_id: Text? = none

  <title>"People"</title>
  <header>
    <hgroup>
      <h1>"People"</h1>
      <p>"Staff can look terms up. Only a library's director can act for it."</p>
    </hgroup>
    <button class="primary" on.click={@is_inviting = true}>
      <Icon name={icons.plus}/>"Invite someone"
    </button>
  </header>
  <DataTable table={@table} label="People">
    view cell(row, field) {
      if field != "actions" {
        "{@table.cell_text(row, field)}"
      } else if @everyone.first_where(it => it.id == row.id) is some(person) and not person.is_me {
        <PersonMenu person={person} on.change_position={@changing_id = row.id}/>
      }
    }
  </DataTable>

  if @is_inviting {
    <InviteDialog all_libraries={@all_libraries} on.close={@is_inviting = false}/>
  }
  if @everyone.first_where(it => it.id == @changing_id) is some(person) {
    <PositionDialog person={person} all_libraries={@all_libraries} on.close={@changing_id = none}/>
  }
}

view PersonMenu(person: Person, on.change_position) {
  <menus.Menu aria-label="Change {person.email}" class="ghost icon">
    view label() { <Icon name={icons.ellipsis}/> }
    <menus.MenuItem on.click={on.change_position()}>"Change position"</menus.MenuItem>
    match person.status {
      :active => <menus.MenuItem on.click={await Server.people.set_disabled(person.id, true)}>
        "Disable"
      </menus.MenuItem>
      :disabled => <menus.MenuItem on.click={await Server.people.set_disabled(person.id, false)}>
        "Enable"
      </menus.MenuItem>
      :invited => <menus.MenuItem on.click={await Server.people.cancel_invitation(person.id)}>
        "Cancel invitation"
      </menus.MenuItem>
    }
  </menus.Menu>
}

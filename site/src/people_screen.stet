// The coordinators' table of everyone who works on the site.
import fields
import icons { Icon }
import extra/data_table { DataTable }
import widgets/dialog
import widgets/menus
import ../../src/account
import ../../src/people { Person }
import ../../src/roles { Role }
import ./layout { Shell }
import ./people_forms { InviteDialog, WalkInDialog }

data PersonRow { id: Text, name: Text, email: Text, role: Text, status: Text }

PersonRow is fields.Fields

fn row_for(person: Person) -> PersonRow {
  PersonRow {
    id: person.id,
    name: person.name,
    email: person.email else "",
    role: person.role.name,
    status: status_of(person),
  }
}

fn status_of(person: Person) -> Text {
  if person.email is none { return "Walk-in" }
  if person.is_disabled { return "Disabled" }
  if person.is_invited { "Invited" } else { "Active" }
}

view PeopleScreen() at "/people" in Shell {
  live everyone = await Server.people.list()
  live me = await Server.account.me()
  var is_inviting = false
  var is_adding = false

  <title>"People"</title>
  <header>
    <hgroup><h1>"People"</h1><p>"Everyone who can hold a pass or be made a leader."</p></hgroup>
    <div class="row">
      <button on.click={@is_adding = true}>"Add a walk-in"</button>
      <button class="primary" on.click={@is_inviting = true}>"Invite someone"</button>
    </div>
  </header>
  <PeopleTable everyone={@everyone} is_admin={@me.is_admin}/>
  if @is_adding { <WalkInDialog on.close={@is_adding = false}/> }
  if @is_inviting {
    <InviteDialog is_admin={@me.is_admin} on.close={@is_inviting = false}/>
  }
}

view PeopleTable(everyone: List<Person>, is_admin: Bool) {
  live columns = [
    data_table.column("name", "Name"),
    data_table.column("email", "Email"),
    data_table.column("role", "Role", filter: true, cell_class: "capitalized"),
    data_table.column("status", "Account", filter: true),
    data_table.actions_column("Actions"),
  ]
  live table =
    data_table.table(everyone.map(row_for), row => row.id, @columns, default_sort: "name")

  <DataTable table={@table} label="Everyone">
    view cell(row, field) {
      person = everyone.first_where(it => it.id == row.id) else return
      match field {
        "name" => <strong>{row.name}</strong>
        "actions" => if person.may_change { <PersonMenu person={person} is_admin={is_admin}/> }
        else => "{@table.cell_text(row, field)}"
      }
    }
  </DataTable>
}

view PersonMenu(person: Person, is_admin: Bool) {
  <menus.Menu class="ghost icon small" aria-label="Manage {person.name}">
    view label() { <Icon name={icons.ellipsis}/> }
    if person.email is not none {
      for role in Role.all.filter(it => is_admin and it != person.role) key role {
        <menus.MenuItem on.click={await Server.people.set_role(person.id, role)}>
          "Make {role.name}"
        </menus.MenuItem>
      }
      if person.is_disabled {
        <menus.MenuItem on.click={await Server.people.set_disabled(person.id, false)}>
          "Enable"
        </menus.MenuItem>
      } else {
        <menus.MenuItem on.click={disable(person)}>"Disable"</menus.MenuItem>
      }
    }
    if person.is_invited or person.email is none {
      <menus.MenuItem on.click={remove(person)}>"Remove"</menus.MenuItem>
    }
  </menus.Menu>
}

const leaving_detail = "Any pass of theirs ends now, so make sure that they've put the tool down. "
  + "If they're a leader, they stop being one."

action disable(person: Person) {
  queue if running

  if await dialog.confirm(
    "Disable {person.name}?",
    leaving_detail,
    accept: "Disable",
    is_destructive: true,
  ) {
    await Server.people.set_disabled(person.id, true)
  }
}

action remove(person: Person) {
  queue if running

  if await dialog.confirm(
    "Remove {person.name}?",
    leaving_detail,
    accept: "Remove",
    is_destructive: true,
  ) {
    await Server.people.remove(person.id)
  }
}

// The leads' list of people. For anyone else the query is refused, and they get the error page.
import icons { Icon }
import extra/data_table { DataTable }
import ../../src/people { Account }
import ./layout { Shell }
import ./parts { Initials }
import ./person_forms { AccountMenu, InviteDialog }

view PeopleScreen() at "/people" in Shell {
  live everyone = await Server.people.list()
  live columns = [
    data_table.column("name", "Name", also_shows: ["email"]),
    data_table.column("role", "Role"),
    data_table.column("presence", "Status", filter: true),
    data_table.actions_column("Account"),
  ]
  live table = data_table.table(@everyone, person => person.id, @columns, default_sort: "name")
  var is_inviting = false

  <title>"People"</title>
  <header>
    <hgroup><h1>"People"</h1><p>"Everyone who can be told a credential."</p></hgroup>
    <button class="primary" on.click={@is_inviting = true}>
      <Icon name={icons.user_plus}/>"Invite someone"
    </button>
  </header>
  <DataTable table={@table} label="People">
    view cell(person, field) {
      match field {
        "name" => <NameCell person={person}/>
        "actions" => <AccountMenu person={person}/>
        else => "{@table.cell_text(person, field)}"
      }
    }
  </DataTable>
  if @is_inviting { <InviteDialog on.close={@is_inviting = false}/> }
}

view NameCell(person: Account) {
  <div class="named">
    <Initials name={person.name}/>
    <div><strong>{person.name}</strong><small>{person.email}</small></div>
  </div>
}

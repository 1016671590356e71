// The leads' list of people. For anyone else the query is refused, and they get the error page.
import icons { Icon }
import extra/data_table { DataTable }
import ../../src/people { Account }
import ./layout { Shell }
import ./parts { Initials }
import ./person_forms { InviteDialog }
import ./words

view PeopleScreen() at "/people" in Shell {
  live everyone = await Server.people.list()
  live columns = [
    data_table.column("name", "Name", also_shows: ["email"]),
    data_table.column("role", "Role"),
    data_table.column("presence", "Status", filter: true),
    data_table.column("known_count", "Credentials known"),
  ]
  live table = data_table.table(@everyone, person => person.id, @columns, default_sort: "name")
  var is_inviting = false

  <title>"People"</title>
  <header>
    <hgroup>
      <h1>"People"</h1>
      <p>"Choose someone to see what they know, or to record that they've left."</p>
    </hgroup>
    <button class="primary" on.click={@is_inviting = true}>
      <Icon name={icons.user_plus}/>"Invite someone"
    </button>
  </header>
  <DataTable table={@table} label="People">
    view cell(person, field) {
      match field {
        "name" => <NameCell person={person}/>
        "role" => "{words.role(person.role)}"
        "known_count"
          if person.presence is :left and person.known_count > 0 => <span class="badge danger">
            "{person.known_count} to replace"
          </span>
        else => "{@table.cell_text(person, field)}"
      }
    }
  </DataTable>
  if @is_inviting { <InviteDialog on.close={@is_inviting = false}/> }
}

view NameCell(person: Account) {
  <div class="named">
    <Initials name={person.name}/>
    <div>
      <a class="row-link" href="/people/{person.id}">{person.name}</a><small>{person.email}</small>
    </div>
  </div>
}

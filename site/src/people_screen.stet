// The leads' list of people. For anyone else the query is refused, and they get the error page.
import fields
import icons { Icon }
import extra/data_table { DataTable }
import ../../src/people { Account }
import ./layout { Shell }
import ./parts { Initials }
import ./person_forms { InviteDialog }
import ./words

// The search only reads a row's fields, so the words that the cells draw are fields too.
data Row { person: Account, role: Text, to_replace: Text? }

Row is fields.Fields

fn row_of(person: Account) -> Row {
  has_work = person.presence is :left and person.known_count > 0
  Row {
    person,
    role: words.role(person.role),
    to_replace: if has_work { "{person.known_count} to replace" } else { none },
  }
}

view PeopleScreen() at "/people" in Shell {
  live everyone = await Server.people.list()
  live columns = [
    data_table.column("person.name", "Name", also_shows: ["person.email"]),
    data_table.column("role", "Role"),
    data_table.column("person.presence", "Status", filter: true),
    data_table.column("person.known_count", "Credentials known", also_shows: ["to_replace"]),
  ]
  live rows = @everyone.map(row_of)
  live table = data_table.table(@rows, row => row.person.id, @columns, default_sort: "person.name")
  var is_inviting = false

  <title>"People"</title>
  <header>
    <hgroup>
      <h1>"People"</h1>
      <p>"Choose someone to see what they know, or to record that they've left."</p>
    </hgroup>
    <button class="primary" on.click={@is_inviting = true}>
      <Icon name={icons.user_plus}/>"Invite someone"
    </button>
  </header>
  <DataTable table={@table} label="People">
    view cell(row, field) {
      match field {
        "person.name" => <NameCell person={row.person}/>
        "person.known_count" if row.to_replace is some(badge) => <span class="badge danger">
          {badge}
        </span>
        else => "{@table.cell_text(row, field)}"
      }
    }
  </DataTable>
  if @is_inviting { <InviteDialog on.close={@is_inviting = false}/> }
}

view NameCell(person: Account) {
  <div class="named">
    <Initials name={person.name}/>
    <div>
      <a class="row-link" href="/people/{person.id}">{person.name}</a><small>{person.email}</small>
    </div>
  </div>
}

// Every credential, in a table whose search, filters and order are kept in the address.
import icons { Icon }
import extra/data_table { DataTable, Query }
import ../../src/account
import ../../src/credentials { Entry }
import ./badges { ImpactBadge, StandingBadge, StatusBadge }
import ./catalog_forms { NewCredentialDialog }
import ./layout { Shell }
import ./parts { PersonName }

view CatalogScreen(
  edit search: Text = "",
  edit filter: Text = "",
  edit sort: Text = "",
  edit page: Int = 1,
  edit page_size: Int = 25,
) at "/credentials" in Shell {
  live me = await Server.account.me()
  live catalog = await Server.credentials.list()
  live query = Query {
    search: @search,
    filter: @filter,
    sort: @sort,
    page: @page,
    page_size: @page_size,
  }

  live columns = [
    data_table.column("details.name", "Credential", cell_class: "wrap", also_shows: [
      "details.purpose",
    ]),
    data_table.column("status", "Status", filter: true),
    data_table.column("details.impact", "Impact", filter: true),
    data_table.column("keeper.name", "Keeper", filter: true),
    data_table.column("version", "Version"),
    data_table.column("standing", "Your access", filter: true),
  ]
  live table = data_table.table(
    @catalog,
    entry => entry.id,
    @columns,
    @query,
    default_sort: "status,details.name",
    on.query: (@search, @filter, @sort, @page, @page_size) = value.parts(),
  )
  var is_adding = false

  <title>"Credentials"</title>
  <header>
    <hgroup>
      <h1>"Credentials"</h1>
      <p>
        "The team's shared passwords and keys, by name. The secrets themselves are never kept here."
      </p>
    </hgroup>
    if @me.is_lead {
      <button class="primary" on.click={@is_adding = true}>
        <Icon name={icons.plus}/>"List a credential"
      </button>
    }
  </header>
  <DataTable table={@table} label="Credentials" empty="No credentials have been listed yet.">
    view cell(entry, field) {
      match field {
        "details.name" => <NameCell entry={entry}/>
        "status" => <StatusBadge status={entry.status}/>
        "details.impact" => <ImpactBadge impact={entry.details.impact}/>
        "keeper.name" => <PersonName person={entry.keeper}/>
        "standing" => <StandingBadge standing={entry.standing}/>
        else => "{@table.cell_text(entry, field)}"
      }
    }
  </DataTable>
  if @is_adding { <NewCredentialDialog on.close={@is_adding = false}/> }
}

view NameCell(entry: Entry) {
  <div class="named">
    <div>
      <a class="row-link" href="/credentials/{entry.id}">{entry.details.name}</a>
      <small>{entry.details.purpose}</small>
    </div>
  </div>
}

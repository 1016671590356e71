// Every credential, in a table whose search, filters and order are kept in the address.
import fields
import icons { Icon }
import extra/data_table { DataTable, Query }
import ../../src/account
import ../../src/colleagues { Colleague }
import ../../src/credentials { Details, Entry, Standing, Status }
import ./badges { ImpactBadge, StandingBadge, StatusBadge }
import ./catalog_forms { NewCredentialDialog }
import ./layout { Shell }
import ./parts { PersonName }
import ./words

// The search only reads a row's fields, so the mark after a keeper's name is one too. The others'
// names are in addresses that people may have saved.
data Row {
  id: Text,
  details: Details,
  status: Status,
  keeper: Colleague,
  keeper_mark: Text?,
  version: Int,
  standing: Standing,
}

Row is fields.Fields

fn row_of(entry: Entry) -> Row {
  Entry { id, details, status, keeper, version, standing, .. } = entry
  Row { id, details, status, keeper, keeper_mark: words.left_mark(keeper), version, standing }
}

view CatalogScreen(
  edit search: Text = "",
  edit filter: Text = "",
  edit sort: Text = "",
  edit page: Int = 1,
  edit page_size: Int = 25,
) at "/credentials" in Shell {
  live me = await Server.account.me()
  live catalog = await Server.credentials.list()
  live query = Query {
    search: @search,
    filter: @filter,
    sort: @sort,
    page: @page,
    page_size: @page_size,
  }

  live columns = [
    data_table.column("details.name", "Credential", cell_class: "wrap", also_shows: [
      "details.purpose",
    ]),
    data_table.column("status", "Status", filter: true),
    data_table.column("details.impact", "Impact", filter: true),
    data_table.column("keeper.name", "Keeper", filter: true, also_shows: ["keeper_mark"]),
    data_table.column("version", "Version"),
    data_table.column("standing", "Your access", filter: true),
  ]
  live rows = @catalog.map(row_of)
  live table = data_table.table(
    @rows,
    row => row.id,
    @columns,
    @query,
    default_sort: "status,details.name",
    on.query: (@search, @filter, @sort, @page, @page_size) = value.parts(),
  )
  var is_adding = false

  <title>"Credentials"</title>
  <header>
    <hgroup>
      <h1>"Credentials"</h1>
      <p>
        "The team's shared passwords and keys, by name. The secrets themselves are never kept here."
      </p>
    </hgroup>
    if @me.is_lead {
      <button class="primary" on.click={@is_adding = true}>
        <Icon name={icons.plus}/>"List a credential"
      </button>
    }
  </header>
  <DataTable table={@table} label="Credentials" empty="No credentials have been listed yet.">
    view cell(row, field) {
      match field {
        "details.name" => <NameCell row={row}/>
        "status" => <StatusBadge status={row.status}/>
        "details.impact" => <ImpactBadge impact={row.details.impact}/>
        "keeper.name" => <PersonName person={row.keeper}/>
        "standing" => <StandingBadge standing={row.standing}/>
        else => "{@table.cell_text(row, field)}"
      }
    }
  </DataTable>
  if @is_adding { <NewCredentialDialog on.close={@is_adding = false}/> }
}

view NameCell(row: Row) {
  <div class="named">
    <div>
      <a class="row-link" href="/credentials/{row.id}">{row.details.name}</a>
      <small>{row.details.purpose}</small>
    </div>
  </div>
}

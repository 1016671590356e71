// Fields for choosing people or a credential by typing part of a name.
import text_search
import widgets/combobox { Option }
import ../../src/colleagues { Colleague }
import ../../src/credentials

fn options_for(people: [Colleague], typed: Str) -> List<Option> {
  people
    .filter(person => text_search.contains(person.name, typed))
    .map(person => Option { value: person.id, label: person.name })
}

// Offers those who are on the team, or else those who have left.
pub view PersonField(label: Str, name: HtmlName, hint: Str = "", offers_leavers: Bool = false) {
  live everyone = Server.colleagues.everyone()
  var typed = ""
  live offered = @everyone?.filter(person => (person.left_at is not none) == offers_leavers)

  <Picker
    label={label}
    name={name}
    hint={hint}
    options={@offered.map(people => options_for(people, @typed))}
    no_options="Nobody matches."
    typed={edit @typed}
  />
}

// `typed` is what's in the field and hasn't been picked, which the form mustn't ignore.
pub view PeopleField(label: Str, edit chosen: List<Option>, edit typed: Text) {
  live everyone = Server.colleagues.everyone()
  live offered = @everyone?.filter(person => person.left_at is none)

  <div class="picker">
    <label for="people">{label}</label>
    <combobox.MultiSelect
      id="people"
      chosen={@chosen}
      options={@offered.map(people => options_for(people, @typed))}
      placeholder="Type a name"
      no_options="Nobody matches."
      on.search={@typed = value}
      on.change={@chosen = value}
    />
  </div>
}

// Offers the credentials that are in use, apart from this one.
pub view HolderField(id: Text) {
  live catalog = Server.credentials.list()
  var typed = ""
  live offered = @catalog?.filter(entry => {
    entry.id != id
      and entry.status is not :retired
      and text_search.contains(entry.details.name, @typed)
  })

  <Picker
    label="Holder"
    name="holder_id"
    options={@offered?.map(entry => Option { value: entry.id, label: entry.details.name })}
    no_options="No credential matches."
    typed={edit @typed}
  />
}

// A required choice of one. `options` are those that match `typed`, or none until they've come.
view Picker(
  label: Str,
  name: HtmlName,
  options: List<Option>?,
  no_options: Str,
  edit typed: Text,
  hint: Str = "",
) {
  <div class="picker">
    <label for={name}>{label}</label>
    <combobox.SearchableSelect
      id={name}
      name={name}
      required
      options={options}
      placeholder="Type a name"
      no_options={no_options}
      on.search={@typed = value}
    />
    if not hint.is_empty() { <small class="muted">{hint}</small> }
  </div>
}

// Fields for choosing people by typing part of a name.
import text_search
import widgets/combobox { Option }
import ../../src/colleagues { Colleague }

fn options_for(people: [Colleague], typed: Str) -> List<Option> {
  people
    .filter(person => text_search.contains(person.name, typed))
    .map(person => Option { value: person.id, label: person.name })
}

// Offers those who are on the team, or else those who have left.
pub view PersonField(label: Str, name: HtmlName, hint: Str = "", offers_leavers: Bool = false) {
  live everyone = Server.colleagues.everyone()
  var typed = ""
  live offered = @everyone?.filter(person => (person.left_at is not none) == offers_leavers)

  <div class="picker">
    <label for={name}>{label}</label>
    <combobox.SearchableSelect
      id={name}
      name={name}
      required
      options={@offered.map(people => options_for(people, @typed))}
      placeholder="Type a name"
      no_options="Nobody matches."
      on.search={@typed = value}
    />
    if not hint.is_empty() { <small class="muted">{hint}</small> }
  </div>
}

// `typed` is what's in the field and hasn't been picked, which the form mustn't ignore.
pub view PeopleField(label: Str, edit chosen: List<Option>, edit typed: Text) {
  live everyone = Server.colleagues.everyone()
  live offered = @everyone?.filter(person => person.left_at is none)

  <div class="picker">
    <label for="people">{label}</label>
    <combobox.MultiSelect
      id="people"
      chosen={@chosen}
      options={@offered.map(people => options_for(people, @typed))}
      placeholder="Type a name"
      no_options="Nobody matches."
      on.search={@typed = value}
      on.change={@chosen = value}
    />
  </div>
}

// The names of people and of credentials. Each is picked by its name, so no two may look alike.
part of state

table Named  | clash: Str {
  person     | "Someone already has that name. Add an initial to tell them apart."
  credential | "Another credential already has that name."
}

fn State.check_name_is_free(self, kind: Named, id: Str, name: Str) {
  if @has_namesake(kind, id, name) { fail calls.invalid(kind.clash, field: "name") }
}

fn State.has_namesake(self, kind: Named, id: Str, name: Str) -> Bool {
  names = match kind {
    :person => @people.all().map(row => (row.key(), Text(row.value().name)))
    :credential => @credentials.all().map(row => (row.key(), Text(row.value().name)))
  }

  wanted = folded(name)
  names.any(((other_id, other)) => other_id != id and folded(other) == wanted)
}

// Names fold alike if they differ only in case, in spacing or in characters that Unicode says to
// ignore. The indexes in rows.stet don't use this, since names that are already saved may differ in
// just that way.
fn folded(name: Str) -> Text {
  var kept = ""
  for c in name.chars {
    if not unicode.is_default_ignorable(c) { kept.push_char(c) }
  }

  unicode.name_key(unicode.words(kept).join(" "))
}

pub fn State.rename_person(edit self, id: Str, name: Name) {
  person = @find_person(id)
  @check_name_is_free(:person, id, name)
  @people.put(id, Person { ..person, name })
}

// A lead who comes from the server's settings has only an address, until they rename themselves.
pub fn State.add_unnamed_lead(edit self, tx: Tx, id: Str) {
  require tx.role >= Role.lead.rank()

  var name: Name = "Security lead", number = 1
  while @has_namesake(:person, id, name) {
    number += 1
    name = "Security lead {number}"
  }

  @people.insert(id, Person { name })
}

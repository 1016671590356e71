// These tests break each rule on purpose. The mutations never do, so nothing else would notice if
// one were weakened.

fn sample_state() -> State {
  var sample = State {}
  for id in ["lea", "kim", "ann", "bo"] { sample.people.insert(id, Person { name: id }) }
  sample
}

// Returns the name of the rule that this edit breaks, if it breaks one. Lea is the only lead.
fn broken_by(user_id: Str, make_edit: fn(edit State)) -> Text? {
  (before, role) = (sample_state(), if user_id == "lea" { Role.lead } else { Role.engineer })
  var after = copy before, tx = saved_state.fake_tx(user_id, Moment.epoch(), role.rank())
  make_edit(edit after)
  saved_state.run_rules(before, after, edit tx)
  tx.broken_rule.map(rule => "{rule.text()}")
}

test "only a lead can change who is on the team" {
  expect broken_by("lea", db => db.people.put("cy", Person { name: "Cy" })) is none
  expect broken_by("ann", db => db.people.put(each("ann", "cy"), Person { name: "Cy" }))
    == "only a lead can change who is on the team"
}

test "each lead who comes from the settings gets a name of their own" {
  var db = State {}
  for id in ["1", "2"] { db.add_unnamed_lead(id) }
  expect db.people.all().values().map(it => it.name) == ["Security lead", "Security lead 2"]
}

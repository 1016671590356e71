test "each lead who comes from the settings gets a name of their own" {
  var db = State {}
  tx = saved_state.fake_tx("lea", Moment.epoch(), Role.lead.rank())
  for id in ["1", "2"] { db.add_unnamed_lead(tx, id) }
  expect db.people.all().values().map(it => it.name) == ["Security lead", "Security lead 2"]
}

test "a person's or a credential's name is refused exactly when it reads as another's" {
  gap = each(" ", "   ", "\t", "\n", "\u{a0}", " \u{200b} ", "-", "")
  unseen = each("", "\u{200b}", "\u{ad}", "\u{200e}")
  name = Name.of("RE{unseen}NE\u{301}{gap}lee{unseen}") else panic("it's short")
  is_same = gap is not "-" | ""

  var db = sample_state(), tx = saved_state.fake_tx("lea", Moment.epoch(), Role.lead.rank())
  db.add_invitee("rene", "René Lee")
  _ = db.list_credential(edit tx, kept_by_kim("René Lee"))
  var refusal = ""
  {
    match each(0..4) {
      0 => db.add_invitee("other", name)
      1 => db.rename_person("ann", name)
      2 => _ = db.list_credential(edit tx, kept_by_kim(name))
      else => db.describe_credential(tx, "vpn", name, "", :high)
    }
  } catch e {
    refusal = e.message
  }

  expect refusal.contains("already has that name") == is_same and refusal.is_empty() != is_same
}

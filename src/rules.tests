// These tests break each rule on purpose. The mutations never do, so nothing else would notice if
// one were weakened.

fn change_vpn(edit db: State, change: fn(edit Credential)) {
  _ = db.credentials.update("vpn", change)
}

// Returns the name of the rule that this edit breaks, if it breaks one. Lea is the only lead.
// `logged` is what the same change adds to the VPN's history.
fn broken_by(user_id: Str, make_edit: fn(edit State), logged: [Deed] = []) -> Text? {
  (before, role) = (sample_with_safe(), if user_id == "lea" { Role.lead } else { Role.engineer })
  var after = copy before, tx = saved_state.fake_tx(user_id, Moment.epoch(), role.rank())
  make_edit(edit after)
  for deed in logged { after.log(tx, "vpn", deed) }
  saved_state.run_rules(before, after, edit tx)
  tx.broken_rule.map(rule => "{rule.text()}")
}

test "only a lead can change who is on the team" {
  expect broken_by("lea", db => db.people.put("cy", Person { name: "Cy" })) is none
  expect broken_by("ann", db => db.people.put(each("ann", "cy"), Person { name: "Cy" }))
    == "only a lead changes the team or the catalog"
}

test "only a lead can send or end a link" {
  expect broken_by("lea", db => db.end_link("bo")) is none
  expect broken_by("ann", db => db.invitees.put("bo", Invitee {
    has_ended_link: each(false, true),
  })) == "only a lead changes the team or the catalog"
}

test "only a lead can list a credential, edit it or name its keeper" {
  rule = "only a lead changes the team or the catalog"
  expect broken_by("lea", db => change_vpn(edit db, vpn => { vpn.name = "Wi-Fi" })) is none
  expect broken_by("kim", db => change_vpn(edit db, vpn => { vpn.name = "Wi-Fi" })) == rule
  expect broken_by("kim", db => change_vpn(edit db, vpn => { vpn.impact = :normal })) == rule
  expect broken_by("kim", db => change_vpn(edit db, vpn => { vpn.keeper_id = "ann" })) == rule
  expect broken_by("kim", db => db.credentials.insert("wifi", kept_by_kim("Wi-Fi"))) == rule
}

test "nobody can be untold" {
  (rule, later) = ("nobody can be untold", Receipt { at: Moment.epoch() + 1h })
  expect broken_by(each("lea", "kim"), db => db.receipts.remove(("vpn", 1, "kim"))) == rule
  expect broken_by("kim", db => db.receipts.put(("vpn", 2, "kim"), later)) == rule
  expect broken_by(each("lea", "kim"), db => db.readings.remove(("vpn", 1, "ann"))) == rule
  expect broken_by("lea", db => db.history.remove(("vpn", 0))) == rule
  expect broken_by("lea", db => db.credentials.remove("vpn")) == rule
  expect broken_by("lea", db => db.people.remove(each("kim", "dee", "eve"))) == rule
  expect broken_by("lea", db => db.absences.remove(("eve", 0))) == rule
  expect broken_by("lea", db => db.absences.put(("eve", 0), Absence {
    ..ended_by_lea(),
    back_by_id: "kim",
  })) == rule

  expect broken_by("lea", db => db.people.remove("bo")) is none
}

test "only its keeper records a handover" {
  expect broken_by("kim", db => put_receipt(edit db, "ann", 2), logged: [:handed_over(["ann"])])
    is none
  expect broken_by(each("lea", "ann", ""), db => put_receipt(edit db, "ann", 2))
    == "only its keeper records a handover"
}

test "only the current version is handed over" {
  expect broken_by("kim", db => put_receipt(edit db, "ann", each(1, 3)))
    == "only the current version is handed over"
}

fn move_to_version(edit db: State, version: Int) {
  change_vpn(edit db, vpn => { vpn.version = version })
  if version > 2 { put_receipt(edit db, "kim", version) }
}

test "only its keeper moves a credential on, one version at a time" {
  rule = "only its keeper moves a credential on, one version at a time"
  expect broken_by("kim", db => move_to_version(edit db, 3), logged: [:replaced]) is none
  expect broken_by("kim", db => move_to_version(edit db, each(1, 4))) == rule
  expect broken_by("lea", db => change_vpn(edit db, vpn => { vpn.version = 3 })) == rule
  expect broken_by("lea", db => change_vpn(edit db, vpn => { vpn.is_retired = true })) == rule
}

test "only its keeper decides who has access" {
  rule = "only its keeper decides who has access"
  request = Need.requested(Request { reason: "", at: Moment.epoch() })
  expect broken_by("kim", db => db.needs.put(("vpn", "ann"), :granted)) is none
  expect broken_by("ann", db => db.needs.put(("vpn", "ann"), request)) is none
  expect broken_by("bo", db => db.needs.put(("vpn", "ann"), request)) == rule
  expect broken_by("lea", db => db.needs.put(("vpn", "ann"), :declined(""))) == rule
  expect broken_by(each("ann", "lea"), db => db.needs.put(("vpn", "ann"), :granted)) == rule
}

test "someone who has left changes nothing" {
  expect broken_by("dee", _ => {}) == "someone who has left changes nothing"
}

test "a link that has ended lets nobody in" {
  var db = sample_state(), tx = saved_state.fake_tx("bo", Moment.epoch())
  db.end_link("bo")
  saved_state.run_rules(db, db, edit tx)
  expect tx.broken_rule.map(rule => "{rule.text()}") == "This link has been used or has expired."
}

fn make_lea_keeper(edit db: State, knows: Bool = true, has_access: Bool = true) {
  change_vpn(edit db, vpn => { vpn.keeper_id = "lea" })
  if knows { put_receipt(edit db, "lea", 2) }
  if has_access { db.needs.put(("vpn", "lea"), :granted) }
}

test "a change of keeper, a replacement or a retirement adds its line of history" {
  rule = "a change of keeper, a replacement or a retirement adds its line of history"
  wrong: List<Deed> = each([], [:edited], [:keeper_named("ann")], [:restored])
  expect broken_by("lea", db => make_lea_keeper(edit db), logged: wrong) == rule
  expect broken_by("kim", db => move_to_version(edit db, 3), logged: wrong) == rule
  expect broken_by(
    "kim",
    db => change_vpn(edit db, vpn => { vpn.is_retired = true }),
    logged: wrong,
  ) == rule
  expect broken_by("lea", db => make_lea_keeper(edit db), logged: [:keeper_named("lea")]) is none

  // This line is in the wrong credential's history.
  expect broken_by("lea", db => db.credentials.insert("wifi", kept_by_kim("Wi-Fi")), logged: [
    :listed("kim"),
  ]) == rule
}

test "a handover adds its line of history" {
  wrong: List<Deed> =
    each([], [:edited], [:handed_over(["bo"])], [:handed_over_late("dee")], [:replaced])
  expect broken_by("kim", db => put_receipt(edit db, "ann", 2), logged: wrong)
    == "a handover adds its line of history"
}

test "one change may add several lines of history" {
  both: List<Deed> = [:replaced, :handed_over(["ann"])]
  broken = broken_by("kim", db => {
    move_to_version(edit db, 3)
    put_receipt(edit db, "ann", 3)
  }, logged: both)

  expect broken is none
}

test "a line of history says who did it, when, and to which version" {
  honest = Event { at: Moment.epoch(), by_id: "lea", version: 2, deed: :edited, serial: 2 }
  forged = each(
    Event { ..honest, by_id: "kim" },
    Event { ..honest, at: honest.at + 1h },
    Event { ..honest, version: 1 },
  )
  expect broken_by("lea", db => db.history.insert(("vpn", 1), honest)) is none
  expect broken_by("lea", db => db.history.insert(("vpn", 1), forged))
    == "a line of history says who did it, when, and to which version"
}

const on_record = "a departure or a return stays on record, with who made it and when"

test "a departure has the lead who made it and its time, and keeps them" {
  honest = Person { name: "bo", left_at: Moment.epoch(), left_by_id: "lea", left_serial: 2 }
  forged = each(
    Person { ..honest, left_by_id: none },
    Person { ..honest, left_by_id: "kim" },
    Person { ..honest, left_at: Moment.epoch() + 1h },
  )
  expect broken_by("lea", db => db.people.put("bo", honest)) is none
  expect broken_by("lea", db => db.people.put("bo", forged)) == on_record

  rewritten =
    each(Person { ..honest, name: "dee" }, Person { name: "dee", left_at: Moment.epoch() + 1h })
  expect broken_by("lea", db => db.people.put("dee", rewritten)) == on_record
}

fn bring_dee_back(edit db: State, saved: [Absence]) {
  db.people.put("dee", Person { name: "dee" })
  for number, absence in saved { db.absences.insert(("dee", number), absence) }
}

test "a return keeps the departure as it was, and has the lead who made it and its time" {
  (honest, later) = (ended_by_lea(), Moment.epoch() + 1h)
  forged: List<Absence> = each(
    [],
    [Absence { ..honest, left_at: later }],
    [Absence { ..honest, left_by_id: "lea" }],
    [Absence { ..honest, back_at: later }],
    [Absence { ..honest, back_by_id: "kim" }],
  )
  expect broken_by("lea", db => bring_dee_back(edit db, [honest])) is none
  expect broken_by("lea", db => bring_dee_back(edit db, forged)) == on_record
}

test "only a return adds an absence" {
  (rule, absence) = ("only a return adds an absence", ended_by_lea())
  expect broken_by("lea", db => db.absences.insert((each("bo", "dee"), 0), absence)) == rule
  expect broken_by("lea", db => bring_dee_back(edit db, [absence, absence])) == rule
}

// Stores the VPN's password in this holder, and says so in these histories.
fn store_vpn(edit db: State, by_id: Str, holder_id: Text, logged_in: [Text]) {
  tx = saved_state.fake_tx(by_id, Moment.epoch())
  db.placements.insert((holder_id, "vpn"), Placement { at: tx.now, serial: db.next_serial() })
  db.note_readings(tx, "vpn")
  for id in logged_in { db.log(tx, id, :stored("vpn", holder_id)) }
}

test "only its keeper stores a credential or takes it out" {
  (both, other) = (["vpn", "safe"].map(id => Text(id)), each("lea", "ann"))
  expect broken_by("kim", db => store_vpn(edit db, "kim", "safe", both)) is none
  expect broken_by(other, db => store_vpn(edit db, other, "safe", both))
    == "only its keeper stores a credential or takes it out"
  expect broken_by(other, db => db.placements.remove(("drawer", "vpn")))
    == "only its keeper stores a credential or takes it out"
}

test "storing or taking out adds a line to both histories" {
  logged_in: List<Text> = each([], ["vpn"], ["safe"])
  expect broken_by("kim", db => store_vpn(edit db, "kim", "safe", logged_in))
    == "storing or taking out adds a line to both histories"
  expect broken_by("kim", db => db.placements.remove(("drawer", "vpn")), logged: [
    :taken_out("vpn", "drawer"),
  ]) == "storing or taking out adds a line to both histories"
}

test "nothing is stored inside itself" {
  expect broken_by("kim", db => store_vpn(edit db, "kim", "vpn", ["vpn"]))
    == "nothing is stored inside itself"
}

test "a version is only read through a holder that's open" {
  (rule, reading) =
    ("a version is only read through a holder that's open", Reading { at: Moment.epoch() })
  expect broken_by("kim", db => db.readings.insert(("vpn", 2, "ann"), reading)) == rule

  forged: ReceiptKey = each(("vpn", 2, "bo"), ("vpn", 3, "ann"), ("safe", 1, "kim"))
  expect broken_by("kim", db => {
    store_vpn(edit db, "kim", "safe", ["vpn", "safe"])
    db.readings.insert(forged, reading)
  }) == rule
}

test "a row's serial puts it after those of earlier changes" {
  (at, serial, row) = (Moment.epoch(), each(0, 1, 2, 4), each(0..5))
  broken = match row {
    0 => broken_by("kim", db => {
      db.history.insert(("vpn", 1), Event { at, by_id: "kim", version: 2, deed: :edited, serial })
    })
    1 => broken_by(
      "kim",
      db => db.receipts.insert(("vpn", 2, "ann"), Receipt { at, serial }),
      logged: [:handed_over(["ann"])],
    )
    2 | 3 => broken_by("kim", db => {
      store_vpn(edit db, "kim", "safe", ["vpn", "safe"])
      if row == 2 { db.placements.put(("safe", "vpn"), Placement { at, serial }) }
      if row == 3 { db.readings.put(("vpn", 2, "ann"), Reading { at, serial }) }
    })
    else => broken_by("lea", db => {
      db.people.put("bo", Person {
        name: "bo",
        left_at: at,
        left_by_id: "lea",
        left_serial: serial,
      })
    })
  }

  // The sample has one line of history.
  expect broken
    == if serial == 2 { none } else { "a row's serial puts it after those of earlier changes" }
}

test "a keeper knows what they keep" {
  expect broken_by("lea", db => make_lea_keeper(edit db, knows: false), logged: [
    :keeper_named("lea"),
  ]) == "a keeper knows what they keep"
}

test "a keeper has access to what they keep" {
  rule = "a keeper has access to what they keep"
  expect broken_by("kim", db => db.needs.remove(("vpn", "kim"))) == rule
  expect broken_by("kim", db => db.needs.put(("vpn", "kim"), :declined(""))) == rule
  expect broken_by("lea", db => make_lea_keeper(edit db, has_access: false), logged: [
    :keeper_named("lea"),
  ]) == rule
}

test "a receipt is for a real person" {
  expect broken_by("kim", db => put_receipt(edit db, "nobody", 2), logged: [
    :handed_over(["nobody"]),
  ]) == "a receipt is for a real person and version"
}

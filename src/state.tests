// States that are built by hand, for the tests of this module's parts and of long histories.

// Kim keeps the VPN's password, which is at version 2. Dee has left, and Eve has left and come
// back.
fn sample_state() -> State {
  var sample = State {}
  for id in ["lea", "kim", "ann", "bo", "eve"] { sample.people.insert(id, Person { name: id }) }
  sample.people.insert("dee", Person { name: "dee", left_at: Moment.epoch() })
  sample.absences.insert(("eve", 0), ended_by_lea())
  sample.credentials.insert("vpn", Credential { ..kept_by_kim("VPN"), version: 2 })
  for version in 1..=2 { put_receipt(edit sample, "kim", version) }
  sample.needs.insert(("vpn", "kim"), :granted)
  sample.history.insert(("vpn", 0), Event {
    at: Moment.epoch(),
    by_id: "kim",
    version: 2,
    deed: :replaced,
  })

  sample
}

// The same, and Ann keeps the safe's code. She could have read the VPN's first version, and still
// keeps a retired holder of it.
fn sample_with_safe() -> State {
  var sample = sample_state()
  sample.credentials.insert("safe", Credential { ..kept_by_kim("Safe"), keeper_id: "ann" })
  put_receipt(edit sample, "ann", 1, credential_id: "safe")
  sample.needs.insert(("safe", "ann"), :granted)
  retired = Credential { ..kept_by_kim("Drawer"), keeper_id: "ann", is_retired: true }
  sample.credentials.insert("drawer", retired)
  put_receipt(edit sample, "ann", 1, credential_id: "drawer")
  sample.needs.insert(("drawer", "ann"), :granted)
  sample.placements.insert(("drawer", "vpn"), Placement { at: Moment.epoch() })
  sample.readings.insert(("vpn", 1, "ann"), Reading { at: Moment.epoch() })
  sample
}

fn kept_by_kim(name: Name) -> Credential {
  Credential { name, purpose: "", impact: :high, keeper_id: "kim", version_since: Moment.epoch() }
}

fn ended_by_lea() -> Absence {
  Absence { left_at: Moment.epoch(), left_by_id: none, back_at: Moment.epoch(), back_by_id: "lea" }
}

fn put_receipt(edit db: State, person_id: Str, version: Int, credential_id: Str = "vpn") {
  receipt = Receipt { at: Moment.epoch(), serial: db.next_serial() }
  db.receipts.put((credential_id, version, person_id), receipt)
}

// The sample, after someone has done the same thing to the VPN very many times.
pub fn with_long_history(deed: Deed) -> State {
  var db = sample_state()
  tx = saved_state.fake_tx("kim", Moment.epoch() + 1h)
  for _ in 0..20_000 { db.log(tx, "vpn", deed) }

  db
}

// The same, if Kim had first retired the VPN.
pub fn with_old_retirement(later_deed: Deed) -> State {
  var db = sample_state()
  tx = saved_state.fake_tx("kim", Moment.epoch() + 1h)
  db.retire(tx, "vpn", 2)
  for _ in 0..20_000 { db.log(tx, "vpn", later_deed) }

  db
}

// Who knows each credential, and whether it's exposed. Neither is saved. They're worked out from
// the receipts each time, so they can't fall behind.
part of state

fn State.who_knows(self, id: Text) -> List<Text> {
  claim every person_id: Text { result.has(person_id) == @received_current(person_id, id) }

  version = @credentials.get(id)?.current_version() else return []
  @receipts.all().under((id, version)).keys().map(key => key.2)
}

// A credential is exposed if this isn't empty. Whether someone still has access plays no part.
fn State.leavers_who_know(self, id: Text) -> List<Text> {
  claim every person_id: Text {
    result.has(person_id) == (@is_leaver(person_id) and @received_current(person_id, id))
  }

  @who_knows(id).filter(person_id => @has_left(person_id))
}

// Returns when they were given the version that's in use now, if they were.
fn State.known_since(self, id: Str, person_id: Str) -> Moment? {
  version = try @credentials.get(id)?.current_version()
  @receipts.get((id, version, person_id))?.at
}

// ## Harm that must never happen
// Nothing calls these. They're here to be proved.

// Someone who is about to leave can't get a credential off their list by giving it up first.
pub fn giving_up_hides_nothing(edit db: State, tx: Tx, id: Text, person_id: Text) -> Bool
    fails nothing {
  claim result

  if not db.who_knows(id).has(person_id) { return true }
  db.end_access(tx, id, person_id) catch _ { return true }
  db.record_departure(tx, person_id) catch _ { return true }
  db.leavers_who_know(id).has(person_id)
}

// A keeper is never told to give the new version to someone whom it's meant to shut out.
pub fn no_leaver_gets_the_new_version(db: State, id: Text, person_id: Text) -> Bool fails nothing {
  claim result

  not (db.leavers_who_know(id).has(person_id) and db.who_will_need(id).has(person_id))
}

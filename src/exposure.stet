// Who knows each credential. It's worked out from the receipts each time, so it can't fall behind.
part of state

// Whether this person was given the version that's in use now.
spec fn State.received_current(self, person_id: Text, id: Text) -> Bool {
  @credentials.row(id) is some(credential)
    and not credential.is_retired
    and @receipts.row((id, credential.version, person_id)) is not none
}

fn State.who_knows(self, id: Text) -> List<Text> {
  claim every person_id: Text { result.has(person_id) == @received_current(person_id, id) }

  version = @credentials.get(id)?.current_version() else return []
  @receipts.all().under((id, version)).keys().map(key => key.2)
}

// Returns when they were given the version that's in use now, if they were.
fn State.known_since(self, id: Str, person_id: Str) -> Moment? {
  version = try @credentials.get(id)?.current_version()
  @receipts.get((id, version, person_id))?.at
}

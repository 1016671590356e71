// Which credentials are stored inside which. The one that holds another is its holder.
part of state

fn State.holders_of(self, id: Text) -> List<Text> {
  @placements.all_with_key(it => it.content, id).keys().map(place => place.0)
}

fn State.places_in(self, holder_id: Text) -> List<Place> {
  @placements.all().under(holder_id).keys()
}

fn State.contents_of(self, holder_id: Text) -> List<Text> {
  @places_in(holder_id).map(place => place.1)
}

// This credential, and all that's stored in it at any depth. With `skips_retired`, that leaves out
// what can only be reached by opening a retired one.
fn State.within(self, id: Text, skips_retired: Bool = false) -> Set<Text> {
  var found = Set<Text>(), pending: List<Text> = [id]
  while pending.pop() is some(next_id) {
    if found.has(next_id) { continue }
    found.add(next_id)
    if skips_retired and @credentials.get(next_id)?.is_retired == true { continue }
    pending.extend(@contents_of(next_id))
  }

  found
}

pub fn State.store_in(edit self, tx: Tx, id: Text, holder_id: Text) {
  (credential, holder) = (@kept_credential(tx, id), @find_credential(holder_id))
  if credential.is_retired { fail calls.invalid("{credential.name} has been retired.") }
  if holder.is_retired { fail calls.invalid("{holder.name} has been retired.") }
  if holder_id == id {
    fail calls.invalid("{credential.name} can't be stored in itself.")
  }

  // A loop through a retired credential would come alive when that was put back in use.
  if @within(id).has(holder_id) {
    fail calls.invalid("That would make a loop, since {holder.name} is inside {credential.name}.")
  }

  if @placements.has((holder_id, id)) { return }
  @placements.insert((holder_id, id), Placement { at: tx.now })
  @note_readings(tx, id)
  @log(tx, id, :stored(id, holder_id))
  @log(tx, holder_id, :stored(id, holder_id))
}

pub fn State.take_out(edit self, tx: Tx, id: Text, holder_id: Text) {
  _ = @kept_credential(tx, id)
  if not @placements.has((holder_id, id)) { return }
  @placements.remove((holder_id, id))
  @log(tx, id, :taken_out(id, holder_id))
  @log(tx, holder_id, :taken_out(id, holder_id))
}

// Which credentials are stored inside which. The one that holds another is its holder.
part of state

fn State.holders_of(self, id: Text) -> List<Text> {
  claim every holder_id: Text { result.has(holder_id) == @is_stored((holder_id, id)) }

  @placements.all_with_key(it => it.content, id).keys().map(place => place.0)
}

fn State.places_in(self, holder_id: Text) -> List<Place> {
  claim every place: Place {
    result.has(place) == (place.0 == holder_id and @is_stored(place))
  }

  @placements.all().under(holder_id).keys()
}

fn State.contents_of(self, holder_id: Text) -> List<Text> {
  claim every id: Text { result.has(id) == @is_stored((holder_id, id)) }

  @places_in(holder_id).map(place => place.1)
}

// This credential, and all that's stored in it at any depth. With `skips_retired`, that leaves out
// what can only be reached by opening a retired one.
fn State.within(self, id: Text, skips_retired: Bool = false) -> Set<Text> {
  claim result.has(id) and @has_its_contents(result, skips_retired)
  claim every inner_id: Text {
    result.has(inner_id) == @is_within(inner_id, id, skips_retired)
  }

  var found = Set<Text>(), pending: List<Text> = [id]
  while pending.pop() is some(next_id) {
    invariant found.has(id) or pending.has(id)
    invariant every inner_id: Text {
      if found.has(inner_id) or pending.has(inner_id) { @is_within(inner_id, id, skips_retired) }
    }

    invariant every place: Place {
      if @is_stored(place) and found.has(place.0) {
        found.has(place.1)
          or pending.has(place.1)
          or (skips_retired and @credentials.row(place.0)?.is_retired == true)
      }
    }

    if found.has(next_id) { continue }
    found.add(next_id)
    if skips_retired and @credentials.get(next_id)?.is_retired == true { continue }
    pending.extend(@contents_of(next_id))
  }

  found
}

// What someone who is given this credential could read with it, at any depth.
fn State.opened_ids(self, id: Text) -> List<Text> {
  @within(id, skips_retired: true).into_list().filter(it => it != id)
}

// What was taken directly out of the latest version, is still as it was then, and isn't opened by
// it now.
fn State.taken_out_ids(self, holder_id: Text) -> List<Text> {
  claim every id: Text {
    result.has(id)
      == (@has_parted_at_latest((holder_id, id))
        and not @is_within(id, holder_id, skips_retired: true))
  }

  opened = @within(holder_id, skips_retired: true)
  @partings_of(holder_id)
    .into_list()
    .filter(it => it.0 == holder_id and not opened.has(it.1) and @partings_of(it.1).has(it))
    .map(place => place.1)
}

// What has been taken out of this credential, or it out of, since it was last replaced.
fn State.partings_of(self, id: Text) -> Set<Place> {
  claim every place: Place { result.has(place) == @tells_of_taking_out(id, place) }

  version = @credentials.get(id)?.version else return Set()
  var places = Set<Place>()
  for row in @history.all_with_key(it => it.partings, (id, version)) {
    invariant every place in places { @tells_of_taking_out(id, place) }
    invariant every number: Int {
      if @history.row((id, number)) is some(line)
          and line.version == version
          and line.deed is :taken_out(content_id, holder_id) {
        places.has((holder_id, content_id)) or _rest.rows_left().get((id, number)) is not none
      }
    }

    if row.value().deed is :taken_out(content_id, holder_id) { places.add((holder_id, content_id)) }
  }

  places
}

pub fn State.store_in(edit self, tx: Tx, id: Text, holder_id: Text) {
  (credential, holder) = (@kept_credential(tx, id), @find_credential(holder_id))
  check_in_use(credential)
  check_in_use(holder)
  if holder_id == id {
    fail calls.invalid("{credential.name} can't be stored in itself.")
  }

  // A loop through a retired credential would come alive when that was put back in use.
  if @within(id).has(holder_id) {
    fail calls.invalid("That would make a loop, since {holder.name} is inside {credential.name}.")
  }

  if @placements.has((holder_id, id)) { return }
  @placements.insert((holder_id, id), Placement { at: tx.now, serial: @next_serial() })
  @note_readings(tx, id)
  @log(tx, id, :stored(id, holder_id))
  @log(tx, holder_id, :stored(id, holder_id))
}

pub fn State.take_out(edit self, tx: Tx, id: Text, holder_id: Text) {
  _ = @kept_credential(tx, id)
  _ = @find_credential(holder_id)
  if not @placements.has((holder_id, id)) { return }
  @placements.remove((holder_id, id))
  @log(tx, id, :taken_out(id, holder_id))
  @log(tx, holder_id, :taken_out(id, holder_id))
}

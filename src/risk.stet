// Who could have read each credential through a holder, and whether that puts it at risk. A reading
// is saved by the change that makes it possible, since it outlasts what caused it. Being at risk is
// never saved, and is worked out from the readings each time.
part of state

// This follows every change that could let someone read more: a new receipt, version or holder for
// this credential, or its being put back in use.
fn State.note_readings(edit self, tx: Tx, id: Text) {
  claim @adds_only_true_readings(old self)
  claim every place: Place {
    if place.0 == id or place.1 == id or (old self).has_readings_at(place) {
      @has_readings_at(place)
    }
  }

  spec earlier = self
  var pending = @holders_of(id).map(holder_id => (holder_id, id)) + @places_in(id)
  while pending.pop() is some(place) {
    invariant @adds_only_true_readings(earlier)
    invariant every waiting in pending { @is_stored(waiting) }
    invariant every other: Place {
      if other.0 == id or other.1 == id or earlier.has_readings_at(other) {
        @has_readings_at(other) or pending.has(other)
      }
    }

    if @note_readings_at(tx, place) { pending.extend(@places_in(place.1)) }
  }
}

// Whoever can open the holder can read the latest version of what's in it, even if that's retired.
// Returns whether any of them couldn't before.
fn State.note_readings_at(edit self, tx: Tx, place: Place) -> Bool {
  proved require @is_stored(place)
  claim @adds_only_true_readings(old self)
  claim every other: Place {
    if other == place or (old self).has_readings_at(other) {
      @has_readings_at(other) or (result and other.0 == place.1)
    }
  }

  (holder_id, id) = place
  version = @credentials.get(id)?.version else panic("only a listed credential is stored")
  openers = @who_knows(holder_id) + @who_could_have_read(holder_id)
  newcomers = openers.filter(person_id => not @readings.has((id, version, person_id)))
  spec earlier = self
  for done, person_id in newcomers {
    invariant every key: ReceiptKey {
      if key.0 == id and key.1 == version and newcomers[..done].has(key.2) {
        @has_reading(key)
      } else {
        identical(@readings.row(key), earlier.readings.row(key))
      }
    }

    @readings.put((id, version, person_id), Reading { at: tx.now, serial: @next_serial() })
  }

  not newcomers.is_empty()
}

// This is about the current version, and includes those who received it as well.
fn State.who_could_have_read(self, id: Text) -> List<Text> {
  claim every person_id: Text { result.has(person_id) == @could_read_current(person_id, id) }

  version = @credentials.get(id)?.current_version() else return []
  @readings.all().under((id, version)).keys().map(key => key.2)
}

// Those who could have read the current version but didn't receive it, and when they first could.
fn State.who_only_could_read(self, id: Text) -> Map<Text, Moment?> {
  claim every person_id: Text { result.has(person_id) == @only_could_read(person_id, id) }
  claim every person_id, since in result { since == @readable_since(person_id, id) }

  version = @credentials.get(id)?.current_version() else return Map()
  readers = @who_could_have_read(id).filter(it => not @receipts.has((id, version, it)))
  Map.of(readers, it => (it, @readings.get((id, version, it))?.at))
}

fn State.has_reading_of_current(self, id: Str, person_id: Str) -> Bool {
  version = @credentials.get(id)?.current_version() else return false
  @readings.has((id, version, person_id))
}

// A credential is at risk if this isn't empty. One that's exposed isn't at risk as well.
fn State.leavers_who_put_at_risk(self, id: Text) -> List<Text> {
  claim every person_id: Text { result.has(person_id) == @puts_at_risk(person_id, id) }

  leavers = @who_could_have_read(id).filter(person_id => @has_left(person_id))
  if leavers.is_empty() or @leavers_who_know(id).is_empty() { leavers } else { [] }
}

// Whether it's exposed or at risk.
fn State.needs_replacing(self, id: Text) -> Bool {
  claim result == (@is_exposed(id) or @is_at_risk(id))

  (@who_knows(id) + @who_could_have_read(id)).any(person_id => @has_left(person_id))
}

// If it were replaced before these direct holders, a leaver could read the new version too.
fn State.holders_to_wait_for(self, id: Text) -> List<Text> {
  claim every holder_id: Text { result.has(holder_id) == @comes_first(holder_id, id) }

  holders = @holders_of(id).filter(holder_id => @needs_replacing(holder_id))
  if holders.is_empty() or @needs_replacing(id) { holders } else { [] }
}

// ## Harm that must never happen
// Nothing calls these. They're here to be proved.

// However deep it is, nothing that a leaver could open their way to is shown as safe.
pub fn nothing_is_too_deep(db: State, leaver_id: Text, outer_id: Text, id: Text) -> Bool
    fails nothing {
  proved require db.misses_no_reading()
  proved require db.is_leaver(leaver_id) and db.received_current(leaver_id, outer_id)
  proved require db.is_within(id, outer_id, skips_retired: true)
  claim result

  // These include the outer one, and all that they themselves open, so they include this one.
  opened = Set.of(db.credentials.all().keys().filter(it => {
    db.credentials.get(it)?.is_retired == true
      or db.known_since(it, leaver_id) is not none
      or db.has_reading_of_current(it, leaver_id)
  }))

  prove opened.has(outer_id) and db.has_its_contents(opened, skips_retired: true)

  db.credentials.get(id)?.is_retired == true or db.needs_replacing(id)
}

// Tidying up can't make an at-risk credential look safe.
pub fn tidying_hides_no_risk(
  edit db: State,
  tx: Tx,
  holders_tx: Tx,
  id: Text,
  holder_id: Text,
) -> Bool fails nothing {
  claim result

  if holder_id == id or not db.needs_replacing(id) { return true }
  version = db.credentials.get(holder_id)?.version else return true
  db.take_out(tx, id, holder_id) catch _ { return true }
  db.retire(holders_tx, holder_id, version) catch _ { return true }
  db.needs_replacing(id)
}

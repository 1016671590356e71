// Leaving the team and coming back. departures.stet makes these changes, together with those to the
// accounts.
part of state

fn State.has_left(self, id: Str) -> Bool { @people.get(id)?.left_at is not none }

// Exposure is worked out from this, so no credential or receipt changes.
pub fn State.record_departure(edit self, tx: Tx, id: Str) {
  person = @find_person(id)
  @people.put(id, Person {
    ..person,
    left_at: tx.now,
    left_by_id: tx.user_id,
    left_serial: @next_serial(),
  })

  @log_where_known(tx, id, :saw_off(id), :saw_off_reader(id))
}

pub fn State.bring_back(edit self, tx: Tx, id: Str) {
  person = @find_person(id)
  left_at = person.left_at else return
  absence = Absence {
    left_at,
    left_by_id: person.left_by_id,
    back_at: tx.now,
    back_by_id: tx.user_id,
  }

  @absences.insert((id, @absences.count_under(id)), absence)
  @people.put(id, Person { ..person, left_at: none, left_by_id: none, left_serial: 0 })
  @log_where_known(tx, id, :brought_back(id), :brought_back_reader(id))
}

// Adds a line to the history of each credential whose current version this person has received, or
// else could have read.
fn State.log_where_known(edit self, tx: Tx, person_id: Str, if_received: Deed, if_read: Deed) {
  proved require if_received is :saw_off(_) | :brought_back(_)
  proved require if_read is :saw_off_reader(_) | :brought_back_reader(_)
  claim if succeeds {
    @has_logged_where_known(old self, person_id, if_received, if_read)
  }

  spec earlier = self
  ids = @credentials.all().keys()
  for done, id in ids {
    invariant every key: (Text, Int) {
      if not ids[..done].has(key.0) or earlier.history.row(key) is not none {
        identical(@history.row(key), earlier.history.row(key))
      }
    }

    // So far, the loop has added a line to just those of these that they know or could have read.
    invariant every other_id: Text {
      if ids[..done].has(other_id) and earlier.received_current(person_id, other_id) {
        @has_one_new_line(earlier, other_id, if_received)
      } else if ids[..done].has(other_id) and earlier.could_read_current(person_id, other_id) {
        @has_one_new_line(earlier, other_id, if_read)
      } else {
        @line_count(other_id) == earlier.line_count(other_id)
      }
    }

    // Each new line's serial is after those of the earlier lines.
    invariant @history.size() >= earlier.history.size() and every key: (Text, Int) {
      if earlier.history.row(key) is none and @history.row(key) is some(line) {
        earlier.history.size() < line.serial <= @history.size()
      }
    }

    prove not ids[..done].has(id)
    has_received = @known_since(id, person_id) is not none
    if not has_received and not @has_reading_of_current(id, person_id) { continue }
    deed = if has_received { if_received } else { if_read }
    spec unlogged = self
    @log(tx, id, deed)
    prove @line_count(id) == unlogged.line_count(id) + 1
    prove every other_id: Text {
      other_id == id or @line_count(other_id) == unlogged.line_count(other_id)
    }

    prove @has_new_line(earlier, id, deed)
  }
}

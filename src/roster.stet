// Changes to who is on the team.
part of state

fn State.find_person(self, id: Str) -> Person {
  @people.get(id) else fail calls.not_found("There's no such person.")
}

fn State.has_left(self, id: Str) -> Bool { @people.get(id)?.left_at is not none }

fn State.has_namesake(self, id: Str, name: Str) -> Bool {
  wanted = rows.reading(name)
  @people.all()
    .to_list()
    .any(((other_id, other)) => other_id != id and rows.reading(other.name) == wanted)
}

fn State.check_no_namesake(self, id: Str, name: Str) {
  if @has_namesake(id, name) {
    fail calls.invalid(
      "Someone already has that name. Add an initial to tell them apart.",
      field: "name",
    )
  }
}

// Those whom this person has invited, whether or not they've accepted.
fn State.invitee_ids(self, inviter_id: Text) -> List<Text> {
  claim every id: Text { result.has(id) == @has_invited(inviter_id, id) }

  @invitees.all()
    .keys()
    .filter(id => @invitees.get(id) is some(it) and it.inviter_ids.has(inviter_id))
}

// An invitation to an address that already has one is given the earlier account's id.
pub fn State.add_invitee(edit self, id: Str, name: Name) {
  if @people.get(id) is some(earlier) {
    fail calls.invalid("{earlier.name} has already been invited at that address.", field: "email")
  }

  @check_no_namesake(id, name)
  @people.insert(id, Person { name })
}

pub fn State.note_new_link(edit self, tx: Tx, id: Str) {
  var inviter_ids = @invitees.get(id)?.inviter_ids else []
  if not inviter_ids.has(tx.user_id) { inviter_ids.push(tx.user_id) }
  @invitees.put(id, Invitee { inviter_ids, has_ended_link: false })
}

pub fn State.end_link(edit self, id: Str) {
  @invitees.put(id, Invitee { ..(@invitees.get(id) else Invitee {}), has_ended_link: true })
}

pub fn State.rename_person(edit self, id: Str, name: Name) {
  person = @find_person(id)
  @check_no_namesake(id, name)
  @people.put(id, Person { ..person, name })
}

// A lead who comes from the server's settings has only an address, until they rename themselves.
pub fn State.add_unnamed_lead(edit self, tx: Tx, id: Str) {
  require tx.role >= Role.lead.rank()

  var name: Name = "Security lead", number = 1
  while @has_namesake(id, name) {
    number += 1
    name = "Security lead {number}"
  }

  @people.insert(id, Person { name })
}

pub fn State.remove_invitee(edit self, id: Str) {
  if @has_left(id) {
    fail calls.invalid("They've left the team, so they stay on the record.")
  }

  if @absences.count_under(id) > 0 {
    fail calls.invalid("They've left the team before, so they stay on the record.")
  }

  if @receipts.count_by(it => it.person, id) > 0 {
    fail calls.invalid("They've already been told a credential. Record their departure instead.")
  }

  @people.remove(id)
  @invitees.remove(id)
}

// Exposure is worked out from this, so no credential or receipt changes.
pub fn State.record_departure(edit self, tx: Tx, id: Str) {
  person = @find_person(id)
  @people.put(id, Person {
    ..person,
    left_at: tx.now,
    left_by_id: tx.user_id,
    left_serial: @next_serial(),
  })

  @log_where_known(tx, id, :saw_off(id), :saw_off_reader(id))
}

pub fn State.bring_back(edit self, tx: Tx, id: Str) {
  person = @find_person(id)
  left_at = person.left_at else return
  absence = Absence {
    left_at,
    left_by_id: person.left_by_id,
    back_at: tx.now,
    back_by_id: tx.user_id,
  }

  @absences.insert((id, @absences.count_under(id)), absence)
  @people.put(id, Person { ..person, left_at: none, left_by_id: none, left_serial: 0 })
  @log_where_known(tx, id, :brought_back(id), :brought_back_reader(id))
}

// Adds a line to the history of each credential whose current version this person has received, or
// else could have read.
fn State.log_where_known(edit self, tx: Tx, person_id: Str, if_received: Deed, if_read: Deed) {
  proved require if_received is :saw_off(_) | :brought_back(_)
  proved require if_read is :saw_off_reader(_) | :brought_back_reader(_)
  claim if succeeds {
    @has_logged_where_known(old self, person_id, if_received, if_read)
  }

  spec earlier = self
  ids = @credentials.all().keys()
  for done, id in ids {
    invariant every key: (Text, Int) {
      if not ids[..done].has(key.0) or earlier.history.row(key) is not none {
        identical(@history.row(key), earlier.history.row(key))
      }
    }

    // So far, the loop has added a line to just those of these that they know or could have read.
    invariant every other_id: Text {
      if ids[..done].has(other_id) and earlier.received_current(person_id, other_id) {
        @has_one_new_line(earlier, other_id, if_received)
      } else if ids[..done].has(other_id) and earlier.could_read_current(person_id, other_id) {
        @has_one_new_line(earlier, other_id, if_read)
      } else {
        @line_count(other_id) == earlier.line_count(other_id)
      }
    }

    // Each new line's serial is after those of the earlier lines.
    invariant @history.size() >= earlier.history.size() and every key: (Text, Int) {
      if earlier.history.row(key) is none and @history.row(key) is some(line) {
        earlier.history.size() < line.serial <= @history.size()
      }
    }

    prove not ids[..done].has(id)
    has_received = @known_since(id, person_id) is not none
    if not has_received and not @has_reading_of_current(id, person_id) { continue }
    deed = if has_received { if_received } else { if_read }
    spec unlogged = self
    @log(tx, id, deed)
    prove @line_count(id) == unlogged.line_count(id) + 1
    prove every other_id: Text {
      other_id == id or @line_count(other_id) == unlogged.line_count(other_id)
    }

    prove @has_new_line(earlier, id, deed)
  }
}

// Who invited whom, and whose link has ended. invitations.stet makes these changes, together with
// those to the accounts.
part of state

// Those whom this person has invited, whether or not they've accepted.
fn State.invitee_ids(self, inviter_id: Text) -> List<Text> {
  claim every id: Text { result.has(id) == @has_invited(inviter_id, id) }

  @invitees.all()
    .keys()
    .filter(id => @invitees.get(id) is some(it) and it.inviter_ids.has(inviter_id))
}

// An invitation to an address that already has one is given the earlier account's id.
pub fn State.add_invitee(edit self, id: Str, name: Name) {
  if @people.get(id) is some(earlier) {
    fail calls.invalid("{earlier.name} has already been invited at that address.", field: "email")
  }

  @check_name_is_free(:person, id, name)
  @people.insert(id, Person { name })
}

pub fn State.note_new_link(edit self, tx: Tx, id: Str) {
  var inviter_ids = @invitees.get(id)?.inviter_ids else []
  if not inviter_ids.has(tx.user_id) { inviter_ids.push(tx.user_id) }
  @invitees.put(id, Invitee { inviter_ids, has_ended_link: false })
}

pub fn State.end_link(edit self, id: Str) {
  @invitees.put(id, Invitee { ..(@invitees.get(id) else Invitee {}), has_ended_link: true })
}

pub fn State.remove_invitee(edit self, id: Str) {
  if @has_left(id) {
    fail calls.invalid("They've left the team, so they stay on the record.")
  }

  if @absences.count_under(id) > 0 {
    fail calls.invalid("They've left the team before, so they stay on the record.")
  }

  if @receipts.count_by(it => it.person, id) > 0 {
    fail calls.invalid("They've already been told a credential. Record their departure instead.")
  }

  @people.remove(id)
  @invitees.remove(id)
}

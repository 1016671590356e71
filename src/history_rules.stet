// The rules in state.stet that keep the history complete and honest. rules.stet has the others.
part of state

// Whether this change added a line to the credential's history, with such a deed.
fn adds_line(before: State, after: State, id: Text, is_wanted: fn(Deed) -> Bool) -> Bool {
  // The first is read by itself, since a proof follows that far more easily than it does a walk.
  first = (id, before.history.count_under(id))
  (after.history.get(first) is some(event) and is_wanted(event.deed))
    or after.history.all().under(id).after(first).values().any(later => is_wanted(later.deed))
}

fn credential_changes_are_logged(before: State, after: State) -> Bool {
  after.credentials.all_changes(before.credentials, (id, old_row, new_row) => {
    changed = new_row else return true
    earlier = old_row else return logs(before, after, id, :listed(changed.keeper_id))
    (changed.keeper_id == earlier.keeper_id
        or logs(before, after, id, :keeper_named(changed.keeper_id)))
      and (changed.version == earlier.version or logs(before, after, id, :replaced))
      and (changed.is_retired == earlier.is_retired
        or logs(before, after, id, if changed.is_retired { :retired } else { :restored }))
  })
}

fn logs(before: State, after: State, id: Text, deed: Deed) -> Bool {
  adds_line(before, after, id, logged => logged == deed)
}

fn receipts_are_logged(before: State, after: State, tx: Tx) -> Bool {
  after.receipts.all_changes(before.receipts, ((id, _, person_id), _, _) => {
    adds_line(before, after, id, deed => match deed {
      :handed_over(told_ids) => told_ids.has(person_id)
      :handed_over_late(told_id) | :listed(told_id) | :keeper_named(told_id) => told_id == person_id
      :replaced => person_id == tx.user_id
      else => false
    })
  })
}

fn placements_are_logged(before: State, after: State) -> Bool {
  after.placements.all_changes(before.placements, ((holder_id, id), _, placement) => {
    deed: Deed = if placement is none { :taken_out(id, holder_id) } else { :stored(id, holder_id) }
    logs(before, after, id, deed) and logs(before, after, holder_id, deed)
  })
}

fn lines_are_signed(before: State, after: State, tx: Tx) -> Bool {
  after.history.all_changes(before.history, ((id, _), _, line) => {
    event = line else return true
    event.by_id == tx.user_id
      and event.at == tx.now
      and after.credentials.get(id)?.version == event.version
  })
}

// A departure is in the person's row until they return, and is then the next of their absences.
fn departures_stay_on_record(before: State, after: State, tx: Tx) -> Bool {
  after.people.all_changes(before.people, (id, earlier, person) => {
    left_by_id = earlier?.left_by_id
    match (earlier?.left_at, person?.left_at) {
      (none, none) => true
      (none, some(left_at)) => left_at == tx.now and person?.left_by_id == tx.user_id
      (some(left_at), some(still)) => still == left_at and person?.left_by_id == left_by_id
      (some(left_at), none) => after.absences.get((id, before.absences.count_under(id)))
        == Absence { left_at, left_by_id, back_at: tx.now, back_by_id: tx.user_id }
    }
  })
}

fn absences_really_ended(before: State, after: State) -> Bool {
  after.absences.all_changes(before.absences, ((id, number), _, _) => {
    number == before.absences.count_under(id)
      and before.people.get(id)?.left_at is not none
      and after.people.get(id)?.left_at is none
  })
}

// A row that was saved with no serial would be taken for one of the oldest.
fn rows_are_in_order(before: State, after: State) -> Bool {
  first = before.history.size() + 1
  last = max(first, after.history.size())
  after.history.all_new_values(before.history, it => it.serial, it => first <= it <= last)
    and after.receipts.all_new_values(before.receipts, it => it.serial, it => first <= it <= last)
    and after.readings.all_new_values(before.readings, it => it.serial, it => first <= it <= last)
    and after.placements.all_new_values(
      before.placements,
      it => it.serial,
      it => first <= it <= last,
    )
    and after.people.all_new_values(
      before.people,
      it => (it.left_at, it.left_serial),
      ((left_at, serial)) => left_at is none or first <= serial <= last,
    )
}

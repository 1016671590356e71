// What each rule in state.stet means. Each compares the rows before a change with those after it.
part of state

fn only_leads_organize(before: State, after: State, tx: Tx) -> Bool {
  is_lead = tx.role >= Role.lead.rank()
  after.people.all_changes(before.people, (_, _, _) => is_lead)
    and after.invitees.all_changes(before.invitees, (_, _, _) => is_lead)
    and after.credentials.all_new_values(
      before.credentials,
      it => (it.name, it.purpose, it.impact, it.keeper_id),
      _ => is_lead,
    )
}

fn nothing_is_forgotten(before: State, after: State) -> Bool {
  after.receipts.all_old_rows(before.receipts, _ => false)
    and after.readings.all_old_rows(before.readings, _ => false)
    and after.history.all_old_rows(before.history, _ => false)
    and after.absences.all_old_rows(before.absences, _ => false)
    and after.credentials.all_changes(
      before.credentials,
      (_, _, credential) => credential is not none,
    )
    and after.people.all_changes(before.people, (id, earlier, person) => {
      // A leaver with no receipt may yet be named in a late handover.
      person is not none
        or (earlier?.left_at is none
          and before.absences.count_under(id) == 0
          and after.receipts.count_by(it => it.person, id) == 0)
    })
}

// The one receipt that someone else can cause is a new keeper's own.
fn only_keepers_hand_over(before: State, after: State, tx: Tx) -> Bool {
  after.receipts.all_changes(before.receipts, ((id, _, person_id), _, _) => {
    keeper_id = before.credentials.get(id)?.keeper_id
    keeper_id == tx.user_id
      or (keeper_id != person_id and after.credentials.get(id)?.keeper_id == person_id)
  })
}

fn only_current_versions_are_handed_over(before: State, after: State) -> Bool {
  after.receipts.all_changes(before.receipts, ((id, version, _), _, _) => {
    after.credentials.get(id)?.version == version
  })
}

fn only_keepers_replace(before: State, after: State, tx: Tx) -> Bool {
  after.credentials.all_changes(before.credentials, (_, old_row, new_row) => {
    (some(earlier), some(changed)) = (old_row, new_row) else return true
    if earlier.keeper_id == tx.user_id {
      changed.version == earlier.version or i128(changed.version) == i128(earlier.version) + 1
    } else {
      changed.version == earlier.version and changed.is_retired == earlier.is_retired
    }
  })
}

// Anyone may ask for access or give it up, and a new keeper gets it with the job.
fn only_keepers_grant(before: State, after: State, tx: Tx) -> Bool {
  after.needs.all_changes(before.needs, ((id, person_id), _, need) => {
    before.credentials.get(id)?.keeper_id == tx.user_id or match need {
      some(:requested(_)) | none => person_id == tx.user_id
      some(:granted) => after.credentials.get(id)?.keeper_id == person_id
      some(:declined(_)) => false
    }
  })
}

fn only_keepers_store(before: State, after: State, tx: Tx) -> Bool {
  after.placements.all_changes(before.placements, ((_, id), _, _) => {
    before.credentials.get(id)?.keeper_id == tx.user_id
  })
}

// A new loop would have to go through a new placement.
fn makes_no_loop(before: State, after: State) -> Bool {
  after.placements.all_changes(before.placements, ((holder_id, id), _, placement) => {
    placement is none or not after.within(id).has(holder_id)
  })
}

// Since there are no loops, following these holders always ends at one that was received.
fn readings_have_a_holder(before: State, after: State) -> Bool {
  after.readings.all_changes(before.readings, (key, _, _) => is_in_open_holder(after, key))
}

fn is_in_open_holder(db: State, key: ReceiptKey) -> Bool {
  claim result == db.is_readable(key)

  (id, version, person_id) = key
  db.credentials.get(id)?.version == version and db.holders_of(id).any(holder_id => {
    current = db.credentials.get(holder_id)?.current_version() else return false
    opened = (holder_id, current, person_id)
    db.receipts.has(opened) or db.readings.has(opened)
  })
}

fn keepers_know(before: State, after: State) -> Bool {
  after.credentials.all_changes(before.credentials, (id, earlier, changed) => {
    credential = changed else return true
    if earlier?.version == credential.version and earlier?.keeper_id == credential.keeper_id {
      return true
    }

    after.receipts.has((id, credential.version, credential.keeper_id))
  })
}

fn receipts_are_real(before: State, after: State) -> Bool {
  after.receipts.all_changes(before.receipts, ((id, version, person_id), _, _) => {
    after.people.has(person_id)
      and after.credentials.get(id) is some(credential)
      and version <= credential.version
  })
}

// This can be broken from either side: by naming a keeper, or by changing someone's access.
fn keepers_have_access(before: State, after: State) -> Bool {
  after.credentials.all_changes(before.credentials, (id, earlier, changed) => {
    credential = changed else return true
    earlier?.keeper_id == credential.keeper_id
      or after.needs.get((id, credential.keeper_id)) is some(:granted)
  })
    and after.needs.all_changes(before.needs, ((id, person_id), earlier, need) => {
      is_lost = earlier is some(:granted) and need is not some(:granted)
      not is_lost or after.credentials.get(id)?.keeper_id != person_id
    })
}

// What the invariants add up to. `State.invariants` proves it of every State that the server can
// have, so a claim loses nothing by assuming it.
pub spec fn State.is_valid(self) -> Bool {
  (every key: ReceiptKey { @is_valid_receipt(key) }) and every id: Text { @is_valid_credential(id) }
}

spec fn State.is_valid_receipt(self, key: ReceiptKey) -> Bool {
  if @has_receipt(key) {
    @people.row(key.2) is not none
      and @credentials.row(key.0) is some(credential)
      and key.1 <= credential.version
  }
}

spec fn State.is_valid_credential(self, id: Text) -> Bool {
  if @credentials.row(id) is some(kept) {
    @has_receipt((id, kept.version, kept.keeper_id))
      and @need((id, kept.keeper_id)) is some(:granted)
  }
}

pub proof fn new_state_is_valid() { claim State {}.is_valid() }

pub proof fn nothing_is_missed_at_first(db: State) {
  require every place: Place { not db.is_stored(place) }
  claim db.misses_no_reading()
}

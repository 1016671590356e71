// What a keeper records. `version` is always the one that was on the keeper's screen.
part of state

fn State.kept_at_version(self, tx: Tx, id: Str, version: Int) -> Credential {
  credential = @kept_credential(tx, id)
  check_in_use(credential)
  if credential.version != version {
    fail calls.invalid(
      "Nothing was recorded. Your screen showed version {version}, but {credential.name} has since been replaced, and is at version {credential.version}."
    )
  }

  credential
}

fn State.check_handover(self, tx: Tx, id: Str, version: Int, people: [Text]) {
  // The rules would all hold if every handover were refused, so this says exactly when one isn't.
  claim succeeds
    == (@keeps_version(tx.user_id, id, version)
      and every person_id in people { @is_on_team(person_id) })

  _ = @kept_at_version(tx, id, version)
  for person_id in people {
    person = @find_person(person_id)
    if person.left_at is not none {
      fail calls.invalid(
        "Nothing was recorded, because {person.name} has left. If you've already told them, record a late handover."
      )
    }
  }
}

pub fn State.hand_over(edit self, tx: Tx, id: Str, version: Int, people: [Text]) {
  @check_handover(tx, id, version, people)
  spec earlier = self
  for done, person_id in people {
    // So far, the loop has given just these people a receipt for this version, and access.
    invariant every key: ReceiptKey {
      if key.0 == id
          and key.1 == version
          and people[..done].has(key.2)
          and not earlier.has_receipt(key) {
        @has_receipt(key)
      } else {
        identical(@receipts.row(key), earlier.receipts.row(key))
      }
    }

    invariant every key: (Text, Text) {
      if key.0 == id and people[..done].has(key.1) {
        @need(key) is some(:granted)
      } else {
        identical(@need(key), earlier.need(key))
      }
    }

    @add_receipt(tx, (id, version, person_id))
    @needs.put((id, person_id), :granted)
  }

  @note_readings(tx, id)
  @log(tx, id, :handed_over(each_once(people)))
}

fn each_once(ids: [Text]) -> List<Text> {
  claim result.all_distinct(it => it)
  claim every id: Text { result.has(id) == ids.has(id) }

  Set.of(ids).into_list()
}

// For someone who has left. To refuse this would hide an exposure.
pub fn State.hand_over_late(edit self, tx: Tx, id: Str, version: Int, person_id: Str) {
  _ = @kept_at_version(tx, id, version)
  person = @find_person(person_id)
  if person.left_at is none {
    fail calls.invalid("{person.name} is on the team, so record an ordinary handover.")
  }

  @add_receipt(tx, (id, version, person_id))
  @note_readings(tx, id)
  @log(tx, id, :handed_over_late(person_id))
}

pub fn State.replace(edit self, tx: Tx, id: Str, version: Int) {
  credential = @kept_at_version(tx, id, version)
  @credentials.put(id, Credential { ..credential, version: version + 1, version_since: tx.now })
  @entrust_keeper(tx, id)
  @log(tx, id, :replaced)
}

pub fn State.retire(edit self, tx: Tx, id: Str, version: Int) {
  credential = @kept_at_version(tx, id, version)
  @credentials.put(id, Credential { ..credential, is_retired: true })
  @log(tx, id, :retired)
}

fn check_in_use(credential: Credential) {
  if credential.is_retired { fail calls.invalid("{credential.name} has been retired.") }
}

// The version that was retired is current again, so this can't be used to clear an exposure.
pub fn State.restore(edit self, tx: Tx, id: Str) {
  credential = @kept_credential(tx, id)
  if not credential.is_retired { return }
  @credentials.put(id, Credential { ..credential, is_retired: false })
  @note_readings(tx, id)
  @log(tx, id, :restored)
}

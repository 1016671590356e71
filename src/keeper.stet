// What a keeper does. `version` is always the one that their screen showed.
//
// The claims are on the mutations themselves, so they cover everything between a call and its save.
import calls
import server/backend { Tx }
import ./rows { Deed, ReceiptKey }
import ./state { State }

// Records all of these handovers, or none of them.
export mutation hand_over(edit db: State, edit tx: Tx, id: Text, version: Int, people: List<Text>) {
  claim succeeds
    == ((old db).keeps_version(old tx.user_id, id, version)
      and not people.is_empty()
      and every person_id in people { (old db).is_on_team(person_id) })

  // These people, and no others, now count as having received this version, and no other.
  claim if succeeds {
    every key: ReceiptKey {
      db.has_receipt(key)
        == ((old db).has_receipt(key) or (key.0 == id and key.1 == version and people.has(key.2)))
    }
  }

  claim if succeeds {
    every person_id in people { db.received_current(person_id, id) }
  }

  // They get access, and nobody else's changes.
  claim if succeeds {
    every key: (Text, Text) {
      if key.0 == id and people.has(key.1) {
        db.need(key) is some(:granted)
      } else {
        identical(db.need(key), (old db).need(key))
      }
    }
  }

  // Even a handover to people who already knew it has its line of history.
  claim if succeeds {
    db.deed_since(old db, id) is some(:handed_over(told_ids))
      and every person_id: Text { told_ids.has(person_id) == people.has(person_id) }
  }

  if people.is_empty() { fail calls.invalid("Choose who you gave it to.") }

  // This needs no `with_alerts`. Everyone who is told is on the team, so no leaver can open more.
  db.hand_over(tx, id, version, people)
}

export mutation hand_over_late(
  edit db: State,
  edit tx: Tx,
  id: Text,
  version: Int,
  person_id: Text,
) {
  claim succeeds
    == ((old db).keeps_version(old tx.user_id, id, version) and (old db).is_leaver(person_id))
  claim if succeeds {
    every key: ReceiptKey {
      db.has_receipt(key) == ((old db).has_receipt(key) or key == (id, version, person_id))
    }
  }

  claim if succeeds { db.is_exposed(id) }
  claim every key: (Text, Text) { identical(db.need(key), (old db).need(key)) }
  claim if succeeds {
    db.deed_since(old db, id) == Deed.handed_over_late(person_id)
  }

  db.with_alerts(
    edit tx,
    :credential(id),
    (draft, by) => draft.hand_over_late(by, id, version, person_id),
  )
}

export mutation record_replacement(edit db: State, edit tx: Tx, id: Text, version: Int) {
  // A keeper who has left can't be the one to know the new version.
  claim succeeds
    == ((old db).keeps_version(old tx.user_id, id, version) and (old db).is_on_team(old tx.user_id))
  claim if succeeds { db.keeps_version(tx.user_id, id, version + 1) }

  // Only the keeper knows the new version, so the exposure is over.
  claim if succeeds and (old db).is_valid() {
    every person_id: Text {
      db.received_current(person_id, id) == (person_id == tx.user_id)
    }
  }

  claim if succeeds and (old db).is_valid() { not db.is_exposed(id) }

  // It takes no other credential off anyone's checklist.
  claim every other_id: Text { other_id == id or db.has_same_knowers(old db, other_id) }

  // Everyone's access and requests stay as they were.
  claim if (old db).is_valid() {
    every key: (Text, Text) { identical(db.need(key), (old db).need(key)) }
  }

  db.with_alerts(edit tx, :credential(id), (draft, by) => draft.replace(by, id, version))
}

export mutation retire(edit db: State, edit tx: Tx, id: Text, version: Int) {
  claim succeeds == (old db).keeps_version(old tx.user_id, id, version)
  claim if succeeds {
    db.listed(id) is some(kept) and kept.is_retired and kept.version == version
  }

  // It takes no other credential off anyone's checklist.
  claim every other_id: Text { other_id == id or db.has_same_knowers(old db, other_id) }

  db.with_alerts(edit tx, :credential(id), (draft, by) => draft.retire(by, id, version))
}

export mutation restore(edit db: State, edit tx: Tx, id: Text) {
  claim succeeds == ((old db).listed(id)?.keeper_id == old tx.user_id)

  // The same version comes back, so retiring and restoring can't clear an exposure.
  claim if succeeds and (old db).listed(id) is some(kept) {
    db.keeps_version(tx.user_id, id, kept.version)
  }

  db.with_alerts(edit tx, :credential(id), (draft, by) => draft.restore(by, id))
}

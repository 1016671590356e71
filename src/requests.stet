// Asking for a credential, and doing without it. A request is granted by a handover (keeper.stet).
import server/backend { Tx, User }
import ./ledgers { OpenRequest }
import ./notices
import ./rows { Note, Request }
import ./secrets
import ./state { State }

export mutation make(user: User, edit db: State, edit tx: Tx, id: Text, reason: Note) {
  secrets.refuse_in(reason, "reason")
  db.request(tx, id, reason)
  notices.queue(edit tx, db.viewer(user).find_credential(db, id).keeper_id, :requested)
}

export mutation withdraw(edit db: State, edit tx: Tx, id: Text) { db.drop_request(tx, id) }

// `seen` is the request that the keeper read, so that a newer one isn't declined unread.
export mutation decline(edit db: State, edit tx: Tx, id: Text, seen: OpenRequest, note: Note) {
  secrets.refuse_in(note, "note")
  request = Request { reason: seen.reason, at: seen.at, line_number: seen.line_number }
  db.decline(tx, id, seen.person.id, request, note)
}

export mutation end_access(edit db: State, edit tx: Tx, id: Text, person_id: Text) {
  claim if succeeds { only_ends_access(old db, db, id, person_id) }

  db.end_access(tx, id, person_id)
}

export mutation give_up(edit db: State, edit tx: Tx, id: Text) {
  claim if succeeds { only_ends_access(old db, db, id, tx.user_id) }

  db.end_access(tx, id, tx.user_id)
}

// Just this person loses access to just this credential, and nothing comes off anyone's checklist.
spec fn only_ends_access(before: State, after: State, id: Text, person_id: Text) -> Bool {
  after.need((id, person_id)) is not some(:granted)
    and (every key: (Text, Text) {
      key == (id, person_id) or identical(after.need(key), before.need(key))
    })
    and after.nobody_learns_or_forgets(before)
}

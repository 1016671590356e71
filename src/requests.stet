// Asking for a credential, and doing without it. A request is granted by a handover (keeper.stet).
import server/backend { Tx, User }
import ./ledgers { OpenRequest }
import ./notices
import ./rows { Note, Request }
import ./secrets
import ./state { State }

export mutation make(user: User, edit db: State, edit tx: Tx, id: Text, reason: Note) {
  secrets.refuse_in(reason, "reason")
  db.request(tx, id, reason)
  notices.queue(edit tx, db.credential(db.viewer(user), id).keeper_id, :requested)
}

export mutation withdraw(edit db: State, edit tx: Tx, id: Text) { db.drop_request(tx, id) }

// `seen` is the request that the keeper read, so that a newer one isn't declined unread.
export mutation decline(edit db: State, edit tx: Tx, id: Text, seen: OpenRequest, note: Note) {
  secrets.refuse_in(note, "note")
  db.decline(tx, id, seen.person.id, Request { reason: seen.reason, at: seen.at }, note)
}

export mutation end_access(edit db: State, edit tx: Tx, id: Text, person_id: Text) {
  db.end_access(tx, id, person_id)
}

export mutation give_up(edit db: State, edit tx: Tx, id: Text) { db.end_access(tx, id, tx.user_id) }

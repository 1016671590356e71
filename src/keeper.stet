// What a keeper does. `version` is always the one that their screen showed.
import calls
import server/backend { Tx }
import ./state { State }

// Records all of these handovers, or none of them.
export mutation hand_over(edit db: State, edit tx: Tx, id: Text, version: Int, people: List<Text>) {
  if people.is_empty() { fail calls.invalid("Choose who you gave it to.") }
  db.hand_over(tx, id, version, people)
}

export mutation hand_over_late(
  edit db: State,
  edit tx: Tx,
  id: Text,
  version: Int,
  person_id: Text,
) {
  db.hand_over_late(tx, id, version, person_id)
}

export mutation record_replacement(edit db: State, edit tx: Tx, id: Text, version: Int) {
  db.replace(tx, id, version)
}

export mutation retire(edit db: State, edit tx: Tx, id: Text, version: Int) {
  db.retire(tx, id, version)
}

export mutation restore(edit db: State, edit tx: Tx, id: Text) { db.restore(tx, id) }

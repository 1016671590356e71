// When somebody leaves the team.
import calls
import server/backend { Staff, Tx }
import server/members
import ./state { database, State }

// This also signs them out and keeps them out. It never waits for the lead to have seen the latest
// list, since a departure has happened whatever it exposes.
export mutation record(lead: Staff, edit db: State, edit tx: Tx, id: Text) {
  if id == lead.id {
    fail calls.forbidden("Another lead has to record your departure.")
  }

  db.record_departure(tx, id)
  members.disable(edit tx, id, members.as_staff(lead), database)
}

export mutation bring_back(lead: Staff, edit db: State, edit tx: Tx, id: Text) {
  db.bring_back(id)
  members.enable(edit tx, id, members.as_staff(lead), database)
}

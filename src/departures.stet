// When somebody leaves the team.
import calls
import server/backend { Staff, Tx, User }
import server/members
import ./history { Line }
import ./invitations
import ./state { database, State }

// This also signs them out, keeps them out and ends the links that they sent. It never waits for
// the lead to have seen the latest list, since a departure has happened whatever it exposes.
export mutation record(lead: Staff, edit db: State, edit tx: Tx, id: Text) {
  // This person has now left, and nobody else has left or come back.
  claim if succeeds {
    every person_id: Text {
      db.is_leaver(person_id) == (person_id == id or (old db).is_leaver(person_id))
    }
  }

  // Nothing that they knew is missed.
  claim if succeeds {
    every known_id: Text {
      if (old db).received_current(id, known_id) { db.is_exposed(known_id) }
    }
  }

  // Just the credentials that they know or could have read get a line, and nothing changes if they
  // had already left.
  claim if succeeds {
    if (old db).is_leaver(id) {
      identical(db, old db)
    } else {
      db.has_logged_where_known(old db, id, :saw_off(id), :saw_off_reader(id))
    }
  }

  claim db.nobody_learns_or_forgets(old db)

  // It ends just their own link and those of the people they invited, unless they'd been accepted.
  claim if succeeds and not (old db).is_leaver(id) {
    invitations.has_ended_waiting_links(old db, db, (old tx).members, id)
  }

  if id == lead.id {
    fail calls.forbidden("Another lead has to record your departure.")
  }

  viewer = db.viewer(User.of_staff(lead))
  if viewer.find_person(db, id).left_at is not none { return }

  db.with_alerts(edit tx, :person(id), (draft, by) => {
    draft.record_departure(by, id)
    invitations.end_links(lead, edit draft, edit by, id)
    members.disable(edit by, id, members.as_staff(lead), database)
  })
}

export mutation bring_back(lead: Staff, edit db: State, edit tx: Tx, id: Text) {
  claim if succeeds {
    every person_id: Text {
      db.is_leaver(person_id) == (person_id != id and (old db).is_leaver(person_id))
    }
  }

  // Just the credentials that they know or could have read get a line, and nothing changes if they
  // hadn't left.
  claim if succeeds {
    if (old db).is_leaver(id) {
      db.has_logged_where_known(old db, id, :brought_back(id), :brought_back_reader(id))
    } else {
      identical(db, old db)
    }
  }

  // A risk never ends here without a trace in that credential's history.
  claim if succeeds {
    every readable_id: Text {
      if (old db).is_at_risk(readable_id) and not db.is_at_risk(readable_id) {
        db.has_new_line(old db, readable_id, :brought_back_reader(id))
      }
    }
  }

  // Nor does an exposure.
  claim if succeeds {
    every known_id: Text {
      if (old db).is_exposed(known_id) and not db.is_exposed(known_id) {
        db.has_new_line(old db, known_id, :brought_back(id))
      }
    }
  }

  claim db.nobody_learns_or_forgets(old db)

  // No link works again.
  claim every person_id: Text {
    db.has_ended_link(person_id) == (old db).has_ended_link(person_id)
  }

  db.with_alerts(edit tx, :person(id), (draft, by) => {
    draft.bring_back(by, id)
    members.enable(edit by, id, members.as_staff(lead), database)
  })
}

// One page of a person's departures and returns, newest first. For the next, pass the last line's
// number as `before`.
export query lines(lead: Staff, db: State, id: Text, before: Int? = none) -> List<Line> {
  viewer = db.lead_viewer(lead)
  viewer.moves(db, id, before).map(move => Line {
    number: move.number,
    at: move.at,
    text: match move.by_id.map(by_id => viewer.find_person(db, by_id).name) {
      some(by) if move.is_return => "{by} brought them back."
      some(by) => "{by} recorded their departure."
      none => "Their departure was recorded."
    },
    starts_version: false,
  })
}

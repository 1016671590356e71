// The list of what to replace because one person has left, or would have to if they did.
import json { Json }
import server/backend { Staff, User }
import ./credentials { Entry }
import ./ledgers { Ledger }
import ./roles { Role }
import ./state { Oversight, State, Viewer }

// A credential that they knew or could have read, and that has been dealt with since.
pub data Settled { entry: Entry, at: Moment, by: Text, was_retired: Bool }

// A credential that nobody but this person has said is switched off.
pub data OwnRetirement { entry: Entry, at: Moment }

pub data Checklist {
  left_at: Moment?,
  to_replace: List<Ledger> = [],
  could_have_read: List<Ledger> = [],  // They didn't receive these.
  settled: List<Settled> = [],
  own_retirements: List<OwnRetirement> = [],

  // A return would end the exposure of the first, and the risk to the second.
  exposed_only_by_them: List<Entry> = [],
  at_risk_only_from_them: List<Entry> = [],
}

// A page that's already open expects these names in the reply.
pub Checklist is Json {
  exposed_only_by_them as "cleared_by_return"
  at_risk_only_from_them as "made_safe_by_return"
}

export query for_person(lead: Staff, db: State, id: Text) -> Checklist {
  // It has exactly the credentials whose current version they received.
  claim if succeeds {
    every credential_id: Text {
      result.to_replace.any(it => it.entry.id == credential_id)
        == db.received_current(id, credential_id)
    }
  }

  // Apart from those, it has exactly the credentials whose current version they could have read.
  claim if succeeds {
    every credential_id: Text {
      result.could_have_read.any(it => it.entry.id == credential_id)
        == db.only_could_read(id, credential_id)
    }
  }

  claim if succeeds {
    every listed in result.to_replace { is_right_without(listed, db, id) }
  }

  claim if succeeds {
    every listed in result.could_have_read { is_right_without(listed, db, id) }
  }

  // Nothing that they could still use is shown as dealt with.
  claim if succeeds {
    every settled in result.settled { not db.received_current(id, settled.entry.id) }
  }

  claim if succeeds {
    every settled in result.settled { not db.could_read_current(id, settled.entry.id) }
  }

  // It has exactly the credentials that are retired on their word, and none of those as dealt with.
  claim if succeeds {
    every credential_id: Text {
      result.own_retirements.any(it => it.entry.id == credential_id)
        == db.is_retired_by(id, credential_id)
    }
  }

  claim if succeeds {
    every settled in result.settled { not db.is_retired_by(id, settled.entry.id) }
  }

  // A return would end the exposure of exactly the credentials that nobody else has left knowing.
  claim if succeeds {
    every credential_id: Text {
      result.exposed_only_by_them.any(it => it.id == credential_id)
        == db.is_exposed_only_by(id, credential_id)
    }
  }

  // It would end the risk to exactly those that no other leaver puts at risk.
  claim if succeeds {
    every credential_id: Text {
      result.at_risk_only_from_them.any(it => it.id == credential_id)
        == db.is_at_risk_only_from(id, credential_id)
    }
  }

  viewer = db.lead_viewer(lead)
  var checklist = Checklist { left_at: viewer.find_person(db, id).left_at }
  everything = ledgers.all_overseen(db, viewer)
  for done, overseen in everything {
    // The proof can find these by itself, but only by a long search.
    invariant every credential_id: Text {
      checklist.own_retirements.any(it => it.entry.id == credential_id)
        == (everything[..done].any(it => it.id == credential_id)
          and db.is_retired_by(id, credential_id))
    }

    invariant every credential_id: Text {
      checklist.to_replace.any(it => it.entry.id == credential_id)
        == (everything[..done].any(it => it.id == credential_id)
          and db.received_current(id, credential_id))
    }

    invariant every credential_id: Text {
      checklist.could_have_read.any(it => it.entry.id == credential_id)
        == (everything[..done].any(it => it.id == credential_id)
          and db.only_could_read(id, credential_id))
    }

    invariant every credential_id: Text {
      checklist.exposed_only_by_them.any(it => it.id == credential_id)
        == (everything[..done].any(it => it.id == credential_id)
          and db.is_exposed_only_by(id, credential_id))
    }

    invariant every credential_id: Text {
      checklist.at_risk_only_from_them.any(it => it.id == credential_id)
        == (everything[..done].any(it => it.id == credential_id)
          and db.is_at_risk_only_from(id, credential_id))
    }

    invariant every listed in checklist.to_replace { is_right_without(listed, db, id) }
    invariant every listed in checklist.could_have_read { is_right_without(listed, db, id) }

    if overseen.who_knows(db).has(id) {
      ledger = ledger_without(db, viewer, overseen, id)
      if is_only_leaver(db, overseen, id) { checklist.exposed_only_by_them.push(ledger.entry) }
      checklist.to_replace.push(ledger)
    } else if overseen.has_reading_of_current(db, viewer, id) {
      ledger = ledger_without(db, viewer, overseen, id)
      if is_only_risk(db, overseen, id) { checklist.at_risk_only_from_them.push(ledger.entry) }
      checklist.could_have_read.push(ledger)
    } else if overseen.retirement(db) is some(retirement) and retirement.by_id == id {
      entry = credentials.entry(db, viewer, overseen.id)
      checklist.own_retirements.push(OwnRetirement { entry, at: retirement.at })
    } else if settlement(db, viewer, overseen, id) is some(settled) {
      checklist.settled.push(settled)
    }
  }

  checklist
}

// A lead sees a person among a credential's readers exactly when it's under "Could have read" on
// that person's checklist. Nothing calls this. It's here to be proved.
pub fn agrees_with_the_page(lead: Staff, db: State, person_id: Text, id: Text) -> Bool
    fails nothing {
  proved require User.of_staff(lead).role >= Role.lead.rank()
  claim result

  checklist = for_person(lead, db, person_id) catch _ { return true }
  page = ledgers.one(User.of_staff(lead), db, id) catch _ { return true }
  is_on_page = page?.readers is some(found) and found.people.any(it => it.person.id == person_id)
  is_on_page == checklist.could_have_read.any(it => it.entry.id == id)
}

// It has the right version, keeper, status and holders to replace first, and names exactly the
// remaining colleagues who will need the new version.
spec fn is_right_without(listed: Ledger, db: State, leaver_id: Text) -> Bool {
  listed.entry.agrees_with(db, is_overseen: true)
    and listed.has_right_order(db)
    and every person_id: Text {
      listed.will_need.any(it => it.id == person_id)
        == (person_id != leaver_id and db.needs_next_version(person_id, listed.entry.id))
    }
}

// This person won't need the new version, though they may not have left yet.
fn ledger_without(db: State, viewer: Viewer, overseen: Oversight, person_id: Text) -> Ledger {
  claim if succeeds { result.entry.id == overseen.id }
  claim if succeeds and db.oversees(viewer.id, viewer.is_lead, overseen.id) {
    is_right_without(result, db, person_id)
  }

  var ledger = ledgers.ledger(db, viewer, overseen)
  ledger.will_need.retain(person => person.id != person_id)
  ledger
}

fn is_only_leaver(db: State, overseen: Oversight, person_id: Text) -> Bool {
  claim result == db.is_exposed_only_by(person_id, overseen.id)

  is_only(overseen.leavers_who_know(db), person_id)
}

fn is_only_risk(db: State, overseen: Oversight, person_id: Text) -> Bool {
  claim result == db.is_at_risk_only_from(person_id, overseen.id)

  is_only(overseen.leavers_who_put_at_risk(db), person_id)
}

fn is_only(ids: [Text], id: Text) -> Bool { ids.has(id) and ids.all(it => it == id) }

fn settlement(db: State, viewer: Viewer, overseen: Oversight, person_id: Str) -> Settled? {
  ending = try overseen.ending_after_departure(db, person_id)
  Settled {
    entry: credentials.entry(db, viewer, overseen.id),
    at: ending.at,
    by: viewer.find_person(db, ending.by_id).name,
    was_retired: ending.deed is :retired,
  }
}

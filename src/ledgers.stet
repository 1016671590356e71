// A credential's ledger is what only its keeper and the leads may know about it.
import server/backend { User }
import ./colleagues { Colleague }
import ./credentials { Entry }
import ./readers { Readers }
import ./roles { Role }
import ./rows { Note }
import ./state { Oversight, State, Viewer }
import ./storage { Mention }

// Someone who was given the current version.
pub data Knower { person: Colleague, since: Moment, has_access: Bool }

pub data OpenRequest { person: Colleague, reason: Note, at: Moment, line_number: Int }

pub data Ledger {
  entry: Entry,
  is_mine: Bool,
  knowers: List<Knower>,
  exposed_to: List<Colleague>,
  at_risk_from: List<Colleague>,  // The leavers who could have read it, unless it's exposed.
  replace_first: List<Mention>,   // Its holders that have to be replaced too.
  will_need: List<Colleague>,     // They have to be told the next version.
  waiting: List<Colleague>,       // They have access, but haven't been told this version.
  requests: List<OpenRequest>,

  // Only `one` gives this, since a list of ledgers would be slow with it. It comes in the same
  // reply as `knowers`, so that a change can't fall between the two.
  readers: Readers? = none,
}

// Each of its lists has exactly the right people, and it has the right version, keeper and status.
spec fn Ledger.agrees_with(self, db: State) -> Bool {
  id = @entry.id
  @entry.agrees_with(db, is_overseen: true) and @has_right_order(db) and every person_id: Text {
    @knowers.any(it => it.person.id == person_id) == db.received_current(person_id, id)
      and @exposed_to.any(it => it.id == person_id)
        == (db.is_leaver(person_id) and db.received_current(person_id, id))
      and @at_risk_from.any(it => it.id == person_id) == db.puts_at_risk(person_id, id)
      and @will_need.any(it => it.id == person_id) == db.needs_next_version(person_id, id)
      and @waiting.any(it => it.id == person_id) == db.is_waiting_for(person_id, id)
      and @requests.any(it => it.person.id == person_id) == db.has_open_request(person_id, id)
  }
}

pub spec fn Ledger.has_right_order(self, db: State) -> Bool {
  every holder_id: Text {
    @replace_first.any(it => it.id == holder_id) == db.comes_first(holder_id, @entry.id)
  }
}

fn Ledger.has_work(self) -> Bool {
  @exposed_to.size + @at_risk_from.size + @waiting.size + @requests.size > 0
}

proof fn shows_its_work(shown: Ledger, db: State) {
  require shown.agrees_with(db)
  claim shown.has_work() == db.needs_work(shown.entry.id)

  id = shown.entry.id
  if shown.exposed_to.first() is some(leaver) {
    prove db.is_leaver(leaver.id) and db.received_current(leaver.id, id)
  }

  if shown.at_risk_from.first() is some(leaver) { prove db.puts_at_risk(leaver.id, id) }
  if shown.waiting.first() is some(person) { prove db.is_waiting_for(person.id, id) }
  if shown.requests.first() is some(request) { prove db.has_open_request(request.person.id, id) }
}

pub fn ledger(db: State, viewer: Viewer, overseen: Oversight) -> Ledger {
  claim if succeeds {
    result.entry.id == overseen.id and result.is_mine == overseen.is_keeper
  }

  claim if succeeds and db.oversees(viewer.id, viewer.is_lead, overseen.id) {
    result.agrees_with(db)
  }

  will_need = colleagues.by_name(db, viewer, overseen.who_will_need(db))
  Ledger {
    entry: credentials.entry(db, viewer, overseen.id),
    is_mine: overseen.is_keeper,
    knowers: colleagues.by_name(db, viewer, overseen.who_knows(db)).map(person => Knower {
      person,
      since: overseen.known_since(db, person.id) else panic("a knower has a receipt"),
      has_access: overseen.has_access(db, person.id) and person.left_at is none,
    }),
    exposed_to: colleagues.by_name(db, viewer, overseen.leavers_who_know(db)),
    at_risk_from: colleagues.by_name(db, viewer, overseen.leavers_who_put_at_risk(db)),
    replace_first: storage.mentions(db, viewer, overseen.holders_to_wait_for(db)),
    waiting: will_need.filter(person => overseen.known_since(db, person.id) is none),
    will_need,
    requests: overseen.open_requests(db).map(((person_id, request)) => OpenRequest {
      person: colleagues.one(db, viewer, person_id),
      reason: request.reason,
      at: request.at,
      line_number: request.line_number,
    }),
  }
}

// Gives none to someone who may only see the credential's entry in the catalog.
export query one(user: User, db: State, id: Text) -> Ledger? {
  claim if succeeds { (result is not none) == db.is_overseer(user, id) }

  claim if succeeds and result is some(shown) { shown.entry.id == id and shown.agrees_with(db) }

  claim if succeeds and result is some(shown) {
    shown.readers is some(found)
      and found.agrees_with(db, id)
      and if found.is_partial {
        user.role < Role.lead.rank() and found.names_no_stranger(db, user.id)
      }
  }

  // Nobody is in both of the page's lists.
  claim if succeeds and result is some(shown) and shown.readers is some(found) {
    every reader in found.people {
      not shown.knowers.any(it => it.person.id == reader.person.id)
    }
  }

  viewer = db.viewer(user)
  overseen = try db.oversight(viewer, id)
  Ledger { ..ledger(db, viewer, overseen), readers: readers.of(db, viewer, overseen) }
}

pub fn all_overseen(db: State, viewer: Viewer) -> List<Oversight> {
  claim if succeeds {
    every id: Text {
      result.any(it => it.id == id) == db.oversees(viewer.id, viewer.is_lead, id)
    }
  }

  claim if succeeds {
    every overseen in result {
      overseen.is_keeper == (db.listed(overseen.id)?.keeper_id == viewer.id)
    }
  }

  credentials.worst_first(db, viewer).filter_map(id => db.oversight(viewer, id))
}

// The ledgers in which something is waiting for the keeper.
export query needing_work(user: User, db: State) -> List<Ledger> {
  // A keeper gets exactly those of their own credentials that need work, and a lead gets
  // everyone's.
  claim if succeeds {
    every id: Text {
      result.any(it => it.entry.id == id) == (db.is_overseer(user, id) and db.needs_work(id))
    }
  }

  claim if succeeds {
    every shown in result {
      shown.agrees_with(db) and shown.is_mine == (shown.entry.keeper.id == user.id)
    }
  }

  viewer = db.viewer(user)
  all = all_overseen(db, viewer).map(overseen => ledger(db, viewer, overseen))
  prove every shown in all { shown.has_work() == db.needs_work(shown.entry.id) } by {
    shows_its_work(shown, db)
  }

  all.filter(it => it.has_work())
}

// A credential's ledger is what only its keeper and the leads may know about it.
import server/backend { User }
import ./colleagues { Colleague }
import ./credentials { Entry }
import ./rows { Note }
import ./state { Oversight, State, Viewer }

// Someone who was given the current version.
pub data Knower { person: Colleague, since: Moment, has_access: Bool }

pub data OpenRequest { person: Colleague, reason: Note, at: Moment }

pub data Ledger {
  entry: Entry,
  is_mine: Bool,
  knowers: List<Knower>,
  exposed_to: List<Colleague>,
  will_need: List<Colleague>,  // They have to be told the next version.
  waiting: List<Colleague>,    // They have access, but haven't been told this version.
  requests: List<OpenRequest>,
}

pub fn ledger(db: State, viewer: Viewer, overseen: Oversight) -> Ledger {
  claim if succeeds { result.entry.id == overseen.id }
  claim if succeeds {
    every person_id: Text {
      result.will_need.any(it => it.id == person_id)
        == db.needs_next_version(person_id, overseen.id)
    }
  }

  will_need = colleagues.by_name(db, viewer, db.will_need(overseen))
  Ledger {
    entry: credentials.entry(db, viewer, overseen.id),
    is_mine: overseen.is_keeper,
    knowers: colleagues.by_name(db, viewer, db.knowers(overseen)).map(person => Knower {
      person,
      since: db.told_at(overseen, person.id) else panic("a knower has a receipt"),
      has_access: db.is_granted(overseen, person.id) and person.left_at is none,
    }),
    exposed_to: colleagues.by_name(db, viewer, db.exposed_to(overseen)),
    waiting: will_need.filter(person => db.told_at(overseen, person.id) is none),
    will_need,
    requests: db.requests(overseen).map(((person_id, request)) => OpenRequest {
      person: colleagues.one(db, viewer, person_id),
      reason: request.reason,
      at: request.at,
    }),
  }
}

// Gives none to someone who may only see the credential's entry in the catalog.
export query one(user: User, db: State, id: Text) -> Ledger? {
  viewer = db.viewer(user)
  ledger(db, viewer, try db.oversight(viewer, id))
}

pub fn all_overseen(db: State, viewer: Viewer) -> List<Oversight> {
  claim if succeeds {
    every id: Text { result.any(it => it.id == id) == db.oversees(viewer, id) }
  }

  credentials.worst_first(db, viewer).filter_map(id => db.oversight(viewer, id))
}

// The ledgers in which something is waiting for the keeper.
export query needing_work(user: User, db: State) -> List<Ledger> {
  viewer = db.viewer(user)
  all_overseen(db, viewer)
    .map(overseen => ledger(db, viewer, overseen))
    .filter(it => it.exposed_to.size + it.waiting.size + it.requests.size > 0)
}

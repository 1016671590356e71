// A credential's ledger is what only its keeper and the leads may know about it.
import server/backend { User }
import ./colleagues { Colleague }
import ./credentials { Entry }
import ./state { Oversight, State, Viewer }

// Someone who was given the current version.
pub data Knower { person: Colleague, since: Moment }

pub data Ledger { entry: Entry, is_mine: Bool, knowers: List<Knower>, exposed_to: List<Colleague> }

pub fn ledger(db: State, viewer: Viewer, overseen: Oversight) -> Ledger {
  Ledger {
    entry: credentials.entry(db, viewer, overseen.id),
    is_mine: overseen.is_keeper,
    exposed_to: colleagues.by_name(db, viewer, db.exposed_to(overseen)),
    knowers: colleagues.by_name(db, viewer, db.knowers(overseen)).map(person => Knower {
      person,
      since: db.told_at(overseen, person.id) else panic("a knower has a receipt"),
    }),
  }
}

// Gives none to someone who may only see the credential's entry in the catalog.
export query one(user: User, db: State, id: Text) -> Ledger? {
  viewer = db.viewer(user)
  ledger(db, viewer, try db.oversight(viewer, id))
}

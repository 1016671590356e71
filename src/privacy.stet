// Proves that what an engineer is told about a credential that they don't keep says nothing of who
// else knows it or wants it. Nothing calls these functions.
import server/backend { User }
import ./credentials
import ./history
import ./ledgers
import ./state { State }
import ./storage

// A refusal could give something away too.
type Outcome<T, E> = replied(T) | refused(E)

fn outcome<T, E>(ask: fn() -> T fails E) -> Outcome<T, E> {
  :replied(ask() catch refusal { return :refused(refusal) })
}

// Nothing that this user may know about this credential tells the two States apart.
spec fn look_alike(db: State, other: State, user: User, id: Text) -> Bool {
  not db.is_overseer(user, id) and db.has_same_open_rows(other, user.id, id)
}

pub fn entry_tells_nothing(db: State, other: State, user: User, id: Text) -> ProofOnly<Bool>
    fails nothing {
  proved require look_alike(db, other, user, id)
  claim result

  here = outcome(() => credentials.one(user, db, id))
  there = outcome(() => credentials.one(user, other, id))
  proof_only(identical(here, there))
}

pub fn ledger_tells_nothing(db: State, other: State, user: User, id: Text) -> ProofOnly<Bool>
    fails nothing {
  proved require look_alike(db, other, user, id)
  claim result

  here = outcome(() => ledgers.one(user, db, id))
  there = outcome(() => ledgers.one(user, other, id))
  proof_only(identical(here, there))
}

pub fn history_tells_nothing(
  db: State,
  other: State,
  user: User,
  id: Text,
  before: Int?,
) -> ProofOnly<Bool> fails nothing {
  proved require look_alike(db, other, user, id)
  claim result

  here = outcome(() => history.lines(user, db, id, before))
  there = outcome(() => history.lines(user, other, id, before))
  proof_only(identical(here, there))
}

pub fn taking_out_tells_nothing(db: State, other: State, user: User, id: Text) -> ProofOnly<Bool>
    fails nothing {
  proved require look_alike(db, other, user, id)
  claim result

  here = outcome(() => storage.taken_out(user, db, id))
  there = outcome(() => storage.taken_out(user, other, id))
  proof_only(identical(here, there))
}

// What's stored where is open to everyone, so this is about keepers too.
pub fn storage_tells_nothing(db: State, other: State, user: User, id: Text) -> ProofOnly<Bool>
    fails nothing {
  proved require db.has_same_open_rows(other, user.id, id) and db.has_same_placements(other)
  claim result

  here = outcome(() => storage.one(user, db, id))
  there = outcome(() => storage.one(user, other, id))
  proof_only(identical(here, there))
}

// Those who could have read a credential's current version inside another, but weren't given it.
import ./colleagues { Colleague }
import ./state { Oversight, State, Viewer }

pub data Reader { person: Colleague, since: Moment? }

// If it's partial, it has no times, and there may be others whom only a lead can see.
pub data Readers { people: List<Reader>, is_partial: Bool }

pub fn of(db: State, viewer: Viewer, overseen: Oversight) -> Readers {
  (times, is_partial) = db.readers(viewer, overseen)
  people = colleagues.by_name(db, viewer, times.keys())
  Readers { people: people.map(person => Reader { person, since: times[person.id] }), is_partial }
}

// Those who could have read a credential's current version inside another, but weren't given it.
import ./colleagues { Colleague }
import ./state { Oversight, State, Viewer }

pub data Reader { person: Colleague, since: Moment }

pub fn of(db: State, lead: Viewer, overseen: Oversight) -> List<Reader> {
  times = db.readers(lead, overseen)
  colleagues.by_name(db, lead, times.keys())
    .map(person => Reader { person, since: times[person.id] })
}

// Those who could have read a credential's current version inside another, but weren't given it.
import ./colleagues { Colleague }
import ./state { Oversight, State, Viewer, VisibleReaders }

pub data Reader { person: Colleague, since: Moment? }

// If it's partial, it has no times, and there may be others whom only a lead can see.
pub data Readers { people: List<Reader>, is_partial: Bool }

// It names nobody wrongly and misses no leaver. Unless it's partial, it misses nobody.
pub spec fn Readers.agrees_with(self, db: State, id: Text) -> Bool {
  (every reader in @people {
    db.only_could_read(reader.person.id, id)
      and reader.since == if @is_partial { none } else { db.readable_since(reader.person.id, id) }
  })
    and every person_id: Text {
      if db.only_could_read(person_id, id) and (not @is_partial or db.is_leaver(person_id)) {
        @people.any(it => it.person.id == person_id)
      }
    }
}

// Each of them has left, or is already in the history of something that this keeper keeps.
pub spec fn Readers.names_no_stranger(self, db: State, keeper_id: Text) -> Bool {
  every reader in @people {
    db.is_leaver(reader.person.id) or db.has_received_from(reader.person.id, keeper_id)
  }
}

pub fn of(db: State, viewer: Viewer, overseen: Oversight) -> Readers {
  claim if succeeds { result.agrees_with(db, overseen.id) }
  claim if succeeds and result.is_partial {
    not viewer.is_lead and result.names_no_stranger(db, viewer.id)
  }

  VisibleReaders { times, is_partial } = overseen.readers(db, viewer)
  people = colleagues.by_name(db, viewer, times.keys())
  Readers { people: people.map(person => Reader { person, since: times[person.id] }), is_partial }
}

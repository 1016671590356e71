// People, as the page is told of them.
import fields
import text_search
import server/backend { User }
import ./state { State, Viewer }

pub data Colleague { key id: Text, name: Text, left_at: Moment? }

pub Colleague is fields.Fields

pub fn one(db: State, viewer: Viewer, id: Str) -> Colleague {
  person = viewer.find_person(db, id)
  Colleague { id, name: person.name, left_at: person.left_at }
}

pub fn by_name(db: State, viewer: Viewer, ids: [Text]) -> List<Colleague> {
  claim if succeeds {
    every id: Text { result.any(it => it.id == id) == ids.has(id) }
  }

  ids.map(id => one(db, viewer, id)).sorted_by(it => text_search.fold(it.name))
}

// This includes those who have left, whom a keeper needs for a late handover.
export query everyone(user: User, db: State) -> List<Colleague> {
  viewer = db.viewer(user)
  by_name(db, viewer, viewer.person_ids(db))
}

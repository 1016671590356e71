// People, as the page is told of them.
import fields
import text_search
import ./state { State, Viewer }

pub data Colleague { key id: Text, name: Text }

pub Colleague is fields.Fields

pub fn one(db: State, viewer: Viewer, id: Str) -> Colleague {
  Colleague { id, name: db.person(viewer, id).name }
}

pub fn by_name(db: State, viewer: Viewer, ids: [Text]) -> List<Colleague> {
  ids.map(id => one(db, viewer, id)).sorted_by(it => text_search.fold(it.name))
}

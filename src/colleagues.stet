// People, as the page is told of them.
import fields
import ./state { State, Viewer }

pub data Colleague { key id: Text, name: Text }

pub Colleague is fields.Fields

pub fn one(db: State, viewer: Viewer, id: Str) -> Colleague {
  Colleague { id, name: db.person(viewer, id).name }
}

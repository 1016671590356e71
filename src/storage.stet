// Credentials that are stored inside others. Everyone may see that, and keepers record it.
import text_search
import server/backend { Tx, User }
import ./notices
import ./state { State, Viewer }

// A credential that's named beside another. It has no status, since that may be private.
pub data Mention { key id: Text, name: Text, is_retired: Bool }

pub fn mentions(db: State, viewer: Viewer, ids: [Text]) -> List<Mention> {
  ids.map(id => mention(db, viewer, id)).sorted_by(it => text_search.fold(it.name))
}

fn mention(db: State, viewer: Viewer, id: Str) -> Mention {
  credential = db.credential(viewer, id)
  Mention { id, name: credential.name, is_retired: credential.is_retired }
}

pub data Storage {
  holders: List<Mention>,
  contents: List<Mention>,
  opens: List<Mention>,  // All that could be read with it, at any depth.
}

export query one(user: User, db: State, id: Text) -> Storage {
  viewer = db.viewer(user)
  Storage {
    holders: mentions(db, viewer, db.holder_ids(viewer, id)),
    contents: mentions(db, viewer, db.content_ids(viewer, id)),
    opens: mentions(db, viewer, db.opened_ids(viewer, id)),
  }
}

// This takes no version, since it goes for every version until the credential is taken out.
export mutation store_in(edit db: State, edit tx: Tx, id: Text, holder_id: Text) {
  earlier = copy db
  db.store_in(tx, id, holder_id)
  notices.queue_alerts(edit tx, db.alerts_within(earlier, id))
}

// This can only end the wait of the caller's own credential, so there's nobody to mail.
export mutation take_out(edit db: State, edit tx: Tx, id: Text, holder_id: Text) {
  db.take_out(tx, id, holder_id)
}

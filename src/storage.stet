// Credentials that are stored inside others. Everyone may see that, and keepers record it.
import text_search
import server/backend { Tx, User }
import ./rows { Place, ReceiptKey }
import ./state { State, Viewer }

// A credential that's named beside another. It has no status, since that may be private.
pub data Mention { key id: Text, name: Text, is_retired: Bool }

pub fn mentions(db: State, viewer: Viewer, ids: [Text]) -> List<Mention> {
  claim if succeeds {
    every id: Text { result.any(it => it.id == id) == ids.has(id) }
  }

  ids.map(id => mention(db, viewer, id)).sorted_by(it => text_search.fold(it.name))
}

fn mention(db: State, viewer: Viewer, id: Str) -> Mention {
  credential = viewer.find_credential(db, id)
  Mention { id, name: credential.name, is_retired: credential.is_retired }
}

pub data Storage {
  holders: List<Mention>,
  contents: List<Mention>,
  opens: List<Mention>,  // All that could be read with it, at any depth.
}

export query one(user: User, db: State, id: Text) -> Storage {
  claim if succeeds {
    every other_id: Text {
      result.holders.any(it => it.id == other_id) == db.is_stored((other_id, id))
        and result.contents.any(it => it.id == other_id) == db.is_stored((id, other_id))
    }
  }

  claim if succeeds {
    every other_id: Text {
      result.opens.any(it => it.id == other_id)
        == (other_id != id and db.is_within(other_id, id, skips_retired: true))
    }
  }

  viewer = db.viewer(user)
  Storage {
    holders: mentions(db, viewer, viewer.holders_of(db, id)),
    contents: mentions(db, viewer, viewer.contents_of(db, id)),
    opens: mentions(db, viewer, viewer.opened_ids(db, id)),
  }
}

// What a late handover of this holder won't put at risk, though the leaver may have read it there.
// This comes from the holder's history, so it's empty for anyone but its keeper and the leads.
export query taken_out(user: User, db: State, id: Text) -> List<Mention> {
  claim if succeeds {
    every other_id: Text {
      result.any(it => it.id == other_id)
        == (db.is_overseer(user, id)
          and db.has_parted_at_latest((id, other_id))
          and not db.is_within(other_id, id, skips_retired: true))
    }
  }

  viewer = db.viewer(user)
  overseen = db.oversight(viewer, id) else return []
  mentions(db, viewer, overseen.taken_out_ids(db))
}

// This takes no version, since it goes for every version until the credential is taken out.
export mutation store_in(edit db: State, edit tx: Tx, id: Text, holder_id: Text) {
  claim succeeds
    == ((old db).listed(id)?.keeper_id == old tx.user_id
      and (old db).listed(id)?.is_retired == false
      and (old db).listed(holder_id)?.is_retired == false
      and not (old db).is_within(holder_id, id, skips_retired: false))
  claim if succeeds { only_moves(old db, db, (holder_id, id), is_stored: true) }

  db.with_alerts(edit tx, :credential(id), (draft, by) => draft.store_in(by, id, holder_id))
}

// This can only end the wait of the caller's own credential, so there's nobody to mail.
export mutation take_out(edit db: State, edit tx: Tx, id: Text, holder_id: Text) {
  claim succeeds
    == ((old db).listed(id)?.keeper_id == old tx.user_id and (old db).listed(holder_id) is not none)
  claim if succeeds { only_moves(old db, db, (holder_id, id), is_stored: false) }

  db.take_out(tx, id, holder_id)
}

// Just this one place changes, and nobody receives anything or gets access. A repeat does nothing.
spec fn only_moves(before: State, after: State, moved: Place, is_stored: Bool) -> Bool {
  (every place: Place {
    after.is_stored(place) == if place == moved { is_stored } else { before.is_stored(place) }
  })
    and (every key: ReceiptKey { after.has_receipt(key) == before.has_receipt(key) })
    and (every key: (Text, Text) { identical(after.need(key), before.need(key)) })
    and (before.is_stored(moved) != is_stored or identical(after, before))
}

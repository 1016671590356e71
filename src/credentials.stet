// The catalog of credentials, which everyone reads and leads look after.
import calls { Edit, Seen }
import fields
import server/backend { Staff, Tx, User }
import ./colleagues { Colleague }
import ./rows { Credential, Impact, Name, Note }
import ./secrets
import ./state { State, Viewer }

pub data Details { name: Name, purpose: Note = "", impact: Impact = :normal }

pub Details is fields.Fields

// What anyone on the team may know about a credential.
pub data Entry {
  key id: Text,
  details: Details,
  keeper: Colleague,
  version: Int,
  version_since: Moment,
}

pub Entry is fields.Fields

fn details_of(credential: Credential) -> Details {
  Details { name: credential.name, purpose: credential.purpose, impact: credential.impact }
}

pub fn entry(db: State, viewer: Viewer, id: Str) -> Entry {
  credential = db.credential(viewer, id)
  Entry {
    id,
    details: details_of(credential),
    keeper: colleagues.one(db, viewer, credential.keeper_id),
    version: credential.version,
    version_since: credential.version_since,
  }
}

export query list(user: User, db: State) -> List<Entry> {
  viewer = db.viewer(user)
  db.credential_ids(viewer).map(id => entry(db, viewer, id))
}

export query one(user: User, db: State, id: Text) -> Entry { entry(db, db.viewer(user), id) }

export mutation add(
  _: Staff,
  edit db: State,
  edit tx: Tx,
  details: Details,
  keeper_id: Text,
) -> Text {
  refuse_secrets(details)
  Details { name, purpose, impact } = details
  db.list_credential(edit tx, Credential {
    name,
    purpose,
    impact,
    keeper_id,
    version_since: tx.now,
  })
}

export mutation describe(lead: Staff, edit db: State, id: Text, change: Edit<Details>) -> Details {
  details = change.over(details_of(db.credential(db.viewer(User.of_staff(lead)), id)))
  refuse_secrets(details)
  db.describe_credential(id, details.name, details.purpose, details.impact)
  details
}

export mutation name_keeper(
  lead: Staff,
  edit db: State,
  edit tx: Tx,
  id: Text,
  seen_keeper_id: Seen<Text>,
  keeper_id: Text,
) {
  credential = db.credential(db.viewer(User.of_staff(lead)), id)
  seen_keeper_id.check_unchanged(
    credential.keeper_id,
    message: "Another lead has just named a keeper for this.",
  )
  db.name_keeper(edit tx, id, keeper_id)
}

fn refuse_secrets(details: Details) {
  secrets.refuse_in(details.name, "name")
  secrets.refuse_in(details.purpose, "purpose")
}

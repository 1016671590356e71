// The catalog of credentials, which everyone reads and leads look after.
import calls { Edit, Seen }
import fields
import text_search
import server/backend { Staff, Tx, User }
import ./colleagues { Colleague }
import ./notices
import ./rows { Credential, Impact, Name, Need, Note }
import ./secrets
import ./state { State, Viewer }

pub data Details { name: Name, purpose: Note = "", impact: Impact = :normal }

pub Details is fields.Fields

// Where the viewer stands with a credential. After `access_ended`, they still know this version.
pub type Standing =
  | keeper
  | up_to_date
  | out_of_date
  | requested
  | declined
  | access_ended
  | no_access

table standing(is_retired: Bool, is_keeper: Bool, need: Need?, knows_it: Bool) -> Standing {
  _    | true | _                   | _     => :keeper
  true | _    | _                   | _     => :no_access
  _    | _    | some(:granted)      | true  => :up_to_date
  _    | _    | some(:granted)      | false => :out_of_date
  _    | _    | some(:requested(_)) | _     => :requested
  _    | _    | some(:declined(_))  | _     => :declined
  _    | _    | none                | true  => :access_ended
  _    | _    | none                | false => :no_access
}

// To someone who doesn't oversee it, an exposed or at-risk credential is just in use.
pub table Status | needs_replacing: Bool {
  exposed        | true
  at_risk        | true
  in_use         | false
  retired        | false
}

fn status(db: State, viewer: Viewer, id: Text) -> Status {
  claim if succeeds {
    (result is :exposed) == (db.oversight(viewer, id) is not none and db.is_exposed(id))
  }

  claim if succeeds {
    (result is :at_risk) == (db.oversight(viewer, id) is not none and db.is_at_risk(id))
  }

  if db.oversight(viewer, id) is some(overseen) {
    if not overseen.leavers_who_know(db).is_empty() { return :exposed }
    if not overseen.leavers_who_put_at_risk(db).is_empty() { return :at_risk }
  }

  if viewer.find_credential(db, id).is_retired { :retired } else { :in_use }
}

// A credential, as the catalog shows it to one person.
pub data Entry {
  key id: Text,
  details: Details,
  keeper: Colleague,
  version: Int,
  version_since: Moment,
  status: Status,
  standing: Standing,
  refusal: Text,  // What the keeper said, if they declined this person's request.
}

fn details_of(credential: Credential) -> Details {
  Details { name: credential.name, purpose: credential.purpose, impact: credential.impact }
}

pub fn entry(db: State, viewer: Viewer, id: Str) -> Entry {
  claim if succeeds {
    result.id == id and result.agrees_with(db, db.oversees(viewer.id, viewer.is_lead, id))
  }

  (credential, need) = (viewer.find_credential(db, id), viewer.own_need(db, id))
  is_keeper = credential.keeper_id == viewer.id
  Entry {
    id,
    details: details_of(credential),
    keeper: colleagues.one(db, viewer, credential.keeper_id),
    version: credential.version,
    version_since: credential.version_since,
    status: status(db, viewer, id),
    standing: standing(credential.is_retired, is_keeper, need, viewer.knows(db, id)),
    refusal: if need is some(:declined(note)) { note } else { "" },
  }
}

// The id of every credential, by impact and then by name.
pub fn worst_first(db: State, viewer: Viewer) -> List<Text> {
  claim if succeeds {
    every id: Text { result.has(id) == (db.listed(id) is not none) }
  }

  viewer.credential_ids(db).sorted_by(id => {
    credential = viewer.find_credential(db, id)
    (Int(credential.impact), text_search.fold(credential.name))
  })
}

// It has the right version and keeper. It shows as exposed or at risk exactly when it is, if they
// may know.
pub spec fn Entry.agrees_with(self, db: State, is_overseen: Bool) -> Bool {
  db.listed(@id) is some(credential)
    and @version == credential.version
    and @keeper.id == credential.keeper_id
    and (@status is :exposed) == (is_overseen and db.is_exposed(@id))
    and (@status is :at_risk) == (is_overseen and db.is_at_risk(@id))
}

export query list(user: User, db: State) -> List<Entry> {
  claim if succeeds {
    every id: Text { result.any(it => it.id == id) == (db.listed(id) is not none) }
  }

  claim if succeeds {
    every shown in result { shown.agrees_with(db, db.is_overseer(user, shown.id)) }
  }

  viewer = db.viewer(user)
  worst_first(db, viewer).map(id => entry(db, viewer, id))
}

export query one(user: User, db: State, id: Text) -> Entry {
  claim if succeeds {
    result.id == id and result.agrees_with(db, db.is_overseer(user, id))
  }

  entry(db, db.viewer(user), id)
}

export mutation add(
  _: Staff,
  edit db: State,
  edit tx: Tx,
  details: Details,
  keeper_id: Text,
) -> Text {
  refuse_secrets(details)
  Details { name, purpose, impact } = details
  db.list_credential(edit tx, Credential {
    name,
    purpose,
    impact,
    keeper_id,
    version_since: tx.now,
  })
}

export mutation describe(
  lead: Staff,
  edit db: State,
  edit tx: Tx,
  id: Text,
  change: Edit<Details>,
) -> Details {
  details = change.over(details_of(db.viewer(User.of_staff(lead)).find_credential(db, id)))
  refuse_secrets(details)
  db.describe_credential(tx, id, details.name, details.purpose, details.impact)
  details
}

export mutation name_keeper(
  lead: Staff,
  edit db: State,
  edit tx: Tx,
  id: Text,
  seen_keeper_id: Seen<Text>,
  keeper_id: Text,
) {
  claim if succeeds {
    db.listed(id)?.keeper_id == keeper_id and db.is_on_team(keeper_id)
  }

  credential = db.viewer(User.of_staff(lead)).find_credential(db, id)
  seen_keeper_id.check_unchanged(
    credential.keeper_id,
    message: "Another lead has just named a keeper for this.",
  )
  db.name_keeper(tx, id, keeper_id)
  notices.queue(edit tx, keeper_id, :named_keeper)
  notices.queue(edit tx, credential.keeper_id, :former_keeper)
}

fn refuse_secrets(details: Details) {
  secrets.refuse_in(details.name, "name")
  secrets.refuse_in(details.purpose, "purpose")
}

// Who may see and do what. The exports that are only for leads say so by taking `Staff`.
//
// An export reads State through a method of a Viewer or an Oversight. One that passes on what
// another part works out has the same name as it does there.
part of state

// A caller who is on the team. Only this module can make one, so an export can't skip the check, or
// ask as someone else.
pub check Viewer { pub readonly id: Text, pub readonly is_lead: Bool }

pub fn State.viewer(self, user: User) -> Viewer {
  claim succeeds == @is_on_team(user.id)

  if not @people.has(user.id) or @has_left(user.id) {
    fail calls.forbidden("You aren't on this team.")
  }

  Viewer { id: user.id, is_lead: user.role >= Role.lead.rank() }
}

// For an answer that has to cover every credential. Only leads are staff today, but if a lower role
// ever were, it should be refused, and not given a list that's silently short.
pub fn State.lead_viewer(self, staff: Staff) -> Viewer {
  viewer = @viewer(User.of_staff(staff))
  if not viewer.is_lead { fail calls.forbidden("Only a security lead can see that.") }

  viewer
}

// This is all that a visitor may know.
pub fn State.is_set_up(self) -> Bool { @people.size() > 0 }

// ## What everyone on the team may see

pub fn Viewer.person_ids(self, db: State) -> List<Text> { db.people.all().keys() }

pub fn Viewer.find_person(self, db: State, id: Str) -> Person { db.find_person(id) }

// Everyone sees the catalog, since that's what they request from.
pub fn Viewer.credential_ids(self, db: State) -> List<Text> { db.credentials.all().keys() }

pub fn Viewer.find_credential(self, db: State, id: Str) -> Credential { db.find_credential(id) }

// Everyone sees what's stored where, too.
pub fn Viewer.holders_of(self, db: State, id: Text) -> List<Text> { db.holders_of(id) }

pub fn Viewer.contents_of(self, db: State, id: Text) -> List<Text> { db.contents_of(id) }

pub fn Viewer.opened_ids(self, db: State, id: Text) -> List<Text> { db.opened_ids(id) }

// Of who has a credential or wants it, they only see their own part.
pub fn Viewer.own_need(self, db: State, id: Str) -> Need? { db.needs.get((id, @id)) }

pub fn Viewer.knows(self, db: State, id: Str) -> Bool { db.known_since(id, @id) is not none }

// ## What only a lead may see of a person

pub fn Viewer.invitee_ids(self, db: State, inviter_id: Text) -> List<Text> {
  proved require @is_lead

  db.invitee_ids(inviter_id)
}

pub fn Viewer.has_ended_link(self, db: State, person_id: Str) -> Bool {
  proved require @is_lead

  db.invitees.get(person_id)?.has_ended_link == true
}

pub fn Viewer.moves(self, db: State, person_id: Str, before: Int?) -> List<Move> {
  proved require @is_lead

  db.moves(person_id, before)
}

// ## Who knows what
// That tells an attacker whom to go after, so it's only for a credential's keeper and the leads.

// The right to see one credential's ledger. Each function that gives out part of one asks for this.
pub check Oversight { pub readonly id: Text, pub readonly is_keeper: Bool }

pub fn State.oversight(self, viewer: Viewer, id: Str) -> Oversight? {
  claim (result is not none) == @oversees(viewer.id, viewer.is_lead, id)

  is_keeper = (try @credentials.get(id)).keeper_id == viewer.id
  if is_keeper or viewer.is_lead { Oversight { id, is_keeper } } else { none }
}

pub fn Oversight.who_knows(self, db: State) -> List<Text> { db.who_knows(@id) }

pub fn Oversight.known_since(self, db: State, person_id: Str) -> Moment? {
  db.known_since(@id, person_id)
}

pub fn Oversight.leavers_who_know(self, db: State) -> List<Text> { db.leavers_who_know(@id) }

pub fn Oversight.has_access(self, db: State, person_id: Str) -> Bool {
  db.has_access(@id, person_id)
}

pub fn Oversight.who_will_need(self, db: State) -> List<Text> { db.who_will_need(@id) }

pub fn Oversight.open_requests(self, db: State) -> List<(Text, Request)> { db.open_requests(@id) }

// These four come from its history.
pub fn Oversight.events(self, db: State, before: Int?) -> List<(Int, Event)> {
  db.events(@id, before)
}

pub fn Oversight.ending_after_departure(self, db: State, person_id: Str) -> Event? {
  db.ending_after_departure(@id, person_id)
}

pub fn Oversight.retirement(self, db: State) -> Event? { db.retirement(@id) }

pub fn Oversight.taken_out_ids(self, db: State) -> List<Text> { db.taken_out_ids(@id) }

// ## Who could have read it
// That can tell who knows a holder, so a keeper gets less of it than a lead does.

// Only leavers are named here, since a reader on the team would give away who knows a holder.
pub fn Oversight.leavers_who_put_at_risk(self, db: State) -> List<Text> {
  db.leavers_who_put_at_risk(@id)
}

// This and those leavers' names are all that a keeper learns of the holders that others keep.
pub fn Oversight.holders_to_wait_for(self, db: State) -> List<Text> { db.holders_to_wait_for(@id) }

pub fn Oversight.has_reading_of_current(self, db: State, lead: Viewer, person_id: Str) -> Bool {
  require lead.is_lead

  db.has_reading_of_current(@id, person_id)
}

// `times` has those who could have read the current version without receiving it, and since when.
// A partial answer may leave some out, and has no times.
pub data VisibleReaders { times: Map<Text, Moment?>, is_partial: Bool }

// Once a holder that someone else keeps has opened this version, any name or time might tell who
// knows that holder. Then a keeper only gets the leavers and their own holders' people.
pub fn Oversight.readers(self, db: State, viewer: Viewer) -> VisibleReaders {
  claim every person_id, since in result.times {
    db.only_could_read(person_id, @id)
      and since == if result.is_partial { none } else { db.readable_since(person_id, @id) }
  }

  claim every person_id: Text {
    if db.only_could_read(person_id, @id) and (not result.is_partial or db.is_leaver(person_id)) {
      result.times.has(person_id)
    }
  }

  claim if result.is_partial {
    not viewer.is_lead and every person_id, _ in result.times {
      db.is_leaver(person_id) or db.has_received_from(person_id, viewer.id)
    }
  }

  // It's only whole for an engineer if they keep each of these.
  claim viewer.is_lead
    or result.is_partial
    or every way in db.ways_in(viewer.id, @id) { db.listed(way.id)?.keeper_id == viewer.id }

  whole = VisibleReaders { times: db.who_only_could_read(@id), is_partial: false }
  if viewer.is_lead { return whole }
  ways = db.ways_in(viewer.id, @id)
  if ways.all(it => db.is_kept_by(viewer.id, it.id)) { return whole }

  own_people = db.who_had(ways.filter(it => db.is_kept_by(viewer.id, it.id)))
  shown = whole.times.keys().filter(it => db.has_left(it) or own_people.has(it))
  VisibleReaders { times: Map.of(shown, it => (it, none)), is_partial: true }
}

// ## What only a keeper may do

fn State.kept_credential(self, tx: Tx, id: Str) -> Credential {
  credential = @find_credential(id)
  if credential.keeper_id != tx.user_id { fail calls.forbidden("Only its keeper can do that.") }

  credential
}

// Anyone may end their own access, but only the keeper may end someone else's.
fn State.credential_to_end_access_to(self, tx: Tx, id: Str, person_id: Str) -> Credential {
  if person_id == tx.user_id { @find_credential(id) } else { @kept_credential(tx, id) }
}

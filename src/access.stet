// Who may see and do what. The exports that are only for leads say so by taking `Staff`.
part of state

// A caller who is on the team. Only this module can make one, so an export can't skip the check, or
// ask as someone else.
pub check Viewer { pub readonly id: Text, pub readonly is_lead: Bool }

pub fn State.viewer(self, user: User) -> Viewer {
  claim succeeds == @is_on_team(user.id)

  if not @people.has(user.id) or @has_left(user.id) {
    fail calls.forbidden("You aren't on this team.")
  }

  Viewer { id: user.id, is_lead: user.role >= Role.lead.rank() }
}

// For an answer that has to cover every credential. Only leads are staff today, but if a lower role
// ever were, it should be refused, and not given a list that's silently short.
pub fn State.lead_viewer(self, staff: Staff) -> Viewer {
  viewer = @viewer(User.of_staff(staff))
  if not viewer.is_lead { fail calls.forbidden("Only a security lead can see that.") }

  viewer
}

pub fn State.person_ids(self, _viewer: Viewer) -> List<Text> { @people.all().keys() }

pub fn State.person(self, _viewer: Viewer, id: Str) -> Person { @find_person(id) }

// Those whom this person has invited, whether or not they've accepted. It's for leads alone.
pub fn State.invitee_ids(self, _staff: Staff, inviter_id: Text) -> List<Text> {
  claim every id: Text { result.has(id) == @has_invited(inviter_id, id) }

  @invitees.all()
    .keys()
    .filter(id => @invitees.get(id) is some(it) and it.inviter_ids.has(inviter_id))
}

pub fn State.is_link_ended(self, _staff: Staff, id: Str) -> Bool {
  @invitees.get(id)?.has_ended_link == true
}

// A departure or a return. A person's are numbered from 0, so absence n has 2n and 2n + 1.
pub data Move { number: Int, is_return: Bool, at: Moment, by_id: Text? }

// One page of a person's moves, newest first, for leads alone. Their numbers are under `before`.
pub fn State.moves(self, staff: Staff, id: Str, before: Int?) -> List<Move> {
  // These only grow too, and the checklist's screen waits for them.
  claim if succeeds { result.size <= 100 }

  _ = @lead_viewer(staff)
  count = 2 * @absences.count_under(id) + if @find_person(id).left_at is none { 0 } else { 1 }
  end = (before else count).clamp(0, count)
  List.filled_by(min(end, history_page_size), i => @move_numbered(id, end - 1 - i))
}

fn State.move_numbered(self, id: Str, number: Int) -> Move {
  is_return = number % 2 == 1
  (at, by_id) = match @absences.get((id, number / 2)) {
    some(absence) if is_return => (absence.back_at, some(absence.back_by_id))
    some(absence) => (absence.left_at, absence.left_by_id)
    none => {
      person = @find_person(id)
      (
        person.left_at else panic("only a leaver has a move after their absences"),
        person.left_by_id,
      )
    }
  }

  Move { number, is_return, at, by_id }
}

// Everyone sees the catalog, since that's what they request from.
pub fn State.credential_ids(self, _viewer: Viewer) -> List<Text> { @credentials.all().keys() }

pub fn State.credential(self, _viewer: Viewer, id: Str) -> Credential { @find_credential(id) }

// Everyone sees what's stored where, too.
pub fn State.holder_ids(self, _viewer: Viewer, id: Text) -> List<Text> { @holders_of(id) }

pub fn State.content_ids(self, _viewer: Viewer, id: Text) -> List<Text> { @contents_of(id) }

// What someone who is given this credential could read with it, at any depth.
pub fn State.opened_ids(self, _viewer: Viewer, id: Text) -> List<Text> {
  @within(id, skips_retired: true).into_list().filter(it => it != id)
}

pub fn State.own_need(self, viewer: Viewer, id: Str) -> Need? { @needs.get((id, viewer.id)) }

pub fn State.knows(self, viewer: Viewer, id: Str) -> Bool {
  @known_since(id, viewer.id) is not none
}

// This is all that a visitor may know.
pub fn State.is_set_up(self) -> Bool { @people.size() > 0 }

// ## Who knows what
// That tells an attacker whom to go after, so it's only for a credential's keeper and the leads.

// The right to see one credential's ledger. Each function that gives out part of one asks for this.
pub check Oversight { pub readonly id: Text, pub readonly is_keeper: Bool }

pub fn State.oversight(self, viewer: Viewer, id: Str) -> Oversight? {
  claim (result is not none) == @oversees(viewer.id, viewer.is_lead, id)

  is_keeper = (try @credentials.get(id)).keeper_id == viewer.id
  if is_keeper or viewer.is_lead { Oversight { id, is_keeper } } else { none }
}

pub fn State.knowers(self, overseen: Oversight) -> List<Text> { @who_knows(overseen.id) }

pub fn State.exposed_to(self, overseen: Oversight) -> List<Text> { @leavers_who_know(overseen.id) }

// Only leavers are named here, since a reader on the team would give away who knows a holder.
pub fn State.at_risk_from(self, overseen: Oversight) -> List<Text> {
  @leavers_who_put_at_risk(overseen.id)
}

// Whether they could have read the current version. That says who knows a holder, so it's for
// leads.
pub fn State.could_read(self, lead: Viewer, overseen: Oversight, person_id: Str) -> Bool {
  require lead.is_lead

  @has_reading_of_current(overseen.id, person_id)
}

// Who could have read the current version without receiving it, since when, and whether that's only
// a partial answer. Once a holder that someone else keeps has opened it, any name or time might
// tell who knows that holder. Then a keeper only gets the leavers and their own holders' people.
pub fn State.readers(self, viewer: Viewer, overseen: Oversight) -> (Map<Text, Moment?>, Bool) {
  claim every person_id, since in result.0 {
    @only_could_read(person_id, overseen.id)
      and since == if result.1 { none } else { @readable_since(person_id, overseen.id) }
  }

  claim every person_id: Text {
    if @only_could_read(person_id, overseen.id) and (not result.1 or @is_leaver(person_id)) {
      result.0.has(person_id)
    }
  }

  claim if result.1 {
    not viewer.is_lead and every person_id, _ in result.0 {
      @is_leaver(person_id) or @has_received_from(person_id, viewer.id)
    }
  }

  // It's only whole for an engineer if they keep each of these.
  claim viewer.is_lead
    or result.1
    or every way in @ways_in(viewer.id, overseen.id) { @listed(way.id)?.keeper_id == viewer.id }

  times = @who_only_could_read(overseen.id)
  if viewer.is_lead { return (times, false) }
  ways = @ways_in(viewer.id, overseen.id)
  if ways.all(it => @is_kept_by(viewer.id, it.id)) { return (times, false) }

  own_people = @who_had(ways.filter(it => @is_kept_by(viewer.id, it.id)))
  shown = times.keys().filter(it => @has_left(it) or own_people.has(it))
  (Map.of(shown, it => (it, none)), true)
}

// This and those leavers' names are all that a keeper learns of the holders that others keep.
pub fn State.replace_first(self, overseen: Oversight) -> List<Text> {
  @holders_to_wait_for(overseen.id)
}

// What was taken directly out of this version, is still as it was then, and isn't opened by it now.
pub fn State.taken_out_ids(self, overseen: Oversight) -> List<Text> {
  claim every id: Text {
    result.has(id)
      == (@has_parted_at_latest((overseen.id, id))
        and not @is_within(id, overseen.id, skips_retired: true))
  }

  opened = @within(overseen.id, skips_retired: true)
  @partings_of(overseen.id)
    .into_list()
    .filter(it => it.0 == overseen.id and not opened.has(it.1) and @partings_of(it.1).has(it))
    .map(place => place.1)
}

pub fn State.told_at(self, overseen: Oversight, person_id: Str) -> Moment? {
  @known_since(overseen.id, person_id)
}

pub fn State.will_need(self, overseen: Oversight) -> List<Text> { @who_will_need(overseen.id) }

pub fn State.is_granted(self, overseen: Oversight, person_id: Str) -> Bool {
  @has_access(overseen.id, person_id)
}

pub fn State.requests(self, overseen: Oversight) -> List<(Text, Request)> {
  @open_requests(overseen.id)
}

// One page of the history, newest first, with each line's number. Those are all under `before`.
pub fn State.events(self, overseen: Oversight, before: Int?) -> List<(Int, Event)> {
  // A history only grows, so no export may be given the whole of one.
  claim result.size <= 100

  end = (overseen.id, before else Int.max_value())
  var page = List<(Int, Event)>()
  for row in @history.all().under(overseen.id).before(end).reversed() {
    if page.size == history_page_size { break }
    page.push((row.key().1, row.value()))
  }

  page
}

const history_page_size = 100

// The latest replacement or retirement that took this credential off this person's checklist, if
// that came after they left.
pub fn State.ending_after_departure(self, overseen: Oversight, person_id: Str) -> Event? {
  left = try @people.get(person_id)?.left_position()
  given = @receipts.all_with_key(it => it.person, person_id).under(overseen.id)
  readable = @readings.all_with_key(it => it.person, person_id).under(overseen.id)

  // Their last reading may be of a version that was already retired, so the one before counts too.
  last_versions = given.reversed().limit(1).keys().map(key => (key.1, left))
    + readable.reversed().limit(2).to_list().map(((key, it)) => (key.1, max(left, it.position())))
  last_versions
    .sorted_by(((version, _)) => version)
    .filter_map(((version, since)) => @ending_since(overseen.id, version, since))
    .last()
}

fn State.ending_since(self, id: Str, version: Int, since: Position) -> Event? {
  endings = @history.all_with_key(it => it.endings, (id, version))
  ending = try endings.reversed().limit(1).values().first()
  if ending.position() < since { none } else { ending }
}

// The latest retirement of a credential that's still retired.
pub fn State.retirement(self, overseen: Oversight) -> Event? {
  claim every person_id: Text {
    (result?.by_id == person_id) == @is_retired_by(person_id, overseen.id)
  }

  if not (try @credentials.get(overseen.id)).is_retired { return none }
  newest_first = @history.all_with_key(it => it.retirements, overseen.id).reversed()
  key = try newest_first.limit(1).keys().first()
  @history.get(key)
}

// ## What only a keeper may do

fn State.kept_credential(self, tx: Tx, id: Str) -> Credential {
  credential = @find_credential(id)
  if credential.keeper_id != tx.user_id { fail calls.forbidden("Only its keeper can do that.") }

  credential
}

// Anyone may end their own access, but only the keeper may end someone else's.
fn State.credential_to_end_access_to(self, tx: Tx, id: Str, person_id: Str) -> Credential {
  if person_id == tx.user_id { @find_credential(id) } else { @kept_credential(tx, id) }
}

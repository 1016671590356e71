// What's looked up in a credential's history, and among a person's departures and returns. Both
// only grow, so each of these takes one page, or finds its line by an index.
part of state

const history_page_size = 100

// One page of the history, newest first, with each line's number. Those are all under `before`.
fn State.events(self, id: Text, before: Int?) -> List<(Int, Event)> {
  // A history only grows, so no export may be given the whole of one.
  claim result.size <= 100

  end = (id, before else Int.max_value())
  var page = List<(Int, Event)>()
  for row in @history.all().under(id).before(end).reversed() {
    if page.size == history_page_size { break }
    page.push((row.key().1, row.value()))
  }

  page
}

// The latest replacement or retirement that took this credential off this person's checklist, if
// that came after they left.
fn State.ending_after_departure(self, id: Text, person_id: Str) -> Event? {
  left = try @people.get(person_id)?.left_position()
  given = @receipts.all_with_key(it => it.person, person_id).under(id)
  readable = @readings.all_with_key(it => it.person, person_id).under(id)

  // Their last reading may be of a version that was already retired, so the one before counts too.
  last_versions = given.reversed().limit(1).keys().map(key => (key.1, left))
    + readable.reversed().limit(2).to_list().map(((key, it)) => (key.1, max(left, it.position())))
  last_versions
    .sorted_by(((version, _)) => version)
    .filter_map(((version, since)) => @ending_since(id, version, since))
    .last()
}

fn State.ending_since(self, id: Str, version: Int, since: Position) -> Event? {
  endings = @history.all_with_key(it => it.endings, (id, version))
  ending = try endings.reversed().limit(1).values().first()
  if ending.position() < since { none } else { ending }
}

// The latest retirement of a credential that's still retired.
fn State.retirement(self, id: Text) -> Event? {
  claim every person_id: Text {
    (result?.by_id == person_id) == @is_retired_by(person_id, id)
  }

  if not (try @credentials.get(id)).is_retired { return none }
  newest_first = @history.all_with_key(it => it.retirements, id).reversed()
  key = try newest_first.limit(1).keys().first()
  @history.get(key)
}

// A departure or a return. A person's are numbered from 0, so absence n has 2n and 2n + 1.
pub data Move { number: Int, is_return: Bool, at: Moment, by_id: Text? }

// One page of a person's moves, newest first. Their numbers are under `before`.
fn State.moves(self, id: Str, before: Int?) -> List<Move> {
  // These only grow too, and the checklist's screen waits for them.
  claim if succeeds { result.size <= 100 }

  count = 2 * @absences.count_under(id) + if @find_person(id).left_at is none { 0 } else { 1 }
  end = (before else count).clamp(0, count)
  List.filled_by(min(end, history_page_size), i => @move_numbered(id, end - 1 - i))
}

fn State.move_numbered(self, id: Str, number: Int) -> Move {
  is_return = number % 2 == 1
  (at, by_id) = match @absences.get((id, number / 2)) {
    some(absence) if is_return => (absence.back_at, some(absence.back_by_id))
    some(absence) => (absence.left_at, absence.left_by_id)
    none => {
      person = @find_person(id)
      (
        person.left_at else panic("only a leaver has a move after their absences"),
        person.left_by_id,
      )
    }
  }

  Move { number, is_return, at, by_id }
}

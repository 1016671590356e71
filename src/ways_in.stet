// Which holders a credential's current version could have been read through. A reading doesn't say,
// so this is worked out from the histories. It only decides how much a keeper may be shown.
part of state

// Whoever had this version by `until` could have read the credential. It's `forever` if that goes
// on.
data Way { id: Text, version: Int, until: Position }

// A time that one version spent in a holder. Both ends count, since two changes that an earlier
// build saved can share a moment.
data Stay { holder_id: Text, from: Position, until: Position }

const outset = Position { serial: 0 }

const forever = Position {
  serial: Int.max_value(),
  at: Moment.checked_from_micros(1 << 59) else panic("it's the last Moment"),
}

// The current version itself, and each version of a holder that has opened it, at any depth. This
// stops at a holder that someone else keeps, since what opened that one isn't this keeper's to
// know.
fn State.ways_in(self, keeper_id: Str, id: Text) -> List<Way> {
  claim if @is_in_use(id) { is_open(result, id) }
  claim every place: Place {
    if @leads_out(keeper_id, place) and is_open(result, place.1) { is_open(result, place.0) }
  }

  version = @credentials.get(id)?.current_version() else return []
  var found = Map<(Text, Int), Position>()
  var pending: List<Way> = [Way { id, version, until: forever }]
  while pending.pop() is some(way) {
    invariant is_found_open(found, id) or is_open(pending, id)
    invariant every place: Place {
      if @leads_out(keeper_id, place) and is_found_open(found, place.1) {
        is_found_open(found, place.0) or is_open(pending, place.0)
      }
    }

    if found.get((way.id, way.version)) is some(until) and until >= way.until { continue }
    found[(way.id, way.version)] = way.until
    if @is_kept_by(keeper_id, way.id) {
      pending.extend(@stays(way).flat_map(stay => @ways_during(stay)))
    }
  }

  found.map((key, until) => Way { id: key.0, version: key.1, until })
}

// Whether some version of this credential is still a way in.
spec fn is_open(ways: [Way], id: Text) -> Bool {
  any way in ways { way.id == id and way.until == forever }
}

spec fn is_found_open(found: Map<(Text, Int), Position>, id: Text) -> Bool {
  any version: Int { found.get((id, version)) == forever }
}

// Whether one of this keeper's credentials is stored there, in a holder that's in use.
spec fn State.leads_out(self, keeper_id: Str, place: Place) -> Bool {
  @is_stored(place) and @listed(place.1)?.keeper_id == keeper_id and @is_in_use(place.0)
}

fn State.is_kept_by(self, keeper_id: Str, id: Str) -> Bool {
  @credentials.get(id)?.keeper_id == keeper_id
}

// Where this version was stored, for as long as it was a way in.
fn State.stays(self, way: Way) -> List<Stay> {
  claim every holder_id: Text {
    if way.until == forever and @is_stored((holder_id, way.id)) {
      any stay in result { stay.holder_id == holder_id and stay.until == forever }
    }
  }

  began = @ending_since(way.id, way.version - 1, outset)?.position() else outset
  present = @holders_of(way.id).map(holder_id => {
    placement = @placements.get((holder_id, way.id)) else panic("a holder has its placement")
    Stay { holder_id, from: max(began, placement.position()), until: way.until }
  })

  (present + @past_stays(way, began)).filter(it => it.from <= it.until)
}

fn State.past_stays(self, way: Way, began: Position) -> List<Stay> {
  var stays = List<Stay>(), taken_out = Map<Text, Position>()
  for row in @history.all_with_key(it => it.storings, way.id).reversed() {
    line = row.value()
    if line.version < way.version { break }
    if line.deed is :taken_out(_, holder_id) { taken_out[holder_id] = line.position() }
    if line.deed is :stored(_, holder_id) and taken_out.swap_remove(holder_id) is some(out) {
      stays.push(past_stay(way, holder_id, line.position(), out))
    }
  }

  // It was stored in the rest before this version began.
  stays + taken_out.map((holder_id, out) => past_stay(way, holder_id, began, out))
}

// The history shows that it came out after `from`, even if an earlier build's times say otherwise.
fn past_stay(way: Way, holder_id: Text, from: Position, out: Position) -> Stay {
  Stay { holder_id, from, until: min(max(from, out), way.until) }
}

// The holder's versions that were in use during this stay.
fn State.ways_during(self, stay: Stay) -> List<Way> {
  claim if stay.until == forever and @is_in_use(stay.holder_id) { is_open(result, stay.holder_id) }

  id = stay.holder_id
  var ways = List<Way>(), in_use = @credentials.get(id)?.current_version(), until = stay.until
  for row in @history.all_with_key(it => it.turns, id).reversed() {
    invariant if stay.until == forever and @is_in_use(id) {
      is_open(ways, id) or (in_use is not none and until == forever)
    }

    line = row.value()
    turned = line.position()
    if turned < stay.from { break }
    if turned <= stay.until and in_use is some(version) { ways.push(Way { id, version, until }) }
    (in_use, until) = (line.ended_version(), min(turned, stay.until))
  }

  if in_use is some(version) { ways.push(Way { id, version, until }) }

  ways
}

// Those who were given one of these versions while it was a way in.
fn State.who_had(self, ways: [Way]) -> Set<Text> {
  claim every person_id in result {
    any way in ways { @has_receipt((way.id, way.version, person_id)) }
  }

  var people = Set<Text>()
  for way in ways {
    for (key, receipt) in @receipts.all().under((way.id, way.version)).to_list() {
      if receipt.position() < way.until { people.add(key.2) }
    }
  }

  people
}

// ## Harm that must never happen
// Nothing calls this. It's here to be proved.

// An engineer can't get the whole list of who knows a credential by storing their own in it,
// however deep they put theirs.
pub fn storing_is_no_way_to_spy(
  db: State,
  viewer: Viewer,
  overseen: Oversight,
  outer_id: Text,
) -> Bool fails nothing {
  proved require every place: Place {
    if db.is_stored(place) { db.listed(place.0) is not none }
  }

  proved require not viewer.is_lead and db.listed(outer_id)?.keeper_id != viewer.id
  proved require db.is_in_use(outer_id) and db.is_in_use(overseen.id)
  proved require db.is_within(overseen.id, outer_id, skips_retired: true)
  claim result

  if overseen.readers(db, viewer).is_partial { return true }

  // Otherwise these would include the outer one and all that they open, but not the engineer's own.
  ways = db.ways_in(viewer.id, overseen.id)
  within = db.within(outer_id, skips_retired: true)
  spec inside = within
  missed =
    Set.of(within.into_list().filter(id => not ways.any(it => it.id == id and it.until == forever)))
  prove every id: Text { missed.has(id) == (inside.has(id) and not is_open(ways, id)) }

  // The list was whole, so the engineer keeps every way in.
  prove every id: Text {
    if is_open(ways, id) { db.listed(id)?.keeper_id == viewer.id }
  }

  prove missed.has(outer_id) and db.has_its_contents(missed, skips_retired: true)

  false
}

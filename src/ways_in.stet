// Which holders a credential's current version could have been read through. A reading doesn't say,
// so this is worked out from the histories. It only decides how much a keeper may be shown.
part of state

// Whoever had this version by `until` could have read the credential. It's `forever` if that goes
// on.
data Way { id: Text, version: Int, until: Moment }

// A time that one version spent in a holder. Both ends count, since two changes can share a moment.
data Stay { holder_id: Text, from: Moment, until: Moment }

const forever = Moment.checked_from_micros(1 << 59) else panic("it's the last Moment")

// The current version itself, and each version of a holder that has opened it, at any depth. This
// stops at a holder that someone else keeps, since what opened that one isn't this keeper's to
// know.
fn State.ways_in(self, keeper_id: Str, id: Text) -> List<Way> {
  version = @credentials.get(id)?.current_version() else return []
  var found = Map<(Text, Int), Moment>(), pending: List<Way> = [Way { id, version, until: forever }]
  while pending.pop() is some(way) {
    if found.get((way.id, way.version)) is some(until) and until >= way.until { continue }
    found[(way.id, way.version)] = way.until
    if @is_kept_by(keeper_id, way.id) {
      pending.extend(@stays(way).flat_map(stay => @ways_during(stay)))
    }
  }

  found.map((key, until) => Way { id: key.0, version: key.1, until })
}

fn State.is_kept_by(self, keeper_id: Str, id: Str) -> Bool {
  @credentials.get(id)?.keeper_id == keeper_id
}

// Where this version was stored, for as long as it was a way in.
fn State.stays(self, way: Way) -> List<Stay> {
  began = @ending_since(way.id, way.version - 1, Moment.epoch())?.at else Moment.epoch()
  var stays = @placements.all_with_key(it => it.content, way.id).to_list().map(((place, it)) => {
    Stay { holder_id: place.0, from: max(began, it.at), until: way.until }
  })

  var taken_out = Map<Text, Moment>()
  for row in @history.all_with_key(it => it.storings, way.id).reversed() {
    line = row.value()
    if line.version < way.version { break }
    if line.deed is :taken_out(_, holder_id) { taken_out[holder_id] = min(line.at, way.until) }
    if line.deed is :stored(_, holder_id) and taken_out.swap_remove(holder_id) is some(until) {
      stays.push(Stay { holder_id, from: line.at, until })
    }
  }

  // It was stored in the rest before this version began.
  stays.extend(taken_out.map((holder_id, until) => Stay { holder_id, from: began, until }))
  stays.filter(it => it.from <= it.until)
}

// The holder's versions that were in use during this stay.
fn State.ways_during(self, stay: Stay) -> List<Way> {
  id = stay.holder_id
  var ways = List<Way>(), in_use = @credentials.get(id)?.current_version(), until = stay.until
  for row in @history.all_with_key(it => it.turns, id).reversed() {
    line = row.value()
    if line.at < stay.from { break }
    if line.at <= stay.until and in_use is some(version) { ways.push(Way { id, version, until }) }
    (in_use, until) = (line.ended_version(), min(line.at, stay.until))
  }

  if in_use is some(version) { ways.push(Way { id, version, until }) }

  ways
}

// Those who were given one of these versions while it was a way in.
fn State.who_had(self, ways: [Way]) -> Set<Text> {
  claim every person_id in result {
    any way in ways { @has_receipt((way.id, way.version, person_id)) }
  }

  var people = Set<Text>()
  for way in ways {
    for (key, receipt) in @receipts.all().under((way.id, way.version)).to_list() {
      if receipt.at < way.until { people.add(key.2) }
    }
  }

  people
}

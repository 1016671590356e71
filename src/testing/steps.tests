// What the people in a scene do, each by one call to the server.
import calls { Seen }
import ../credentials { Details }
import ../departures
import ../keeper
import ../requests
import ../rows { Impact, Note }
import ../storage
import ./actors { Actor }
import ./readouts { version_of }

// Lists a credential, and returns its id.
pub fn listed(
  lead: Actor,
  name: Str,
  keeper: Actor,
  impact: Impact = :normal,
  purpose: Str = "",
) -> Text {
  lead.send(Server.credentials.add(Details { name, purpose, impact }, keeper.id))
}

pub fn make_keeper(lead: Actor, id: Str, keeper: Actor) {
  seen = Seen.of(lead.send(Server.credentials.one(id)).keeper.id)
  lead.send(Server.credentials.name_keeper(id, seen, keeper.id))
}

pub fn ask(engineer: Actor, id: Str, reason: Note = "") {
  engineer.send(Server.requests.make(id, reason))
}

// These two act as a keeper whose screen is up to date.
pub fn tell(keeper: Actor, id: Str, people: [Actor]) {
  keeper.send(Server.keeper.hand_over(id, version_of(keeper, id), people.map(it => it.id)))
}

pub fn rotate(keeper: Actor, id: Str) {
  keeper.send(Server.keeper.record_replacement(id, version_of(keeper, id)))
}

pub fn put_in(keeper: Actor, id: Str, holder_id: Str) {
  keeper.send(Server.storage.store_in(id, holder_id))
}

pub fn pull_out(keeper: Actor, id: Str, holder_id: Str) {
  keeper.send(Server.storage.take_out(id, holder_id))
}

pub fn see_off(lead: Actor, leaver: Actor) { lead.send(Server.departures.record(leaver.id)) }

pub fn welcome_back(lead: Actor, leaver: Actor) {
  lead.send(Server.departures.bring_back(leaver.id))
}

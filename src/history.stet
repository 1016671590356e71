// What has happened to a credential, in words.
import server/backend { User }
import ./rows { Event }
import ./state { State, Viewer }
import ../share/prose

pub data Line { key number: Int, at: Moment, text: Text, starts_version: Bool }

// One page, newest first. For the next, pass the last line's number as `before`. It's empty for
// anyone but the keeper and the leads.
export query lines(user: User, db: State, id: Text, before: Int? = none) -> List<Line> {
  viewer = db.viewer(user)
  overseen = db.oversight(viewer, id) else return []
  var told = List<Line>()
  for (number, event) in overseen.events(db, before) {
    told.push(Line {
      number,
      at: event.at,
      text: "{names(db, viewer, [event.by_id])} {deed_text(db, viewer, event)}",
      starts_version: event.deed is :listed(_) | :replaced,
    })
  }

  told
}

fn deed_text(db: State, viewer: Viewer, event: Event) -> Text {
  match event.deed {
    :listed(keeper_id) => "listed it, with {names(db, viewer, [keeper_id])} as keeper."
    :edited => "edited its details."
    :keeper_named(keeper_id) => "made {names(db, viewer, [keeper_id])} its keeper."
    :handed_over(ids) => "gave version {event.version} to {names(db, viewer, ids)}."
    :handed_over_late(id) =>
      "recorded that {names(db, viewer, [id])} left knowing version {event.version}."
    :replaced => "replaced it with version {event.version}."
    :retired => "retired it."
    :restored => "put version {event.version} back in use."
    :requested(reason) => "requested it{quoted(reason)}"
    :request_withdrawn => "withdrew their request."
    :declined(id, note) => "declined {names(db, viewer, [id])}'s request{quoted(note)}"
    :access_ended(id) if id == event.by_id => "gave up access."
    :access_ended(id) => "ended {names(db, viewer, [id])}'s access."
    :saw_off(id) =>
      "recorded the departure of {names(db, viewer, [id])}, who knows version {event.version}."
    :brought_back(id) =>
      "brought back {names(db, viewer, [id])}, who knows version {event.version}."
    :saw_off_reader(id) => "recorded the departure of {names(db, viewer, [id])}, who could have read version {event.version}."
    :brought_back_reader(id) =>
      "brought back {names(db, viewer, [id])}, who could have read version {event.version}."
    :stored(id, holder_id) =>
      "stored {name_of(db, viewer, id)} in {name_of(db, viewer, holder_id)}."
    :taken_out(id, holder_id) =>
      "took {name_of(db, viewer, id)} out of {name_of(db, viewer, holder_id)}."
  }
}

fn names(db: State, viewer: Viewer, ids: [Text]) -> Text {
  prose.series(ids.map(id => viewer.find_person(db, id).name))
}

fn name_of(db: State, viewer: Viewer, credential_id: Str) -> Text {
  viewer.find_credential(db, credential_id).name
}

fn quoted(note: Str) -> Text {
  if note.is_blank() { "." } else { ": “{note}”" }
}

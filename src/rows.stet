// The rows that the server saves. state.stet has their tables.
import unicode
import server/store

// A form shows the message that follows each `where`.
pub type Name = Text
  where not it.is_blank() and it.char_count() <= 80, "Enter a name of up to 80 characters."

// Says which of two rows was saved first. Their times can't, since a clock can be set back. A row's
// `serial` is the number that the next line of history would get, counting all the credentials'.
// Rows from an earlier build have 0, so they come before the rest, and have only their times.
pub data Position { serial: Int, at: Moment = Moment.epoch() }

pub Position is Ordered

fn position_of(serial: Int, at: Moment) -> Position {
  if serial == 0 { Position { serial, at } } else { Position { serial } }
}

// `left_by_id` is the lead who recorded the departure. One that an earlier build saved has none.
pub data Person {
  name: Name,
  left_at: Moment? = none,
  left_by_id: Text? = none,
  left_serial: Int = 0,
}

pub fn Person.left_position(self) -> Position? { position_of(@left_serial, try @left_at) }

// A departure that's over, and the return that ended it.
pub data Absence { left_at: Moment, left_by_id: Text?, back_at: Moment, back_by_id: Text }

// `inviter_ids` is everyone who has invited this person, or invited them again. An earlier build
// didn't save that. `has_ended_link` lasts from a departure that ends their link until a new one.
pub data Invitee { inviter_ids: List<Text> = [], has_ended_link: Bool = false }

pub data PersonIndexes { name: store.Index<Text> }

// Keepers pick people by name, so two with the same one could be given each other's handovers.
pub PersonIndexes is store.Indexes<Text, Person> {
  fn add_keys(edit self, _id: Text, person: Person) {
    @name.add_unique(unicode.name_key(person.name))
  }
}

pub type Note = Text where it.char_count() <= 300, "Keep it to 300 characters."

// How much harm a credential could do in the wrong hands. The worst comes first.
pub type Impact = critical | high | normal

// The secret itself is never here. `version` counts how many there have been.
pub data Credential {
  name: Name,
  purpose: Note,
  impact: Impact,
  keeper_id: Text,
  version: Int = 1,
  version_since: Moment,
  is_retired: Bool = false,
}

// A retired credential has been switched off, so no version of it opens anything.
pub fn Credential.current_version(self) -> Int? {
  if @is_retired { none } else { @version }
}

pub data CredentialIndexes { name: store.Index<Text> }

pub CredentialIndexes is store.Indexes<Text, Credential> {
  fn add_keys(edit self, _id: Text, credential: Credential) {
    @name.add_unique(unicode.name_key(credential.name))
  }
}

// The credential's id, the version and the person's id.
pub type ReceiptKey = (Text, Int, Text)

// That one person received one version, by a handover or by being its keeper.
pub data Receipt { at: Moment, serial: Int = 0 }

pub fn Receipt.position(self) -> Position { position_of(@serial, @at) }

pub data ReceiptIndexes { person: store.Index<Text> }

pub ReceiptIndexes is store.Indexes<ReceiptKey, Receipt> {
  fn add_keys(edit self, key: ReceiptKey, _receipt: Receipt) { @person.add(key.2) }
}

// The holder's id, and the id of the credential that's stored in it, which is its content.
pub type Place = (Text, Text)

pub data Placement { at: Moment, serial: Int = 0 }

pub fn Placement.position(self) -> Position { position_of(@serial, @at) }

pub data PlacementIndexes { content: store.Index<Text> }

pub PlacementIndexes is store.Indexes<Place, Placement> {
  fn add_keys(edit self, place: Place, _placement: Placement) { @content.add(place.1) }
}

// That one person could have read one version, through a holder. It has the same key as a receipt.
pub data Reading { at: Moment, serial: Int = 0 }

pub fn Reading.position(self) -> Position { position_of(@serial, @at) }

pub data ReadingIndexes { person: store.Index<Text> }

pub ReadingIndexes is store.Indexes<ReceiptKey, Reading> {
  fn add_keys(edit self, key: ReceiptKey, _reading: Reading) { @person.add(key.2) }
}

// `line_number` is that of its line in the credential's history, or 0 if an earlier build saved it.
// It goes to the keeper, whom a serial would tell how much is happening to other credentials.
pub data Request { reason: Note, at: Moment, line_number: Int = 0 }

// Where one person stands with one credential. Someone who is `granted` has access, and so should
// be told each new version. That says nothing of what they know, which is in the receipts.
pub type Need = requested(Request) | declined(Note) | granted

pub type Deed =
  | listed(keeper_id: Text)
  | edited
  | keeper_named(keeper_id: Text)
  | handed_over(person_ids: List<Text>)
  | handed_over_late(person_id: Text)
  | replaced
  | retired
  | restored
  | requested(reason: Note)
  | request_withdrawn
  | declined(person_id: Text, note: Note)
  | access_ended(person_id: Text)
  | saw_off(person_id: Text)
  | brought_back(person_id: Text)
  | saw_off_reader(person_id: Text)  // These two are for someone who only could have read it.
  | brought_back_reader(person_id: Text)
  // These two have the holder last, unlike a Place. Both orders are saved, so neither can change.
  | stored(content_id: Text, holder_id: Text)
  | taken_out(content_id: Text, holder_id: Text)

// One line of a credential's history. `version` is the one that it had afterward.
pub data Event { at: Moment, by_id: Text, version: Int, deed: Deed, serial: Int = 0 }

pub fn Event.position(self) -> Position { position_of(@serial, @at) }

// The version that this put out of use, if it did.
pub fn Event.ended_version(self) -> Int? {
  match @deed {
    :replaced => @version - 1
    :retired => @version
    else => none
  }
}

pub data EventIndexes {
  retirements: store.Index<Text>,  // by credential id
  endings: store.Index<(Text, Int)>,  // by credential id and the version that was ended
  storings: store.Index<Text>,  // by the id of the credential that was stored or taken out
  turns: store.Index<Text>,  // by the id of the credential that was replaced, retired or restored
  partings: store.Index<(Text, Int)>,  // by credential id and version, for each `taken_out` line
}

// Any number of lines can follow the one that a checklist needs, so it can't walk back to that.
pub EventIndexes is store.Indexes<(Text, Int), Event> {
  fn add_keys(edit self, key: (Text, Int), event: Event) {
    if event.deed is :retired { @retirements.add(key.0) }
    if event.ended_version() is some(version) { @endings.add((key.0, version)) }
    if event.deed is :stored(id, _) | :taken_out(id, _) and id == key.0 { @storings.add(id) }
    if event.deed is :replaced | :retired | :restored { @turns.add(key.0) }
    if event.deed is :taken_out(_, _) { @partings.add((key.0, event.version)) }
  }
}

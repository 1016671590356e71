// What a scene reads back from the server, the mail and the page.
import test_tabs { BrowserTab, css }
import server/scenarios { Checkpoint, becomes_true }
import ../credentials { Status }
import ../history
import ../ledgers
import ./actors { Actor }

pub fn version_of(anyone: Actor, id: Str) -> Int { anyone.send(Server.credentials.one(id)).version }

pub fn statuses(viewer: Actor, ids: [Text]) -> List<Status> {
  ids.map(id => viewer.send(Server.credentials.one(id)).status)
}

pub fn ledger_of(overseer: Actor, id: Str) -> ledgers.Ledger {
  overseer.send(Server.ledgers.one(id)) else panic("they don't oversee it")
}

pub fn known_to(overseer: Actor, id: Str) -> List<Text> {
  ledger_of(overseer, id).knowers.map(it => it.person.name)
}

pub fn exposed_to(overseer: Actor, id: Str) -> List<Text> {
  ledger_of(overseer, id).exposed_to.map(it => it.name)
}

// Oldest first, from after it was listed.
pub fn history_of(overseer: Actor, id: Str) -> List<Text> {
  overseer.send(Server.history.lines(id)).reversed()[1..].map(it => it.text)
}

pub fn mail_count(name: Str, since: Checkpoint) -> Int {
  since.outgoing_calls("MAIL {name}@example.com").size
}

// Waits for someone else's change to reach this tab.
pub fn comes_to_show(tab: BrowserTab, text: Str) -> Bool {
  becomes_true(15s, () => tab.has_text(css("body"), text))
}

// Reads each card as "CREDENTIAL, VERSION: KEEPER tells PEOPLE".
pub fn key_cards(tab: BrowserTab) -> List<Text> {
  List.filled_by(tab.count(css(".key-card")), i => {
    parts = ["h3", ".version", ".keeper .name", ".will-need :is(.name, p)"].map(
      selector => tab.texts(css(".key-card:nth-of-type({i + 1}) {selector}")).join(", ")
    )
    "{parts[0]}, {parts[1]}: {parts[2]} tells {parts[3]}"
  })
}

pub fn page(viewer: Actor, id: Str) -> BrowserTab { viewer.open_tab("/credentials/{id}") }

// These three read "Who could have read version N" on a credential's page.
pub fn reader_names(tab: BrowserTab) -> List<Text> { tab.texts(css("#readers strong")) }

pub fn reader_times(tab: BrowserTab) -> List<Text> { tab.texts(css("#readers small")) }

pub fn is_partial(tab: BrowserTab) -> Bool {
  if tab.count(css("#ask-a-lead")) == 0 { return false }
  expect tab.count(css("#ask-a-lead")) == 1 and reader_times(tab).is_empty()
  true
}

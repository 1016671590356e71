// The buttons that only a credential's keeper gets.
import icons { Icon }
import widgets/dialog
import widgets/menus
import ../../src/colleagues { Colleague }
import ../../src/credentials { Entry }
import ../../src/keeper
import ../../src/ledgers { Ledger, OpenRequest }
import ../../src/requests
import ../../src/storage { Mention }
import ./keeper_forms
import ./words

pub view KeeperToolbar(ledger: Ledger) {
  live entry = ledger.entry

  if @entry.status is :retired {
    <button on.click={await Server.keeper.restore(@entry.id)}>"Put it back in use"</button>
  } else {
    <button on.click={keeper_forms.open(:handover(@entry, []))}>"Record a handover"</button>
    <ReplaceButton ledger={ledger}/>
    <menus.Menu class="ghost icon" aria-label="More">
      view label() { <Icon name={icons.ellipsis}/> }
      <menus.MenuItem on.click={keeper_forms.open(:late_handover(@entry))}>
        "Record a late handover"
      </menus.MenuItem>
      <menus.MenuItem on.click={keeper_forms.open(:storing(@entry))}>
        "Record where it's stored"
      </menus.MenuItem>
      <menus.MenuItem on.click={retire(@entry)}>"Retire"</menus.MenuItem>
    </menus.Menu>
  }
}

action retire(entry: Entry) {
  skip if running

  detail = "Only retire it once version {entry.version} opens nothing. It can't be exposed while it's retired."
  if await dialog.confirm("Retire {entry.details.name}?", detail: detail, accept: "Retire it") {
    await Server.keeper.retire(entry.id, entry.version)
  }
}

pub view ReplaceButton(ledger: Ledger) {
  <button
    class.primary={ledger.entry.status.needs_replacing}
    aria-label="Record a replacement of {ledger.entry.details.name}"
    on.click={keeper_forms.open(:replacement(ledger.entry))}
  >
    <Icon name={icons.refresh_cw}/>"Record a replacement"
  </button>
}

pub view HandOverButton(entry: Entry, people: List<Colleague>) {
  <button
    class="small"
    aria-label="Hand over {entry.details.name} to {words.names(people)}"
    on.click={keeper_forms.open(:handover(entry, people))}
  >
    "Hand over"
  </button>
}

pub view AnswerButtons(entry: Entry, request: OpenRequest) {
  <span class="row end">
    <button
      class="small ghost"
      aria-label="Decline {entry.details.name} for {request.person.name}"
      on.click={keeper_forms.open(:decline(entry, request))}
    >
      "Decline"
    </button>
    <HandOverButton entry={entry} people={[request.person]}/>
  </span>
}

pub view EndAccessButton(entry: Entry, person: Colleague) {
  <button
    class="small ghost"
    aria-label="End access for {person.name}"
    on.click={end_access(entry, person)}
  >
    "End access"
  </button>
}

action end_access(entry: Entry, person: Colleague) {
  skip if running

  detail =
    "They won't be listed for any new version. They still know what they've already been told."
  if await dialog.confirm(
    "End {person.name}'s access?",
    detail: detail,
    accept: "End their access",
  ) {
    await Server.requests.end_access(entry.id, person.id)
  }
}

pub view TakeOutButton(entry: Entry, holder: Mention) {
  <button
    class="small"
    aria-label="Take it out of {holder.name}"
    on.click={take_out(entry, holder)}
  >
    "Take it out"
  </button>
}

action take_out(entry: Entry, holder: Mention) {
  skip if running

  if await dialog.confirm(
    "Has {entry.details.name} been taken out of {holder.name}?",
    detail: "New versions won't count as stored there. Whoever could have read this one still could have.",
    accept: "Yes, it's out",
  ) {
    await Server.storage.take_out(entry.id, holder.id)
  }
}

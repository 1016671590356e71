// Small views that several screens share.
import avatar { Avatar }
import icons { Icon }
import widgets/dialog
import ../../src/colleagues { Colleague }
import ../../src/credentials { Entry }
import ../../src/ledgers { Ledger }
import ./words

// An input and its label. If what's typed is refused, Stet puts the reason after the label, inside
// the div.
pub view Field(label: Str, hint: Str = "", ...input) {
  <div>
    <label>{label} <input .../></label>
    if not hint.is_empty() { <small class="muted">{hint}</small> }
  </div>
}

pub view TitledDialog(title: Str, on.close, children: view()) {
  <dialog.Dialog class="titled" aria-label={title} on.close={on.close()}>
    <h2>{title}</h2>
    children()
  </dialog.Dialog>
}

pub view FormButtons(submit: Str, on.cancel) {
  <footer>
    <button type="button" on.click={on.cancel()}>"Cancel"</button>
    <button class="primary">{submit}</button>
  </footer>
}

// The initials are only decoration, since the name is always beside them.
pub view Initials(name: Str) {
  <span class="initials" aria-hidden="true"><Avatar name={name}/></span>
}

pub view PersonName(person: Colleague) {
  <span class="person" class.has-left={person.left_at is not none}>
    <Initials name={person.name}/>
    <span class="name">
      {person.name}
      if words.left_mark(person) is some(mark) { " {mark}" }
    </span>
  </span>
}

pub view PeopleList(people: [Colleague], empty: Str = "") {
  if people.is_empty() {
    <p class="muted">{empty}</p>
  } else {
    <ul class="people">
      for person in people { <li><PersonName person={person}/></li> }
    </ul>
  }
}

// In a key card, it's a level down, under the credential's own heading.
pub view WillNeed(ledger: Ledger, is_in_key_card: Bool = false) {
  heading = "Will need the new version"

  <div class="labeled will-need">
    if is_in_key_card { <h4>{heading}</h4> } else { <h3>{heading}</h3> }
    <PeopleList people={ledger.will_need} empty="Nobody else"/>
  </div>
}

pub view CredentialLink(entry: Entry) {
  <a class="credential" href="/credentials/{entry.id}">{entry.details.name}</a>
}

pub view ReplaceFirst(ledger: Ledger) {
  if words.replace_first(ledger) is some(advice) {
    <p class="alert warning replace-first"><Icon name={icons.list_ordered}/>{advice}</p>
  }
}

// The parts of a leaver's checklist.
import icons { Icon }
import locale
import widgets/toasts
import ../../src/checklists { Checklist, OwnRetirement, Settled }
import ../../src/invitations { InvitedPerson }
import ../../src/ledgers { Ledger }
import ./key_card { KeyCard }
import ./parts { CredentialLink, Initials }
import ./words

pub view Progress(checklist: Checklist) {
  live done = checklist.settled.size
  live total = @done + checklist.to_replace.size + checklist.could_have_read.size

  if @done == @total and checklist.own_retirements.is_empty() {
    <p class="alert success">
      <Icon name={icons.shield_check}/>"Nothing that they were told is still in use."
    </p>
  } else if @total > 0 {
    <div class="stack tally">
      <p><strong>"{@done} of {@total}"</strong> " dealt with"</p>
      <progress aria-label="Dealt with" max={@total} value={@done}></progress>
    </div>
  }
}

const could_have_read_heading = "Could have read"

pub view ReadableCredentials(ledgers: [Ledger]) {
  <section id="could-have-read" class="stack">
    <h2>{could_have_read_heading}</h2>
    <p class="muted">
      "They weren't given these, but could have read them inside another credential."
    </p>
    for ledger in ledgers key ledger.entry.id { <KeyCard ledger={ledger}/> }
  </section>
}

const own_word_heading = "Retired on their own word"

pub view OwnRetirements(retirements: [OwnRetirement]) {
  <section id="own-word" class="stack">
    <h2>{own_word_heading}</h2>
    <p class="muted">"Nobody else has said so. Check that these are really switched off."</p>
    <ul class="list">
      for item in retirements key item.entry.id {
        <li>
          <Icon name={icons.circle_alert} class="warning"/>
          <div>
            <CredentialLink entry={item.entry}/>
            <small>"Retired {locale.date_time(item.at)}"</small>
          </div>
        </li>
      }
    </ul>
  </section>
}

pub view InvitedPeople(people: [InvitedPerson]) {
  <section id="invited" class="stack">
    <h2>"People they invited"</h2>
    <p class="muted">
      "The app can't tell whose an address is. Check that none of these is their own account."
    </p>
    <ul class="list">
      for person in people {
        <li>
          <Initials name={person.name}/>
          <div>
            <a href="/people/{person.id}"><strong>{person.name}</strong></a>
            <small>"{words.role(person.role)} · {person.email}"</small>
            match person.link {
              :accepted => {}
              :waiting => <small>"Hasn't accepted"</small>
              :ended => <small>"Hasn't accepted, and a departure has ended their link"</small>
            }
          </div>
        </li>
      }
    </ul>
  </section>
}

pub view SettledList(settled: [Settled]) {
  <section id="settled" class="stack">
    <h2>"Dealt with since they left"</h2>
    <ul class="list">
      for item in settled key item.entry.id {
        deed = if item.was_retired { "Retired" } else { "Replaced" }
        <li>
          <Icon name={icons.circle_check} class="success"/>
          <div>
            <CredentialLink entry={item.entry}/>
            <small>"{deed} by {item.by} · {locale.date_time(item.at)}"</small>
          </div>
        </li>
      }
    </ul>
  </section>
}

// Copies the list as Markdown, to paste into a ticket.
pub view CopyButton(name: Str, checklist: Checklist) {
  <button
    class="ghost"
    on.click={
      if await Clipboard.write(markdown(name, checklist)) {
        toasts.show("The list is copied.", kind: :success)
      } else {
        toasts.show("Your browser didn't allow the list to be copied.", kind: :error)
      }
    }
  >
    <Icon name={icons.clipboard_list}/>"Copy the list"
  </button>
}

fn markdown(name: Str, checklist: Checklist) -> Text {
  var text = "Keys to change for {name}\n"
  if not checklist.to_replace.is_empty() {
    text.add("\n{checklist.to_replace.map(task_line).join("")}")
  }

  if not checklist.could_have_read.is_empty() {
    text.add("\n{could_have_read_heading}\n\n{checklist.could_have_read.map(task_line).join("")}")
  }

  if not checklist.own_retirements.is_empty() {
    text.add("\n{own_word_heading}\n\n")
    for item in checklist.own_retirements {
      text.add(
        "- [ ] {item.entry.details.name}, retired {locale.date_time(item.at)}. Check that it's really switched off.\n"
      )
    }
  }

  text
}

fn task_line(ledger: Ledger) -> Text {
  entry = ledger.entry
  keeper = if entry.keeper.left_at is none { entry.keeper.name[..] } else { "to be named" }
  order = if words.replace_first(ledger) is some(advice) { " {advice}." } else { "" }
  "- [ ] {entry.details.name}, version {entry.version}.{order} Keeper: {keeper}. Then tell {words.names(ledger.will_need)}.\n"
}

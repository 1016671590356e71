// The forms in which a keeper records things. Screens follow other people's changes, but a form
// keeps the credential as it was when it opened. So it sends the version that the keeper read, and
// the server refuses that if it's no longer current. What it says of people does follow the server,
// since someone can leave while it's open.
import calls
import widgets/combobox { Option }
import widgets/toasts
import ../../src/colleagues { Colleague }
import ../../src/credentials { Entry }
import ../../src/keeper
import ../../src/ledgers { OpenRequest }
import ../../src/requests
import ../../src/storage { Mention }
import ./parts { Field, FormButtons, TitledDialog, WillNeed }
import ./pickers { HolderField, PeopleField, PersonField }
import ./words

pub type KeeperForm =
  | handover(Entry, to: List<Colleague>)
  | late_handover(Entry)
  | replacement(Entry)
  | storing(Entry)
  | decline(Entry, OpenRequest)

var opened: KeeperForm? = none

pub fn open(wanted: KeeperForm) { @opened = wanted }

fn close() { @opened = none }

fn finish(news: Str) {
  toasts.show(news, kind: :success)
  close()
}

// The layout draws this, so that a form outlasts the row whose button opened it.
pub view OpenForm() {
  match @opened {
    some(:handover(entry, people)) => <HandoverForm entry={entry} people={people}/>
    some(:late_handover(entry)) => <LateHandoverForm entry={entry}/>
    some(:replacement(entry)) => <ReplacementForm entry={entry}/>
    some(:storing(entry)) => <StoringForm entry={entry}/>
    some(:decline(entry, request)) => <DeclineForm entry={entry} request={request}/>
    none => {}
  }
}

view HandoverForm(entry: Entry, people: [Colleague]) {
  var chosen = people.map(person => Option { value: person.id, label: person.name })
  var typed = ""
  live everyone = Server.colleagues.everyone()
  live leavers = @everyone?.filter(person => person.left_at is not none) else []

  <TitledDialog title="Hand over {entry.details.name}" on.close={close()}>
    <form
      data-never-store=""
      on.submit={
        if not @typed.is_blank() {
          fail calls.invalid("Nothing was recorded. Pick “{@typed}” from the list, or clear it.")
        }

        await Server.keeper.hand_over(entry.id, entry.version, @chosen.map(it => it.value))
        finish("The handover is recorded.")
      }
    >
      <p>
        "Give them "
        <strong>"version {entry.version}"</strong>
        " in your usual safe way, and record it here. A handover can't be undone."
      </p>
      <Opens id={entry.id}/>
      if entry.status.needs_replacing {
        status = if entry.status is :exposed { "exposed" } else { "at risk" }
        <p class="alert warning">
          "This version is {status}, so it's best to replace it before you tell anyone else."
        </p>
      }
      <PeopleField label="Given to" chosen={edit @chosen} typed={edit @typed}/>
      for person in @leavers if @chosen.any(it => it.value == person.id) {
        <p class="alert warning" role="alert">
          "{person.name} has left, so don't give it to them."
        </p>
      }
      <FormButtons submit="Record the handover" on.cancel={close()}/>
    </form>
  </TitledDialog>
}

// This follows the server, since another keeper can store something while the form is open.
view Opens(id: Text) {
  live reply = Server.storage.one(id)

  if @reply is some(stored) and not stored.opens.is_empty() {
    <div id="opens">
      <p>"It opens {stored.opens.size.with_noun("other credential", "other credentials")}:"</p>
      <Names mentions={stored.opens}/>
    </div>
  }
}

// The app can't know when a leaver was told, so it can only warn of what they may have read.
view TakenOut(id: Text) {
  live reply = Server.storage.taken_out(id)

  if @reply is some(missed) and not missed.is_empty() {
    <div id="taken-out">
      <p>
        "{missed.size.with_noun("credential was", "credentials were")} taken out of this version:"
      </p>
      <Names mentions={missed}/>
      <p class="alert warning" role="alert">
        if missed.size == 1 {
          "This handover won't put it at risk. Ask its keeper to replace it, and whatever it holds."
        } else {
          "This handover won't put them at risk. Ask their keepers to replace them, and whatever they hold."
        }
      </p>
    </div>
  }
}

view Names(mentions: [Mention]) {
  <ul class="names">
    for mention in mentions {
      <li>
        {mention.name}
        if mention.is_retired { " (retired)" }
      </li>
    }
  </ul>
}

view LateHandoverForm(entry: Entry) {
  <TitledDialog title="Late handover of {entry.details.name}" on.close={close()}>
    // allow(unchecked-edit): its one field starts empty, and adds a handover without replacing any.
    <form
      data-never-store=""
      on.submit={
        await Server.keeper.hand_over_late(entry.id, entry.version, form)
        close()
      }
    >
      <p>
        "If someone who has left was told "
        <strong>"version {entry.version}"</strong>
        " and it was never recorded, say so here. The credential will then be exposed."
      </p>
      <Opens id={entry.id}/>
      <TakenOut id={entry.id}/>
      <PersonField label="Who was told?" name="person_id" offers_leavers={true}/>
      <FormButtons submit="Record the handover" on.cancel={close()}/>
    </form>
  </TitledDialog>
}

view ReplacementForm(entry: Entry) {
  live reply = Server.ledgers.one(entry.id)

  <TitledDialog title="Replace {entry.details.name}" on.close={close()}>
    <form
      on.submit={
        await Server.keeper.record_replacement(entry.id, entry.version)
        finish("{entry.details.name} is now at version {entry.version + 1}.")
      }
    >
      <p>
        "First change the secret where it's used, so that "
        <strong>"version {entry.version}"</strong>
        " no longer works. Recording that can't be undone."
      </p>
      if @reply is some(some(ledger)) {
        if words.replace_first(ledger) is some(advice) {
          <p class="alert warning" role="alert">
            "{advice}. Otherwise someone who has left could read the new version too, and you'll have to replace it again."
          </p>
        }
        <WillNeed ledger={ledger}/>
      }
      <FormButtons submit="I've replaced it" on.cancel={close()}/>
    </form>
  </TitledDialog>
}

view StoringForm(entry: Entry) {
  <TitledDialog title="Where is {entry.details.name} stored?" on.close={close()}>
    // allow(unchecked-edit): its one field starts empty, and adds a holder without replacing any.
    <form
      data-never-store=""
      on.submit={
        await Server.storage.store_in(entry.id, form)
        close()
      }
    >
      <p>
        "Whoever can open the holder could read this version, and that stays on record. The same goes for each new version, until you take it out."
      </p>
      <HolderField id={entry.id}/>
      <FormButtons submit="Record it" on.cancel={close()}/>
    </form>
  </TitledDialog>
}

view DeclineForm(entry: Entry, request: OpenRequest) {
  <TitledDialog title="Decline {request.person.name}'s request" on.close={close()}>
    <form
      data-never-store=""
      on.submit={
        await Server.requests.decline(entry.id, request, form)
        close()
      }
    >
      <Field
        label="Tell them why"
        name="note"
        hint="They can request {entry.details.name} again."
        autocomplete="off"
      />
      <FormButtons submit="Decline it" on.cancel={close()}/>
    </form>
  </TitledDialog>
}

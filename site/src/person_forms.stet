// What a lead does to an account.
import editing { Draft }
import icons { Icon }
import router
import widgets/dialog
import widgets/menus
import widgets/toasts
import ../../src/checklists { Checklist }
import ../../src/credentials { Entry }
import ../../src/departures
import ../../src/people { Account }
import ../../src/roles { Role }
import ./parts { Field, FormButtons, TitledDialog }
import ./words

const lead_powers =
  "A security lead sees who knows every credential, and can shut out any other lead."

pub view InviteDialog(on.close) {
  <TitledDialog title="Invite a colleague" on.close={on.close()}>
    <form
      on.submit={
        await Server.people.invite(form)
        toasts.show("The invitation is on its way.", kind: :success)
        on.close()
      }
    >
      <Field label="Their name" name="name" required autocomplete="off"/>
      <Field label="Their email" name="email" type="email" required autocomplete="off"/>
      <label>
        "Their role"
        <select name="role">
          for role in Role.all { <option value={role}>{words.role(role)}</option> }
        </select>
      </label>
      <small class="muted">{lead_powers}</small>
      <FormButtons submit="Invite" on.cancel={on.close()}/>
    </form>
  </TitledDialog>
}

pub view AccountMenu(person: Account) {
  var is_renaming = false

  <menus.Menu class="ghost icon" aria-label="Account of {person.name}">
    view label() { <Icon name={icons.ellipsis}/> }
    <menus.MenuItem on.click={@is_renaming = true}>"Rename"</menus.MenuItem>
    if person.role is :engineer {
      <menus.MenuItem on.click={promote(person)}>"Make a security lead"</menus.MenuItem>
    } else if not person.is_me {
      <menus.MenuItem on.click={await Server.people.set_role(person.id, :engineer)}>
        "Make an engineer"
      </menus.MenuItem>
    }
    if person.presence is :invited {
      <menus.MenuItem on.click={invite_again(person)}>"Invite again"</menus.MenuItem>
      <menus.MenuItem on.click={withdraw(person)}>"Withdraw the invitation"</menus.MenuItem>
    }
  </menus.Menu>
  if @is_renaming {
    <RenameDialog person={person} on.close={@is_renaming = false}/>
  }
}

action promote(person: Account) {
  skip if running

  if await dialog.confirm(
    "Make {person.name} a security lead?",
    detail: lead_powers,
    accept: "Make lead",
  ) {
    await Server.people.set_role(person.id, :lead)
  }
}

action invite_again(person: Account) {
  queue if running

  await Server.people.invite_again(person.id)
  toasts.show("A new link is on its way to {person.email}.", kind: :success)
}

action withdraw(person: Account) {
  skip if running

  await Server.people.withdraw(person.id)
  router.replace("/people")
}

view RenameDialog(person: Account, on.close) {
  var draft = Draft.of(person.name)

  <TitledDialog title="Rename {person.name}" on.close={on.close()}>
    <form
      edits={edit @draft}
      key={person.id}
      on.submit={
        await Server.people.rename(person.id, form)
        on.close()
      }
    >
      <Field label="New name" value={edit @draft} required/>
      <FormButtons submit="Save" on.cancel={on.close()}/>
    </form>
  </TitledDialog>
}

// The question follows the server, since another departure or return changes what this one clears.
// So it can't be a `dialog.confirm`, whose words are fixed when it opens.
pub view BringBackButton(person: Account, checklist: Checklist) {
  live exposed = checklist.exposed_only_by_them
  live at_risk = checklist.at_risk_only_from_them
  var is_asking = false

  <button on.click={@is_asking = true}>"Bring back"</button>
  if @is_asking {
    <TitledDialog title="Is {person.name} on the team again?" on.close={@is_asking = false}>
      <form on.submit={await Server.departures.bring_back(person.id)}>
        <div>
          <p>
            "They'll be able to sign in, with the role of {words.role(person.role).lower_ascii()} and the access that they had before."
          </p>
          if @exposed.is_empty() {
            <p>"No credential would stop being exposed."</p>
          } else {
            <WouldStopBeing status="exposed" entries={@exposed}/>
          }
          if not @at_risk.is_empty() { <WouldStopBeing status="at risk" entries={@at_risk}/> }
        </div>
        <FormButtons submit="Yes, bring them back" on.cancel={@is_asking = false}/>
      </form>
    </TitledDialog>
  }
}

view WouldStopBeing(status: Str, entries: [Entry]) {
  <p>"{entries.size.with_noun("credential", "credentials")} would stop being {status}:"</p>
  <ul class="names">
    for entry in entries { <li>{entry.details.name}</li> }
  </ul>
}

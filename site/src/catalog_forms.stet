// The forms in which a lead lists a credential and changes it. What's typed is never stored on the
// device, in case it's a secret that was pasted by mistake.
import calls
import editing { Draft }
import widgets/toasts
import ../../src/credentials { Details, Entry }
import ../../src/rows { Impact }
import ./parts { Field, FormButtons, TitledDialog }
import ./pickers { PersonField }
import ./words

const keeper_hint =
  "The keeper hands it over and replaces it, and counts as knowing it from now on."

pub view NewCredentialDialog(on.close) {
  var draft = Draft<Details>.blank()

  <TitledDialog title="New credential" on.close={on.close()}>
    <form
      data-never-store=""
      edits={edit @draft}
      key={1}
      on.submit={
        _ = await Server.credentials.add(form)
        toasts.show("The credential is listed.", kind: :success)
        on.close()
      }
    >
      <DetailsFields details={edit @draft}/>
      <PersonField label="Kept by" name="keeper_id" hint={keeper_hint}/>
      <FormButtons submit="List it" on.cancel={on.close()}/>
    </form>
  </TitledDialog>
}

pub view EditButton(entry: Entry) {
  var is_open = false

  <button class="ghost" on.click={@is_open = true}>"Edit"</button>
  if @is_open { <EditDialog entry={entry} on.close={@is_open = false}/> }
}

view EditDialog(entry: Entry, on.close) {
  var draft = Draft.of(entry.details)

  <TitledDialog title="Edit {entry.details.name}" on.close={on.close()}>
    <form
      data-never-store=""
      edits={edit @draft}
      key={entry.id}
      on.submit={
        await Server.credentials.describe(entry.id, form)
        on.close()
      }
    >
      <DetailsFields details={edit @draft}/>
      <FormButtons submit="Save" on.cancel={on.close()}/>
    </form>
  </TitledDialog>
}

view DetailsFields(edit details: Draft<Details>) {
  <Field
    label="Name"
    hint="What the team calls it. Never enter the secret itself."
    value={edit @details.name}
    required
    autocomplete="off"
  />
  <Field label="What it opens" value={edit @details.purpose} autocomplete="off"/>
  <label>
    "Impact if it's misused"
    <select value={edit @details.impact}>
      for impact in Impact.all { <option value={impact}>{words.impact(impact)}</option> }
    </select>
  </label>
}

pub view NameKeeperButton(entry: Entry) {
  live decision = calls.deciding_on(entry.keeper.id)
  var is_open = false

  <button aria-label="Change keeper of {entry.details.name}" on.click={@is_open = true}>
    "Change keeper"
  </button>
  if @is_open {
    <TitledDialog title="Who should keep {entry.details.name}?" on.close={@is_open = false}>
      <form
        on.submit={
          await Server.credentials.name_keeper(entry.id, @decision.seen, form)
          @is_open = false
        }
      >
        <PersonField label="New keeper" name="keeper_id" hint={keeper_hint}/>
        <FormButtons submit="Make them keeper" on.cancel={@is_open = false}/>
      </form>
    </TitledDialog>
  }
}

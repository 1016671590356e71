// Where this person stands with a credential, and what they can do about it.
import widgets/dialog
import ../../src/credentials { Entry }
import ../../src/requests
import ./parts { Field, FormButtons, TitledDialog }
import ./words

pub view OwnAccess(entry: Entry) {
  var is_asking = false

  <div class="card own-access row">
    <p>{words.standing(entry)}</p>
    match entry.standing {
      :keeper => {}
      :up_to_date | :out_of_date => <button on.click={give_up(entry)}>"Give up access"</button>
      :requested => <button on.click={await Server.requests.withdraw(entry.id)}>
        "Withdraw the request"
      </button>
      :declined => {
        <button on.click={await Server.requests.withdraw(entry.id)}>"Dismiss"</button>
        <button on.click={@is_asking = true}>"Request it again"</button>
      }
      :access_ended | :no_access => <button class="primary" on.click={@is_asking = true}>
        "Request it"
      </button>
    }
  </div>
  if @is_asking {
    <RequestDialog entry={entry} on.close={@is_asking = false}/>
  }
}

action give_up(entry: Entry) {
  skip if running

  detail = "You won't be told any new version. You'll still count as knowing what you've already been told."
  if await dialog.confirm("Give up {entry.details.name}?", detail: detail, accept: "Give it up") {
    await Server.requests.give_up(entry.id)
  }
}

view RequestDialog(entry: Entry, on.close) {
  <TitledDialog title="Request {entry.details.name}" on.close={on.close()}>
    <form
      data-never-store=""
      on.submit={
        await Server.requests.make(entry.id, form)
        on.close()
      }
    >
      <Field
        label="What do you need it for?"
        name="reason"
        hint="Its keeper and the security leads can read this."
        autocomplete="off"
      />
      <FormButtons submit="Send the request" on.cancel={on.close()}/>
    </form>
  </TitledDialog>
}

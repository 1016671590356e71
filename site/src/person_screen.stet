// One person, for a lead: what their departure means replacing, before it happens and after.
import icons { Icon }
import locale
import widgets/dialog
import ../../src/checklists
import ../../src/departures
import ../../src/invitations
import ../../src/people { Account }
import ./checklist_sections {
  CopyButton, InvitedPeople, OwnRetirements, Progress, ReadableCredentials, SettledList,
}
import ./key_card { KeyCard }
import ./layout { Shell }
import ./person_forms { AccountMenu, BringBackButton }
import ./timeline { Timeline }
import ./unkept { Unkept }
import ./words

view PersonScreen(id: Text, edit history_before: Int? = none) at "/people/{id}" in Shell {
  live person = await Server.people.one(id)
  live checklist = await Server.checklists.for_person(id)
  live lines = await Server.departures.lines(id, @history_before)
  live invited = await Server.invitations.made_by(id)
  live to_replace = @checklist.to_replace
  live could_have_read = @checklist.could_have_read
  live to_change = (@to_replace + @could_have_read).map(it => it.entry)
  live own_retirements = @checklist.own_retirements
  live unkept = @to_change.filter(it => it.keeper.left_at is not none)
  live has_left = @checklist.left_at is not none

  <title>{@person.name}</title>
  <header>
    <hgroup>
      <p><a class="back" href="/people"><Icon name={icons.arrow_left}/>"All people"</a></p>
      <h1>{@person.name}</h1>
      <p>
        "{words.role(@person.role)} · {@person.email}"
        if @checklist.left_at is some(left_at) { " · Left {locale.date_time(left_at)}" }
      </p>
    </hgroup>
    if not (@to_change.is_empty() and @own_retirements.is_empty()) {
      <CopyButton name={@person.name} checklist={@checklist}/>
    }
    if @has_left {
      <BringBackButton person={@person} checklist={@checklist}/>
    } else if not @person.is_me {
      <button class="primary" on.click={record_departure(@person, @to_change.size)}>
        <Icon name={icons.door_open}/>"Record departure"
      </button>
    }
    <AccountMenu person={@person}/>
  </header>
  if @has_left { <Progress checklist={@checklist}/> }
  if not @unkept.is_empty() { <Unkept entries={@unkept}/> }
  if not (@has_left and @to_replace.is_empty()) {
    <section class="stack">
      <h2>
        if @has_left { "Still to replace" } else { "To replace if they left today" }
      </h2>
      for ledger in @to_replace key ledger.entry.id { <KeyCard ledger={ledger}/> }
      if @to_replace.is_empty() {
        <p class="empty">"They don't know the current version of any credential."</p>
      }
    </section>
  }
  if not @could_have_read.is_empty() { <ReadableCredentials ledgers={@could_have_read}/> }
  if not @own_retirements.is_empty() { <OwnRetirements retirements={@own_retirements}/> }
  if not @invited.is_empty() { <InvitedPeople people={@invited}/> }
  if not @checklist.settled.is_empty() { <SettledList settled={@checklist.settled}/> }
  if not @lines.is_empty() or @history_before is not none {
    <Timeline title="Departures and returns" lines={@lines} before={edit @history_before}/>
  }
}

action record_departure(person: Account, change_count: Int) {
  skip if running

  to_change = change_count.with_noun("credential", "credentials")
  detail = "They'll be signed out, and {to_change} will have to be replaced."
  if await dialog.confirm(
    "Has {person.name} left the team?",
    detail: detail,
    accept: "Yes, they've left",
    is_destructive: true,
  ) {
    await Server.departures.record(person.id)
  }
}

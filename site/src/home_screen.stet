// The first screen has whatever is waiting for this person.
import icons { Icon }
import ../../src/account
import ../../src/credentials { Entry }
import ../../src/ledgers { Ledger }
import ./badges { StandingBadge }
import ./keeper_buttons { AnswerButtons, HandOverButton }
import ./key_card { KeyCard }
import ./layout { Shell }
import ./ledger_sections { RequestDetail }
import ./parts { CredentialLink, Initials }
import ./unkept { Unkept }
import ./words

view HomeScreen() at "/" in Shell {
  live me = await Server.account.me()
  live catalog = await Server.credentials.list()
  live work = await Server.ledgers.needing_work()
  live to_change = @work.filter(it => it.entry.status.needs_replacing)
  live due = @work.filter(it => it.is_mine and not it.waiting.is_empty())
  live requested = @work.filter(it => it.is_mine and not it.requests.is_empty())
  live in_use = @catalog.filter(it => it.status is not :retired)
  live awaited = @in_use.filter(it => it.standing is :requested | :declined | :out_of_date)
  live unkept = @in_use.filter(it => @me.is_lead and it.keeper.left_at is not none)

  <title>"To do"</title>
  <h1>"To do"</h1>
  if @me.is_lead or @in_use.any(it => it.standing is :keeper) {
    <dl class="stats">
      <div>
        <dt>"Keys to change"</dt><dd class.danger={not @to_change.is_empty()}>{@to_change.size}</dd>
      </div>
      <div><dt>"To hand over"</dt><dd>{@due.sum(it => it.waiting.size)}</dd></div>
      <div><dt>"To answer"</dt><dd>{@requested.sum(it => it.requests.size)}</dd></div>
    </dl>
  }
  <div class="with-aside">
    <div class="stack roomy">
      if not @unkept.is_empty() { <Unkept entries={@unkept}/> }
      if not @to_change.is_empty() { <KeysToChange ledgers={@to_change}/> }
      if not @due.is_empty() { <HandoversDue due={@due}/> }
      if not @requested.is_empty() { <RequestsToAnswer requested={@requested}/> }
      if not @awaited.is_empty() { <Awaited entries={@awaited}/> }
      if @me.is_lead and @catalog.is_empty() {
        <FirstSteps/>
      } else if @unkept.size + @to_change.size + @due.size + @requested.size + @awaited.size == 0 {
        <div class="card stack all-clear">
          <Icon name={icons.shield_check} class="success"/><p>"Nothing is waiting for you."</p>
        </div>
      }
    </div>
    <OwnCredentials entries={@in_use.filter(it => it.standing is not :no_access)}/>
  </div>
}

view FirstSteps() {
  <section class="card stack">
    <h2>"Start your team's record"</h2>
    <ol>
      <li><a href="/people">"Invite your colleagues"</a> ", and put in your own name."</li>
      <li><a href="/credentials">"List the shared credentials"</a> ", each with a keeper."</li>
      <li>"Ask each keeper to record who has already been told."</li>
    </ol>
  </section>
}

view KeysToChange(ledgers: [Ledger]) {
  <section class="stack">
    <h2>"Keys to change"</h2>
    for ledger in ledgers key ledger.entry.id { <KeyCard ledger={ledger}/> }
  </section>
}

view HandoversDue(due: [Ledger]) {
  <section id="due" class="stack">
    <h2>"New versions to hand over"</h2>
    <ul class="list">
      for ledger in due key ledger.entry.id {
        <li>
          <div>
            <CredentialLink entry={ledger.entry}/>
            <small>"Version {ledger.entry.version}, for {words.names(ledger.waiting)}"</small>
          </div>
          <HandOverButton entry={ledger.entry} people={ledger.waiting}/>
        </li>
      }
    </ul>
  </section>
}

view RequestsToAnswer(requested: [Ledger]) {
  <section id="requests" class="stack">
    <h2>"Requests to answer"</h2>
    <ul class="list">
      for ledger in requested key ledger.entry.id {
        for request in ledger.requests key request.person.id {
          <li>
            <Initials name={request.person.name}/>
            <div>
              <p>"{request.person.name} needs " <CredentialLink entry={ledger.entry}/></p>
              <RequestDetail request={request}/>
            </div>
            <AnswerButtons entry={ledger.entry} request={request}/>
          </li>
        }
      }
    </ul>
  </section>
}

view Awaited(entries: [Entry]) {
  <section id="awaited" class="stack">
    <h2>"To follow up"</h2>
    <ul class="list">
      for entry in entries {
        <li><div><CredentialLink entry={entry}/><small>{words.standing(entry)}</small></div></li>
      }
    </ul>
  </section>
}

view OwnCredentials(entries: [Entry]) {
  <section id="own" class="card stack">
    <h2>"Your credentials"</h2>
    if entries.is_empty() {
      <p class="muted">"You don't have any yet."</p>
    } else {
      <ul class="list">
        for entry in entries {
          <li>
            <div><CredentialLink entry={entry}/></div><StandingBadge standing={entry.standing}/>
          </li>
        }
      </ul>
    }
    <a class="button" href="/credentials">"Find one to request"</a>
  </section>
}

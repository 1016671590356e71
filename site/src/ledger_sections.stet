// The part of a credential's screen that's for its keeper and the leads.
import locale
import widgets/relative_time { RelativeTime }
import ../../src/colleagues { Colleague }
import ../../src/ledgers { Ledger, OpenRequest }
import ../../src/readers { Readers }
import ./keeper_buttons { AnswerButtons, EndAccessButton, HandOverButton }
import ./parts { Initials, ReplaceFirst, WillNeed }
import ./words

pub view LedgerSections(ledger: Ledger) {
  <div class="stack roomy">
    if ledger.entry.status.needs_replacing { <ReasonToReplace ledger={ledger}/> }
    if not ledger.requests.is_empty() { <OpenRequests ledger={ledger}/> }
    if not ledger.waiting.is_empty() { <Waiting ledger={ledger}/> }
    if ledger.entry.status is :retired {
      <p class="card all-clear">"This has been retired, so it no longer matters who knows it."</p>
    } else {
      <Knowers ledger={ledger}/>
      if ledger.readers is some(shown) {
        <WhoCouldHaveRead shown={shown} version={ledger.entry.version}/>
      }
    }
  </div>
}

view ReasonToReplace(ledger: Ledger) {
  live is_exposed = ledger.entry.status is :exposed

  <div class="card stack" class.exposed={@is_exposed} class.at-risk={not @is_exposed}>
    <p>
      <strong class="danger">"This has to be replaced. "</strong>
      if @is_exposed {
        "{words.names(ledger.exposed_to)} left the team knowing version {ledger.entry.version}."
      } else {
        "{words.names(ledger.at_risk_from)} left the team, and could have read version {ledger.entry.version} where it was stored."
      }
    </p>
    <ReplaceFirst ledger={ledger}/>
    <WillNeed ledger={ledger}/>
  </div>
}

view OpenRequests(ledger: Ledger) {
  <section id="requests" class="stack">
    <h2>"Requests"</h2>
    <ul class="list">
      for request in ledger.requests key request.person.id {
        <li>
          <Initials name={request.person.name}/>
          <div><strong>{request.person.name}</strong><RequestDetail request={request}/></div>
          if ledger.is_mine { <AnswerButtons entry={ledger.entry} request={request}/> }
        </li>
      }
    </ul>
  </section>
}

pub view RequestDetail(request: OpenRequest) {
  <small>
    if not request.reason.is_blank() { "“{request.reason}” · " }
    <RelativeTime at={request.at} is_past={true}/>
  </small>
}

view Waiting(ledger: Ledger) {
  <section id="waiting" class="stack">
    <h2>"Waiting for version {ledger.entry.version}"</h2>
    <ul class="list">
      for person in ledger.waiting {
        <li>
          <Initials name={person.name}/>
          <div><strong>{person.name}</strong><small>"Only has an older version"</small></div>
          if ledger.is_mine {
            <span class="row end">
              <EndAccessButton entry={ledger.entry} person={person}/>
              <HandOverButton entry={ledger.entry} people={[person]}/>
            </span>
          }
        </li>
      }
    </ul>
  </section>
}

view Knowers(ledger: Ledger) {
  <section id="knowers" class="stack">
    <h2>"Who knows version {ledger.entry.version}"</h2>
    <ul class="list">
      for knower in ledger.knowers key knower.person.id {
        <PersonRow person={knower.person} since={knower.since}>
          if knower.person.id == ledger.entry.keeper.id {
            <span class="badge primary">"Keeper"</span>
          } else if not knower.has_access {
            <span class="badge">"Access ended"</span>
          } else if ledger.is_mine {
            <EndAccessButton entry={ledger.entry} person={knower.person}/>
          }
        </PersonRow>
      }
    </ul>
  </section>
}

view WhoCouldHaveRead(shown: Readers, version: Int) {
  if not shown.people.is_empty() {
    <section id="readers" class="stack">
      <h2>"Who could have read version {version}"</h2>
      <p class="muted">
        "They weren't given it, but could have read it inside another credential."
      </p>
      <ul class="list">
        for reader in shown.people key reader.person.id {
          <PersonRow person={reader.person} since={reader.since}/>
        }
      </ul>
    </section>
  }

  // Without this, a short list, or none, would pass for the whole answer.
  if shown.is_partial {
    <p id="ask-a-lead" class="muted">
      "A credential that someone else keeps has been a way to get at this version. So only a security lead can see the whole list of people who could, and since when."
    </p>
  }
}

// It ends with its children, unless the person has left.
view PersonRow(person: Colleague, since: Moment?, children: view() = view() {}) {
  <li class.has-left={person.left_at is not none}>
    <Initials name={person.name}/>
    <div>
      <strong>{person.name}</strong>
      if since is some(at) { <small>"Since {locale.date_time(at)}"</small> }
    </div>
    if person.left_at is not none {
      <span class="badge danger">"Has left"</span>
    } else {
      children()
    }
  </li>
}

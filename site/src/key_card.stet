// A credential on a list of those to replace.
import ../../src/ledgers { Ledger }
import ./badges { ImpactBadge, StatusBadge }
import ./keeper_buttons { ReplaceButton }
import ./parts { CredentialLink, PeopleList, ReplaceFirst, WillNeed }

pub view KeyCard(ledger: Ledger) {
  live entry = ledger.entry
  live is_at_risk = @entry.status is :at_risk

  <article
    class="card stack key-card"
    class.exposed={@entry.status is :exposed}
    class.at-risk={@is_at_risk}
  >
    <div class="row">
      <h3><CredentialLink entry={@entry}/></h3>
      <span class="badge version">"Version {@entry.version}"</span>
      if @is_at_risk { <StatusBadge status={@entry.status}/> }
      <span class="end muted"><ImpactBadge impact={@entry.details.impact}/></span>
    </div>
    <div class="who">
      if not ledger.exposed_to.is_empty() {
        <div class="labeled leavers">
          <h4>"Left knowing it"</h4><PeopleList people={ledger.exposed_to}/>
        </div>
      }
      if @is_at_risk {
        <div class="labeled readers">
          <h4>"Could have read it"</h4><PeopleList people={ledger.at_risk_from}/>
        </div>
      }
      <div class="labeled keeper"><h4>"Keeper"</h4><PeopleList people={[@entry.keeper]}/></div>
      <WillNeed ledger={ledger} is_in_key_card={true}/>
    </div>
    <ReplaceFirst ledger={ledger}/>
    if ledger.is_mine and @entry.status.needs_replacing {
      <div><ReplaceButton ledger={ledger}/></div>
    }
  </article>
}

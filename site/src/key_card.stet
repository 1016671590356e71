// A credential on a list of those to replace.
import ../../src/ledgers { Ledger }
import ./badges { ImpactBadge }
import ./keeper_buttons { ReplaceButton }
import ./parts { CredentialLink, PeopleList }

pub view KeyCard(ledger: Ledger) {
  live entry = ledger.entry

  <article class="card stack key-card" class.exposed={@entry.status is :exposed}>
    <div class="row">
      <h3><CredentialLink entry={@entry}/></h3>
      <span class="badge version">"Version {@entry.version}"</span>
      <span class="end muted"><ImpactBadge impact={@entry.details.impact}/></span>
    </div>
    <div class="who">
      if not ledger.exposed_to.is_empty() {
        <div class="labeled leavers">
          <h4>"Left knowing it"</h4><PeopleList people={ledger.exposed_to}/>
        </div>
      }
      <div class="labeled keeper"><h4>"Keeper"</h4><PeopleList people={[@entry.keeper]}/></div>
      <div class="labeled will-need">
        <h4>"Will need the new version"</h4>
        <PeopleList people={ledger.will_need} empty="Nobody else"/>
      </div>
    </div>
    if ledger.is_mine and @entry.status is :exposed { <div><ReplaceButton ledger={ledger}/></div> }
  </article>
}

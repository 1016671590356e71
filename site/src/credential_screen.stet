// One credential. Its ledger only comes to its keeper and the leads.
import icons { Icon }
import locale
import ../../src/account
import ../../src/credentials { Entry }
import ../../src/history
import ../../src/ledgers
import ../../src/storage
import ./badges { ImpactBadge, StatusBadge }
import ./catalog_forms { EditButton, NameKeeperButton }
import ./keeper_buttons { KeeperToolbar }
import ./layout { Shell }
import ./ledger_sections { LedgerSections }
import ./own_access { OwnAccess }
import ./parts { PersonName }
import ./storage_sections { StorageSections }
import ./timeline { Timeline }

view CredentialScreen(id: Text, edit history_before: Int? = none) at "/credentials/{id}" in Shell {
  live me = await Server.account.me()
  live entry = await Server.credentials.one(id)
  live ledger = await Server.ledgers.one(id)
  live stored = await Server.storage.one(id)
  live lines = await Server.history.lines(id, @history_before)

  <title>{@entry.details.name}</title>
  <header>
    <hgroup>
      <p>
        <a class="back" href="/credentials"><Icon name={icons.arrow_left}/>"All credentials"</a>
      </p>
      <h1>{@entry.details.name}</h1>
      <p>{@entry.details.purpose}</p>
    </hgroup>
    if @me.is_lead {
      <EditButton entry={@entry}/>
      <NameKeeperButton entry={@entry}/>
    }
    if @ledger is some(ledger) and ledger.is_mine { <KeeperToolbar ledger={ledger}/> }
  </header>
  <Facts entry={@entry}/>
  if @entry.standing is not :keeper and @entry.status is not :retired {
    <OwnAccess entry={@entry}/>
  }
  <StorageSections entry={@entry} storage={@stored}/>
  if @ledger is some(ledger) {
    <div class="with-aside">
      <LedgerSections ledger={ledger}/>
      <Timeline title="History" lines={@lines} before={edit @history_before}/>
    </div>
  }
}

view Facts(entry: Entry) {
  <dl class="facts">
    <div><dt>"Status"</dt><dd><StatusBadge status={entry.status}/></dd></div>
    <div><dt>"Keeper"</dt><dd><PersonName person={entry.keeper}/></dd></div>
    <div>
      <dt>"Version"</dt><dd>"{entry.version}, since {locale.date_time(entry.version_since)}"</dd>
    </div>
    <div><dt>"Impact"</dt><dd><ImpactBadge impact={entry.details.impact}/></dd></div>
  </dl>
}

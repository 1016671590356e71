// One credential.
import icons { Icon }
import locale
import ../../src/account
import ../../src/credentials { Entry }
import ./badges { ImpactBadge, StatusBadge }
import ./catalog_forms { EditButton, NameKeeperButton }
import ./layout { Shell }
import ./own_access { OwnAccess }
import ./parts { PersonName }

view CredentialScreen(id: Text) at "/credentials/{id}" in Shell {
  live me = await Server.account.me()
  live entry = await Server.credentials.one(id)

  <title>{@entry.details.name}</title>
  <header>
    <hgroup>
      <p>
        <a class="back" href="/credentials"><Icon name={icons.arrow_left}/>"All credentials"</a>
      </p>
      <h1>{@entry.details.name}</h1>
      <p>{@entry.details.purpose}</p>
    </hgroup>
    if @me.is_lead {
      <EditButton entry={@entry}/>
      <NameKeeperButton entry={@entry}/>
    }
  </header>
  <Facts entry={@entry}/>
  if @entry.standing is not :keeper and @entry.status is not :retired {
    <OwnAccess entry={@entry}/>
  }
}

view Facts(entry: Entry) {
  <dl class="facts">
    <div><dt>"Status"</dt><dd><StatusBadge status={entry.status}/></dd></div>
    <div><dt>"Keeper"</dt><dd><PersonName person={entry.keeper}/></dd></div>
    <div>
      <dt>"Version"</dt><dd>"{entry.version}, since {locale.date_time(entry.version_since)}"</dd>
    </div>
    <div><dt>"Impact"</dt><dd><ImpactBadge impact={entry.details.impact}/></dd></div>
  </dl>
}

// The credentials whose keeper has left, for a lead's to-do list and for a checklist.
import ../../src/credentials { Entry }
import ./catalog_forms { NameKeeperButton }
import ./parts { CredentialLink }

pub view Unkept(entries: [Entry]) {
  <section id="unkept" class="stack">
    <h2>"Needs a new keeper"</h2>
    <ul class="list">
      for entry in entries {
        <li>
          <div><CredentialLink entry={entry}/><small>"{entry.keeper.name} has left."</small></div>
          <NameKeeperButton entry={entry}/>
        </li>
      }
    </ul>
  </section>
}

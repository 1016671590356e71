// A credential's holders and contents, which everyone sees.
import ../../src/credentials { Entry }
import ../../src/storage { Mention, Storage }
import ./keeper_buttons { TakeOutButton }

pub view StorageSections(entry: Entry, storage: Storage) {
  if not storage.holders.is_empty() {
    <section id="holders" class="card stack">
      <h2>"Stored in"</h2>
      <ul class="list">
        for holder in storage.holders {
          <li>
            <div><MentionLink mention={holder}/></div>
            if entry.standing is :keeper { <TakeOutButton entry={entry} holder={holder}/> }
          </li>
        }
      </ul>
    </section>
  }
  if not storage.contents.is_empty() {
    <section id="contents" class="card stack">
      <h2>"Holds {storage.contents.size.with_noun("credential", "credentials")}"</h2>
      <ul class="contents">
        for content in storage.contents { <li><MentionLink mention={content}/></li> }
      </ul>
    </section>
  }
}

view MentionLink(mention: Mention) {
  <a class="credential" href="/credentials/{mention.id}">{mention.name}</a>
  if mention.is_retired { <span class="muted">" (retired)"</span> }
}

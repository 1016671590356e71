// A credential's holders and contents, which everyone sees.
import ../../src/credentials { Entry }
import ../../src/storage { Mention, Storage }
import ./keeper_buttons { TakeOutButton }

pub view StorageSections(entry: Entry, storage: Storage) {
  if not (storage.holders.is_empty() and storage.contents.is_empty()) {
    <div class="card storage">
      if not storage.holders.is_empty() {
        <section id="holders" class="labeled">
          <h2>"Stored in"</h2>
          <ul>
            for holder in storage.holders {
              <li>
                <MentionLink mention={holder}/>
                if entry.standing is :keeper { <TakeOutButton entry={entry} holder={holder}/> }
              </li>
            }
          </ul>
        </section>
      }
      if not storage.contents.is_empty() {
        <section id="contents" class="labeled">
          <h2>"Holds {storage.contents.size.with_noun("credential", "credentials")}"</h2>
          <ul>
            for content in storage.contents { <li><MentionLink mention={content}/></li> }
          </ul>
        </section>
      }
    </div>
  }
}

view MentionLink(mention: Mention) {
  <a class="credential" href="/credentials/{mention.id}">{mention.name}</a>
  if mention.is_retired { <span class="muted">" (retired)"</span> }
}

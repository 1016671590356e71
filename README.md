# Keys to Change

A record of who has been told which shared passwords, which gives the exact list to replace when somebody leaves the team. It never asks for the secrets themselves.

- **Engineers** request a credential, and see whether they have its current version.
- **Keepers** record handovers and replacements. Their to-do list says what's exposed, and who will need the new version.
- **Security leads** list credentials, invite people and record departures. They can preview what a departure would expose, and then follow its checklist to the end. That also shows what was retired on the leaver's own word, and each time that they left or came back.

[NOTES.md](NOTES.md) has the rules, including those that [the brief](SPEC.md) left open.

## Its limits
- **A note is never erased.** What's typed in a request, or in the refusal of one, stays in the history, where every lead and later keeper can read it. If a password is typed into one, replace that password.
- **Keepers and leads have no daily limit.** They're trusted, and a script of theirs could fill the server. The only daily limit is on requesting a credential, and that applies to everyone.
- **One lead's word is enough** to demote or shut out another, to bring someone back, or to make themselves a credential's keeper. A return and a change of keeper show in the history, and the former keeper is mailed.
- **The app only knows what people record.** If someone left and was brought back before returns were recorded, it has no trace of that.

## Starting it
It's written in Stet. Its tests and `stet run --watch` need Node 22.15 or later.

    ADMIN_EMAIL=you@example.com ADMIN_PASSWORD=choose-a-long-one stet run --watch

Sign in at http://127.0.0.1:8081 as that first lead, and invite the others. Until mail is set up, their links are printed.

    stet prove --thorough
    stet test --thorough --scripts

## What's proved
No mutation can break these (src/state.stet, src/rules.stet and src/history_rules.stet):
- Only a credential's keeper records a handover, and only of its latest version. The one other way to count as knowing it is to be named its keeper.
- Only its keeper replaces or retires a credential, or decides on someone else's access, though a new keeper gets access with the job. Versions go up one at a time.
- The record that someone received a version is never changed or removed, and nor is a line of history. That person and that credential are never removed either, and nor is anyone who has ever left.
- Every departure and return stays on record, unchanged, and a new one has the lead who really made it and its time. A person's record has no return that didn't happen.
- Only a lead lists or edits a credential, names its keeper, adds or renames a person, or records or undoes a departure.
- Every handover, replacement and change of keeper adds its line of history, and so does listing, retiring or restoring a credential. Each line has the person who really made the change, its time and the version. A handover's line names nobody twice.
- A keeper knows the latest version of what they keep, and has access to it. Nobody has received a version that's still to come.

The mutations do what they say (src/keeper.stet, src/departures.stet, src/requests.stet and src/people.stet):
- A handover is accepted exactly when the keeper makes it, names the current version, and gives it to one or more people who are on the team. So one from an old screen is refused. Just those people gain that version, and access.
- A late handover is accepted exactly when the keeper makes it, names the current version, and gives it to someone who has left. It exposes the credential, and gives no access.
- A replacement is accepted exactly when a keeper who is on the team names the current version. Then only the keeper knows the new one, so the exposure is over. Everyone's access and requests stay as they were, and so does who knows any other credential.
- A retirement from an old screen is refused, and one that's accepted takes no other credential off a checklist. Restoring a credential brings back the same version.
- Ending someone's access, or giving it up, changes no other access or request, and takes nothing off a checklist.
- Inviting or renaming someone changes nobody else's name or departure.
- Once a departure is accepted, every credential whose current version that person received is exposed, and nobody else counts as having left because of it.
- A departure or a return that's accepted adds one line, naming that person, to the history of exactly the credentials whose current version they received. So a return never ends an exposure without a line. Neither changes who knows what.
- Recording the departure of someone who has left, or bringing back someone who hasn't, changes nothing on the record.

Whenever these queries answer, their answers are right. src/facts.stet defines the words that the claims use.
- **A checklist** says to replace exactly the credentials whose current version that person received, and for each, names exactly the other colleagues who will need the new version. None of them is also shown as dealt with. Apart from those, it has exactly the retired credentials whose latest retirement that person recorded, and none of these is shown as dealt with either.
- **The list of what a return would clear** has exactly the credentials whose current version that person, and nobody else, has left knowing.
- **A to-do list** has exactly those of the keeper's credentials that are exposed, that someone with access hasn't been told, or that have an open request. A lead's has every keeper's.
- **The catalog** has every credential. One shows as exposed, to its keeper and the leads alone, exactly when someone who has left received its current version. Giving up access first hides nothing. A retired credential has no current version.
- **A ledger** goes only to the keeper and the leads. It has exactly the people who know this version, left knowing it, are waiting for it, have requested it, or will need the next. Those last are the people who have access and haven't left, apart from the keeper.

When an engineer asks for the entry, the ledger or the history of a credential that they don't keep, neither the reply nor a refusal depends on its history, or on anyone else's requests, access or handovers (src/privacy.stet).

The proofs stop at the server's exports, and trust Stet's libraries to say who is calling and to store the rows. They say nothing of a call that panics, or of how long one takes.

## What's only checked as it runs
- That someone who has left changes nothing. Every change is checked for that.
- That the rows which another release saved fit together. If they don't, the server doesn't start. The proofs about a replacement rest on that.

## What's only tested
- That the queries answer at all, in the right order and with nothing twice, and that a checklist shows all that's been dealt with. A plain model is compared with the server over random histories (src/model.tests).
- That a person's page lists every departure and return that's on record, and only to leads.
- That the data which the last release saved still opens, with its departures and retirements (src/old_data.tests).
- That a fair departure, return, request or change to the catalog is accepted.
- That a leaver is shut out.
- That the whole catalog, the to-do list and the mutations tell an engineer nothing about the requests and handovers of a credential that they don't keep.
- That a request, an edit or the end of someone's access adds a line of history, that no line tells of something that didn't happen, and that the history shows every line, in the right words.
- Six races, each in about 200 orders (src/races.tests). Also lost replies, crashes, and a team of 200 with 500 credentials, whose lists are read while it changes.
- That a long history doesn't stop a screen from loading, and the limit on repeated requests.
- Everything on the page, including that a form sends the version and the people that it showed.
- Roles, signing in, the mail, the names and dates in a reply, and refusing a name that reads as another's, or text that looks like a secret.

## The code
Start at src/rows.stet and src/state.stet, and then read src/exposure.stet, src/keeping.stet and src/access.stet, which are parts of that module. The files that src/routes.stet lists export what the screens in site/src/ call.

The page uses Stet's look, data_table, dialog, menus, toasts, combobox, avatar and relative_time. It leaves out tabs, since a credential's history is more use beside its ledger than behind it. The question before a return is a dialog of its own and not `dialog.confirm`, whose words can't change while it's open.

## Putting it online
Stet's pages are experimental, and `stet doc KNOWN.pages` lists their known bugs.

For a hosting service, run `stet release --verify --target x86_64-linux-gnu` and then `stet deploy docker`, which adds a Dockerfile and out/backup. Ship everything in out/, and give it these settings. `stet doc DEPLOY BACKUPS` has the rest.
- HOST=0.0.0.0 serves other machines, and PORT is 8080 by default. HOSTS lists the names that people call it by, separated by commas, such as notes.example.com or a router's nas.lan or nas.fritz.box. The server refuses any other, apart from an address or a local name such as localhost.
- STET_BEHIND_PROXY=https says that a proxy in front of it handles TLS. With no proxy, as on a local network, set it to `none`. Passwords and cookies then travel unencrypted.
- DATA is the folder that it saves in, which has to be on a disk that lasts. After the first start, set DATA_THERE=1, so that it won't start empty if that disk is missing. Back it up with `out/backup --from FOLDER --to NEW_FOLDER`, and never with cp.
- ADMIN_EMAIL and ADMIN_PASSWORD add a security lead. Use an address that's yours, since its mail can reset the password. If no lead can sign in, a new address adds another.
- SMTP is the mail relay's HOST:PORT, and SMTP_LOGIN is user:password@HOST if it needs a login. MAIL_FROM is the sender's address, and SITE_URL is where a mail's links lead.

# Keys to Change

A record of who has been told which shared passwords, which gives the exact list to replace when somebody leaves the team. It never asks for the secrets themselves.

- **Engineers** request a credential, and see whether they have its current version.
- **Keepers** record handovers and replacements, and which credentials theirs are stored in, such as a vault. Their to-do list says what's exposed or at risk, what to replace first, and who will need the new version. A credential's page shows them, and the leads, who knows it and who else could have read it.
- **Security leads** list credentials, invite people and record departures. They can preview what a departure would expose, and then follow its checklist to the end. That also shows what the leaver could have read inside other credentials, what was retired on their own word, whom they invited, and each time that they left or came back.

[NOTES.md](NOTES.md) has the rules, including those that [the brief](SPEC.md) left open.

## Its limits
- **A note is never erased.** What's typed in a request, or in the refusal of one, stays in the history, where every lead and later keeper can read it. If a password is typed into one, replace that password.
- **Keepers and leads have no daily limit.** They're trusted, and a script of theirs could fill the server. The only daily limit is on requesting a credential, and that applies to everyone.
- **One lead's word is enough** to demote or shut out another, to bring someone back, or to make themselves a credential's keeper. A return and a change of keeper show in the history, and the former keeper is mailed.
- **The app can't tell whose an address is.** A departure ends the links that the leaver sent, but an account that has already been accepted goes on working, even if it's really the leaver's own. So check "People they invited" on their page.
- **It can't tell who made an invitation before inviters were recorded.** No page says who sent it, and the sender's departure doesn't end its link. Check those who are "Invited" on People, and withdraw any that you don't know. "Invite again" records you as an inviter.
- **The app only knows what people record.** If someone left and was brought back before returns were recorded, it has no trace of that.
- **Storing can't make a loop,** of any length, even through retired credentials. If two credentials really are kept inside each other, only one direction can be recorded, and the app won't follow the other.
- **Everything counts from when it's recorded,** even a late handover. Nothing can be dated back or ahead, and a handover or a replacement can't be undone. If a credential was taken out of a vault before a late handover of that vault is recorded, it isn't put at risk. Nor is one whose time in a vault was never recorded. And storing by mistake can't be undone: whoever could open the holder could have read that version, until it's replaced.
- **The late handover form only warns of what was taken directly out of that holder,** and no checklist, to-do list or mail follows it up. It doesn't name what was taken out of something deeper, such as a safe inside the vault. Nor does it name what a credential held, which may have been moved since, and which is still unsafe after that credential itself has been replaced and has left the form. The same goes for what's inside a credential that has since been retired.
- **A keeper can learn a little about any holder** by storing their own credential in it: whether it has to be replaced, and which leavers could open it. That adds a line to the holder's history.
- **Only a lead always sees everyone who could have read a credential.** Once a holder that someone else keeps has opened a version, its keeper sees only the leavers and the people of their own holders, with no times, and is told so.
- **Older changes can only be put in order by their times.** Each change now saves its place in the order, so the clock doesn't matter. But if it was set back between two changes that an earlier release saved, which came first can't always be recovered. A keeper may then be shown too many or too few readers of a version from that time, until it's replaced, and "Dealt with since they left" may be wrong about a replacement from then. What's exposed, at risk or still to replace never depended on the clock, and nor did a lead's list of readers.
- **One change has to fit in a request's memory.** It saves a row for each person and each version that they can newly read. Giving a vault of 520 credentials to 200 people at once takes about a second, and one of 2,000 about five. With 3,000 it's refused, and has to be given to fewer people at a time.

## Starting it
It's written in Stet. Its tests and `stet run --watch` need Node 22.15 or later.

    ADMIN_EMAIL=you@example.com ADMIN_PASSWORD=choose-a-long-one stet run --watch

Sign in at http://127.0.0.1:8081 as that first lead, and invite the others. Until mail is set up, their links are printed.

    stet prove --thorough
    stet test --thorough --scripts

## What's proved
The proofs are about what the server saves and replies. They trust Stet's libraries to say who is calling and to store the rows. What the page then draws is only tested. Any call can still panic, be slow or be refused for lack of memory, even one that's said below to be accepted.

A credential is *exposed* if someone who has left received its current version. Otherwise it's *at risk* if someone who has left could have read that version in a *holder*, which is a credential that it's stored in. A retired credential has no current version. src/facts.stet defines these words for the claims.

No change can break these (src/state.stet, src/rules.stet and src/history_rules.stet):
- Only a credential's keeper records a handover, and only of its latest version. The one other way to count as knowing it is to be named its keeper.
- Only its keeper replaces or retires a credential, or decides on someone else's access, though a new keeper gets access with the job. Versions go up one at a time.
- The record that someone received a version is never changed or removed, and nor is a line of history. That person and that credential are never removed either, and nor is anyone who has ever left.
- Whoever has received or could have read a holder's current version is on record as able to read the latest version of all that's stored in it. Nobody is put on that record in any other way, and it's never changed or removed. That it's saved with the right time is only tested.
- Only its keeper stores a credential or takes it out, and that adds a line to both histories. Storing never makes a loop.
- Every departure and return stays on record, unchanged, and a new one has the lead who really made it and its time. A person's record has no return that didn't happen.
- Only a lead lists or edits a credential, names its keeper, adds or renames a person, changes the record of their invitation, or records or undoes a departure.
- A new line of history, handover, reading, storing or departure is saved with a serial that follows every earlier line's, whatever the clock says. That the lists go by those serials is only tested.
- Every handover, replacement and change of keeper adds its line of history, and so does listing, retiring or restoring a credential. Each line has the person who really made the change, its time and the version. A handover's line names nobody twice.
- A keeper knows the latest version of what they keep, and has access to it. Nobody has received a version that's still to come.

Each action does what it says (src/keeper.stet, src/departures.stet, src/requests.stet, src/storage.stet, src/people.stet and src/invitations.stet):
- A handover is accepted exactly when the keeper makes it, names the current version, and gives it to one or more people who are on the team. So one from an old screen is refused. Just those people gain that version, and access.
- A late handover is accepted exactly when the keeper makes it, names the current version, and gives it to someone who has left. It exposes the credential, and gives no access.
- A replacement is accepted exactly when a keeper who is on the team names the current version. Then only the keeper has received the new one, so the exposure is over. It's still at risk if it's in a holder that a leaver can open. Everyone's access and requests stay as they were, and so does who knows any other credential.
- A retirement from an old screen is refused, and one that's accepted takes no other credential off "Still to replace". Restoring a credential brings back the same version.
- Ending someone's access, or giving it up, changes no other access or request, and takes nothing off "Still to replace".
- Storing is accepted exactly when the keeper does it, neither credential is retired, and the holder isn't that credential or inside it. Storing or taking out moves just that credential, gives nobody a version or access, and changes nothing if it's repeated.
- Inviting or renaming someone changes nobody else's name or departure.
- Whoever invites someone, or invites them again, goes on record as an inviter, and inviting again drops no earlier one.
- A departure marks as ended just the links of those whom the leaver is on record as inviting and who haven't accepted, and the leaver's own if they haven't. A return takes no such mark off, and "Invite again" only that person's. That a marked link is refused is checked on every change, and isn't proved.
- Once a departure is accepted, every credential whose current version that person received is exposed, and nobody else counts as having left because of it.
- A departure or a return that's accepted adds one line, naming that person, to the history of exactly the credentials whose current version they received or could have read, and says which. So a return never ends an exposure or a risk without a line. Neither changes who knows what.
- Recording the departure of someone who has left, or bringing back someone who hasn't, changes nothing on the record.

Whenever the server sends one of these lists, this much of it is right:
- **A checklist** has exactly the credentials whose current version that person received. "Could have read" has exactly the others whose current version they could have read. Each credential in those two parts comes with exactly the holders to replace first, and the other colleagues who will need the new version. "Retired on their own word" has exactly the retired credentials whose latest retirement that person recorded. Nothing in these three parts is also shown as dealt with.
- **The question before a return** lists exactly the credentials that are exposed because of that person alone, and exactly those that are at risk because of them alone. One that stops being exposed may still be at risk from another leaver.
- **A to-do list** has exactly those of the keeper's credentials that are exposed or at risk, that someone with access hasn't been told, or that have an open request. A lead is sent every keeper's, but their page leaves out other keepers' requests and handovers.
- **The catalog** has every credential, with the right version and keeper. To its keeper and the leads, one shows as exposed or at risk exactly when it is. To anyone else it never does. Giving up access before leaving hides nothing.
- **A credential's holders and contents** are exact, and so is the list of all that it opens at any depth.
- **What a late handover form names as taken out** is exactly what came directly out of that holder since either was last replaced, and isn't opened by it now. Anyone but its keeper and the leads gets nothing.
- **The people on a credential's page** go only to its keeper and the leads. They're exactly those who know this version, left knowing it, are waiting for it, have requested it, or will need the next. Those last are the people who have access and haven't left, apart from the keeper. An at-risk credential comes with exactly the leavers who could have read it. One that's exposed or at risk comes with exactly the direct holders that are too.
- **"Who could have read version N"** names only people who could have, and nobody who is under "Who knows". It misses no leaver, and any time that it gives is the one on record. A lead's has everyone, with times, so it has a person exactly when their checklist has the credential under "Could have read". A keeper gets either that same list, or one that's marked as partial and has no times.

A keeper who isn't a lead isn't meant to learn who on the team knows someone else's holder. Only two parts of that are proved (src/ways_in.stet and src/readers.stet):
- Their list is partial while their credential is inside that holder, at any depth, if none of those on the way is retired. That assumes that every holder is in the catalog, which storing checks. That it stays partial once it's taken out is only tested.
- A partial list names only leavers, and people who have ever received anything that this keeper keeps. For the keeper of the office Wi-Fi, that could be everyone. That it names only those who could have read it through the keeper's own holders, apart from leavers, is only tested.

However deep a credential is stored, if a leaver received the current version of something that opens it, then it's exposed, at risk or retired. Taking it out and retiring the holder doesn't clear it (src/risk.stet).

When an engineer opens a credential that they don't keep, neither the server's reply nor a refusal depends on its history, or on anyone else's requests, access or handovers. Nor does anyone's list of a credential's holders and contents (src/privacy.stet).

## What's only checked as it runs
- That someone who has left changes nothing, and that nobody whose link is marked as ended chooses a password. Every change is checked for both.
- That the rows which another release saved fit together. If they don't, the server doesn't start. The proofs about a replacement rest on that.

## What's only tested
- That the queries answer at all, in the right order and with nothing twice, and that a checklist shows just what's been dealt with. A plain model is compared with the server over random histories (src/model.tests).
- That a person's page lists every departure and return that's on record, and only to leads.
- That the data which the last three releases saved still opens, with its departures, retirements, checklists and readers (src/old_data.tests).
- That replacing holders first, and then what's in them, leaves nothing at risk.
- That keeping a credential tells nothing of who on the team knows or wants a holder that someone else keeps, even after it's been taken out.
- That a keeper who keeps all the holders gets the whole of "Who could have read", and just which people a partial one has.
- That a fair departure, return, request, end of access or change to the catalog is accepted.
- That a credential shows as retired exactly when it is, who is marked as having left or lost access, and what someone is told of their own access, such as "Up to date".
- That a leaver is shut out.
- That an ended link is refused and never mailed, that a new one works, and who is under "People they invited". A second model is compared with the server for these (src/invitations.tests).
- That moving the clock changes nobody on any list, and no mail (src/clock.tests and src/model.tests).
- That the whole catalog, the to-do list and the mutations tell an engineer nothing about the requests and handovers of a credential that they don't keep.
- That a request, an edit or the end of someone's access adds a line of history, that no line tells of something that didn't happen, and that the history shows every line, in the right words.
- Eight races, each in about 200 orders (src/races.tests). Also lost replies, crashes, and a team of 200 with 500 credentials, whose lists are read while it changes, or who all know a vault of 520.
- That a long history doesn't stop a screen from loading, and the limit on repeated requests.
- Everything on the page, including that a form sends the version and the people that it showed, and that a table's search finds each row by its words.
- Roles, signing in, the mail and who gets it, the counts, the names and dates in a reply, and refusing a name that reads as another's, or text that looks like a secret.

## The code
Start at src/rows.stet and src/state.stet, and then read src/exposure.stet, src/keeping.stet, src/storing.stet, src/risk.stet, src/ways_in.stet and src/access.stet, which are parts of that module. The files that src/routes.stet lists export what the screens in site/src/ call.

The page uses Stet's look, data_table, dialog, menus, toasts, combobox, avatar and relative_time. It leaves out tabs, since a credential's history is more use beside its ledger than behind it. It leaves out tree_view, since a credential can have several holders, and its page lists only the direct ones. The question before a return is a dialog of its own and not `dialog.confirm`, whose words can't change while it's open.

## Putting it online
Stet's pages are experimental, and `stet doc KNOWN.pages` lists their known bugs.

For a hosting service, run `stet release --verify --target x86_64-linux-gnu` and then `stet deploy docker`, which adds a Dockerfile and out/backup. Ship everything in out/, and give it these settings. `stet doc DEPLOY BACKUPS` has the rest.
- HOST=0.0.0.0 serves other machines, and PORT is 8080 by default. HOSTS lists the names that people call it by, separated by commas, such as notes.example.com or a router's nas.lan or nas.fritz.box. The server refuses any other, apart from an address or a local name such as localhost.
- STET_BEHIND_PROXY=https says that a proxy in front of it handles TLS. With no proxy, as on a local network, set it to `none`. Passwords and cookies then travel unencrypted.
- DATA is the folder that it saves in, which has to be on a disk that lasts. After the first start, set DATA_THERE=1, so that it won't start empty if that disk is missing. Back it up with `out/backup --from FOLDER --to NEW_FOLDER`, and never with cp.
- ADMIN_EMAIL and ADMIN_PASSWORD add a security lead. Use an address that's yours, since its mail can reset the password. If no lead can sign in, a new address adds another.
- SMTP is the mail relay's HOST:PORT, and SMTP_LOGIN is user:password@HOST if it needs a login. MAIL_FROM is the sender's address, and SITE_URL is where a mail's links lead.

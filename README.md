# Keys to Change

Keys to Change records who has been told which of a team's shared passwords. When somebody leaves, it gives the exact list to replace, and says who will need each new one. It never asks for the secrets themselves.

A **security lead** lists the *credentials* by name, invites people and records departures. An **engineer** requests a credential. Its **keeper** records each handover and replacement, and any *holder* that it's stored in, such as a vault.

A credential is *exposed* if someone who has left received its current version. Otherwise it's *at risk* if someone who has left could have read that version in a holder. Either way, it has to be replaced.

## Trying it
You need Stet, and Node 22.15 or later. Start an empty server, which will save its data in data/:

    ADMIN_EMAIL=you@example.com ADMIN_PASSWORD=choose-a-long-one stet run --watch

1. Open http://127.0.0.1:8081, and sign in with that address and password. You're the first lead, and your name is "Security lead".
2. On **People**, choose **Invite someone**, and invite Ann at ann@example.com. Invite Bo at bo@example.com too. Until mail is set up their links are printed, and this example doesn't need them.
3. On **Credentials**, choose **List a credential**. Name it Office Wi-Fi, pick Security lead under "Kept by", and choose **List it**.
4. Open Office Wi-Fi, and choose **Record a handover**. Pick Ann and Bo, and choose **Record the handover**.
5. Now Ann leaves. Open her page from **People**, choose **Record departure**, and then **Yes, they've left**. Her checklist says "0 of 1 dealt with". Office Wi-Fi is under "Still to replace", and Bo will need the new version.
6. This is when you would change the real password. Choose **Record a replacement**, and then **I've replaced it**.

Her checklist is finished, and says "Nothing that they were told is still in use." **To do** now reminds you to give version 2 to Bo.

## What's proved
These two commands check the proofs and run the tests:

    stet prove --thorough
    stet test --thorough --scripts

The proofs are about what the server saves and replies. They trust Stet's libraries to say who is calling and to store the rows. Any call can still panic, be slow or be refused for lack of memory.

- **Nothing is forgotten.** The record of who received or could have read a version is never changed or removed, and nor is a departure, a return or a line of history.
- **Only the right person makes a change.** Only its keeper hands over, replaces, retires or stores a credential. Only a lead lists one, names its keeper, adds a person or records a departure. Each handover, replacement, retirement, storing and change of keeper adds a line of history, with who really made it.
- **A handover is accepted exactly when** the keeper names the current version, and gives it to one or more people who are on the team. So one from an old screen is refused.
- **A departure exposes every credential** whose current version that person received, even if they gave up access first. A return never ends an exposure or a risk without a line of history.
- **A replacement ends the exposure,** since only the keeper has received the new version. It changes nobody's access.
- **No holder hides a risk.** Whoever can open a holder is on record as able to read what's in it, and nobody else gets on that record. So if a leaver received the current version of something that opens a credential, at any depth, then that's exposed, at risk or retired. Storing never makes a loop.
- **A checklist has exactly** the credentials whose current version that person received or could have read, and those that are retired on their own word. Each one to replace comes with exactly the holders to replace first, and the colleagues who will need it.
- **These lists are exact too:** the catalog, what needs a keeper's work, what a return would clear, what a holder opens, what its late handover form names as taken out, and who knows, awaits or has requested a credential.
- **"Who could have read" names nobody wrongly,** and misses no leaver. A lead's list misses nobody. A keeper's is either the same, or is marked as partial. A partial one names only leavers, and people who have received something that this keeper keeps.
- **An engineer who opens a credential that they don't keep** gets replies that don't depend on its history, or on anyone else's requests, access or handovers.
- **A departure marks as ended** just the unaccepted links of the leaver, and of those whom they're on record as inviting.

Three things are checked as the server runs, and aren't proved. Every change is refused if it comes from someone who has left, or whose link is marked as ended. And the server doesn't start if the rows that another release saved don't fit together, which the proofs about a replacement rest on.

## What's only tested
- Everything that the page draws and sends is only tested, and so are signing in, roles, the mail and who gets it.
- So are the order, names, dates and counts in a reply, the marks for who has left and what's retired, what someone is told of their own access, the words of a history, "Dealt with since they left" and "People they invited".
- Tests show that the queries answer at all, and that a fair departure, return, request or change to the catalog is accepted. They compare the server with plain models over random histories, even while its clock jumps.
- Tests show that keeping a credential doesn't tell who on the team knows someone else's holder. It's only proved that the keeper's list is partial while it's inside that holder, with nothing retired on the way.
- Tests show that the other lists and the mutations tell an engineer nothing private, and that a name like another's, or text like a secret, is refused.
- Tests cover eight races, lost replies, crashes, long histories, the data of three earlier releases, and a team of 200 with 500 credentials.

## Where things are
[SPEC.md](SPEC.md) is the brief, [NOTES.md](NOTES.md) has the rules, and [AGENTS.md](AGENTS.md) says how to change the code. The server is in src/, and the page is in site/src/.

Start at src/rows.stet and src/state.stet, which say what's saved. The tables are private to state.stet and the *parts* that it lists. The files that src/routes.stet lists export the *calls* that the page makes. So most changes take two files: the first has the calls and the claims about them, and the second edits the rows.

| The job | Its calls | Its rows |
|-|-|-|
| Handing over, replacing and retiring | keeper.stet | keeping.stet |
| Storing one credential in another | storage.stet | storing.stet |
| Listing credentials and naming keepers | credentials.stet | catalog.stet |
| Requesting and giving up access | requests.stet | needs.stet |
| Leaving and returning | departures.stet | leaving.stet |
| Inviting | people.stet, through invitations.stet | inviting.stet |

- access.stet says who may see and do what. exposure.stet and risk.stet work out what has to be replaced, and checklists.stet makes a leaver's list of that.
- alerts.stet decides who is mailed about something to replace, and notices.stet sends the mail.
- rules.stet and history_rules.stet say what no change may do, and facts.stet defines the words that claims use.
- The tests are the .tests files, and their shared helpers are in src/testing/. The scripts in test/ run the built server.

The page uses Stet's look, data_table, dialog, menus, toasts, combobox, avatar and relative_time. It leaves out tabs, since a history is more use beside the people than behind them. It leaves out tree_view, since a credential can have several holders. The question before a return isn't a `dialog.confirm`, whose words can't change while it's open.

## Its limits
### People
- **One lead's word is enough** to demote or shut out another, to bring someone back, or to make themselves a keeper. A return and a change of keeper show in the history, and the former keeper is mailed.
- **Keepers and leads have no daily limit,** so a script of theirs could fill the server. The only daily limit is on requesting a credential.
- **Names can still look the same.** Renaming someone changes whom the history names, and adds no line.
- **The app can't tell whose an address is.** An account that a leaver invited goes on working once it's been accepted, even if it's really their own. So check "People they invited" on their page.
- **It can't tell who made an invitation before inviters were recorded,** so the sender's departure doesn't end that link. Withdraw any that you don't know among those who are "Invited" on People.
- **Without mail, "Invite again" ends the old link,** and still says that a new one is coming.
- **A mistyped address can't be corrected** once its invitee has been given a credential.

### The record
- **A note is never erased.** What's typed in a request or its refusal stays in the history, for every lead and later keeper to read. If that's a password, replace it.
- **The app only knows what people record.** It has no trace of someone who left and was brought back before returns were recorded.
- **Everything counts from when it's recorded,** even a late handover, and nothing can be dated back or ahead. So a late handover of a vault doesn't put at risk what was taken out before then, or was never recorded there. A handover, a replacement or a storing that's made by mistake can't be undone.
- **Older changes can only be put in order by their times.** If the clock was set back between two that an earlier release saved, a keeper may see too many or too few readers of a version from then, and "Dealt with since they left" may be wrong. What's exposed or at risk isn't affected, and nor is a lead's list of readers.

### Holders
- **Storing can't make a loop,** even through retired credentials. If two really are kept inside each other, the app follows only one direction.
- **The late handover form only warns of what was taken directly out of that holder,** and nothing follows that up. It misses what was taken out of something deeper. It also misses what a credential held, which is still unsafe after that credential has been replaced or retired.
- **A keeper can learn a little about any holder** by storing their own credential in it: whether it has to be replaced, and which leavers could open it. That adds a line to the holder's history.
- **Only a lead always sees everyone who could have read a credential.** Once someone else's holder has opened a version, its keeper sees only the leavers and the people of their own holders, and is told so.

### The page
- **A copied preview of a departure isn't marked as one.** Replacing from it before the departure is wasted, since the leaver may learn the new versions too.
- **An open departure question or handover form can go out of date.**
- **A long link as a purpose overflows a phone's screen.**

### Size
- **One change has to fit in a request's memory.** Giving a vault of 520 credentials to 200 people at once takes about a second, and one of 2,000 about five. With 3,000 it's refused, and has to be given to fewer people at a time.
- **The data only grows.** With 200 people and a vault of 520, each departure and its replacements add about 8 MB for good.
- **Very large checklists draw slowly,** and nested holders that are often replaced slow their keeper's page.

## Putting it online
Stet's pages are experimental, and `stet doc KNOWN.pages` lists their known bugs.

For a hosting service, run `stet release --verify --target x86_64-linux-gnu` and then `stet deploy docker`, which adds a Dockerfile and out/backup. Ship everything in out/, and give it these settings. `stet doc DEPLOY BACKUPS` has the rest.
- HOST=0.0.0.0 serves other machines, and PORT is 8080 by default. HOSTS lists the names that people call it by, separated by commas, such as notes.example.com or a router's nas.lan or nas.fritz.box. The server refuses any other, apart from an address or a local name such as localhost.
- STET_BEHIND_PROXY=https says that a proxy in front of it handles TLS. With no proxy, as on a local network, set it to `none`. Passwords and cookies then travel unencrypted.
- DATA is the folder that it saves in, which has to be on a disk that lasts. After the first start, set DATA_THERE=1, so that it won't start empty if that disk is missing. Back it up with `out/backup --from FOLDER --to NEW_FOLDER`, and never with cp.
- ADMIN_EMAIL and ADMIN_PASSWORD add a security lead. Use an address that's yours, since its mail can reset the password. If no lead can sign in, a new address adds another.
- SMTP is the mail relay's HOST:PORT, and SMTP_LOGIN is user:password@HOST if it needs a login. MAIL_FROM is the sender's address, and SITE_URL is where a mail's links lead.

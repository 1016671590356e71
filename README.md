# Keys to Change

A record of who has been told which shared passwords, which gives the exact list to replace when somebody leaves the team. It never asks for the secrets themselves.

- **Engineers** request a credential, and see whether they have its current version.
- **Keepers** record handovers and replacements. Their to-do list says what's exposed, and who will need the new version.
- **Security leads** list credentials, invite people and record departures. They can preview what a departure would expose, and then follow its checklist to the end.

[NOTES.md](NOTES.md) has the rules, and the questions that [the brief](SPEC.md) left open.

## Starting it
It's written in Stet. Its tests and `stet run --watch` need Node 22.15 or later.

    ADMIN_EMAIL=you@example.com ADMIN_PASSWORD=choose-a-long-one stet run --watch

Sign in at http://127.0.0.1:8081 as that first lead, and invite the others. Until mail is set up, their links are printed.

    stet prove --thorough
    stet test --thorough --scripts

## What's proved
No mutation can break these (src/state.stet and src/rules.stet):
- Only a credential's keeper records a handover, and only of its latest version. The one other way to count as knowing it is to be named its keeper.
- Only its keeper replaces or retires a credential, or decides on someone else's access, though a new keeper gets access with the job. Versions go up one at a time.
- The record that someone received a version is never changed or removed, and nor is a line of history. That person and that credential are never removed either.
- Only a lead lists or edits a credential, names its keeper, adds or renames a person, or records or undoes a departure.

These are proved of the functions that decide them. Carrying their answers to the screen is only tested.
- A credential shows as exposed, to its keeper and the leads, exactly when someone who has left received its current version. Giving up access first hides nothing. A retired credential has no current version.
- Those who will need the new version are exactly the people who have access and haven't left, apart from the keeper.
- An ordinary handover passes its check exactly when the keeper makes it, names the current version, and gives it to people who are on the team. That the page sends the version that it showed, and that the handover is then saved, are only tested.
- The right to see who knows a credential goes to its keeper and the leads, and nobody else. The tables are private to one module, and that its queries ask for this right is only tested.

## What's only tested
- That a replacement ends an exposure, and that a leaver's checklist has the right credentials. Both are compared with a plain model over random histories.
- That a leaver is shut out. That they change nothing is also checked on every change.
- That no query tells an engineer about other people's requests or handovers.
- Old screens, races, lost replies, crashes, and a team of 200 with 500 credentials.
- Roles, signing in, the mail, the history's wording, refusing text that looks like a secret, and everything on the page.

The app only knows what keepers record. Leads are trusted: any of them can demote or shut out another, or make themselves a credential's keeper, which its history then shows.

## The code
Start at src/rows.stet and src/state.stet, and then read src/exposure.stet, src/keeping.stet and src/access.stet, which are parts of that module. The files that src/routes.stet lists export what the screens in site/src/ call.

The page uses Stet's look, data_table, dialog, menus, toasts, combobox, avatar and relative_time. It leaves out tabs, since a credential's history is more use beside its ledger than behind it.

## Putting it online
Stet's pages are experimental, and `stet doc KNOWN.pages` lists their known bugs.

For a hosting service, run `stet release --verify --target x86_64-linux-gnu` and then `stet deploy docker`, which adds a Dockerfile and out/backup. Ship everything in out/, and give it these settings. `stet doc DEPLOY BACKUPS` has the rest.
- HOST=0.0.0.0 serves other machines, and PORT is 8080 by default. HOSTS lists the names that people call it by, separated by commas, such as notes.example.com or a router's nas.lan or nas.fritz.box. The server refuses any other, apart from an address or a local name such as localhost.
- STET_BEHIND_PROXY=https says that a proxy in front of it handles TLS. With no proxy, as on a local network, set it to `none`. Passwords and cookies then travel unencrypted.
- DATA is the folder that it saves in, which has to be on a disk that lasts. After the first start, set DATA_THERE=1, so that it won't start empty if that disk is missing. Back it up with `out/backup --from FOLDER --to NEW_FOLDER`, and never with cp.
- ADMIN_EMAIL and ADMIN_PASSWORD add a security lead. Use an address that's yours, since its mail can reset the password. If no lead can sign in, a new address adds another.
- SMTP is the mail relay's HOST:PORT, and SMTP_LOGIN is user:password@HOST if it needs a login. MAIL_FROM is the sender's address, and SITE_URL is where a mail's links lead.

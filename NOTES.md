# Notes

## Rules that must always hold
1. A credential is exposed exactly when someone who has left received its current version, even if they gave up access earlier. A retired one has no current version. Putting it back in use brings back the same version, with everyone who knew it.
2. A credential is at risk exactly when it isn't retired or exposed, and someone who has left could have read its current version, however deep it's stored.
3. A person could have read a version exactly if, at some moment, it was the latest and was stored in a holder whose current version they had by then received or could have read. That isn't receiving, and gives no access.
4. Nobody can be untold. The record that someone received or could have read a version is never changed or removed, and nor is a departure, a return, a line of history or a note in one. No credential is ever removed, and nor is anyone who has received one or has ever left.
5. Only a credential's keeper records a handover, a replacement or a retirement of it, or that it's stored in a holder or taken out. A lead who isn't its keeper can't.
6. A handover entered from an old screen is refused if the credential has since been replaced.
7. A keeper counts as having received every version that's current while they keep it, from the moment that a lead names them.
8. Versions go up by one and never back. A replacement ends the exposure, since only the keeper knows the new version, and it takes away nobody's access.
9. The colleagues who will need the new version are exactly those who have access and haven't left, apart from the keeper, who makes it.
10. Only a lead can list a credential, edit it, name its keeper, invite someone or record a departure.
11. Someone who has left can't see or change anything. A link that was waiting when its recorded inviter left never lets anyone in.
12. Every handover, replacement and change of keeper adds a line to the credential's history, and storing or taking out adds one to both histories. Each new line, departure and return has the person who really made it, and its time.
13. A person's checklist has, under "Still to replace", exactly the credentials whose current version they received. Under "Could have read" it has exactly those whose current version they could have read but didn't receive. No credential is in two parts, and it loads however long a history grows.
14. A lead sees a person under "Who could have read version N" exactly when that credential is under "Could have read" on the person's checklist. Nobody is under both that heading and "Who knows version N".
15. A keeper's to-do list has exactly those of their credentials that are exposed or at risk, that someone with access hasn't been told, or that have an open request. A leaver's access and requests don't count.
16. No credential is ever stored inside itself, at any depth, even through retired ones.
17. Keeping a credential reveals nothing private about its holders, beyond which to replace first and the names of the leavers who could have read it.
18. Whatever the clock does, the same changes in the same order give the same people and credentials on every list, and let the same people see them. README.md gives a limit for older data.
19. The app never asks for a secret, and has no field for one.

### Who may see and do what
| Who | Sees | Does |
|-|-|-|
| A visitor | The forms for signing in and choosing a password | Nothing else. People join only by invitation, or as a lead from the server's settings |
| An engineer | Each credential's name, purpose, impact, keeper, version, holders and contents, their own access, everyone's name, and who has left. One that's exposed or at risk shows as "In use" | Requests a credential, withdraws the request, gives up access |
| A credential's keeper, who may be an engineer or a lead | For that credential: who knows it, who could have read it as far as rule 17 allows, who needs it, whether it's exposed or at risk, and its history | Records handovers and replacements, declines requests, ends someone's access, retires it, stores it in a holder or takes it out |
| A security lead | All of that for every credential, and everyone's account, departures and returns | Lists and edits credentials, names keepers, invites and renames people, gives roles, records departures and returns |

## Other rules
### Names and notes
- A name has up to 80 characters and can't be blank. A purpose or a note has up to 300.
- A credential can't be given another's name, and nor can a person. Case doesn't make a name different, and nor does the kind or number of spaces between its words, or a character that Unicode says to ignore, such as a soft hyphen. Some others that aren't drawn, such as U+FFFC, do.
- A name or a note that looks like a well-known kind of secret, such as a private key, a GitHub token or an AWS key's id, is refused. A token is refused anywhere in the text, unless it directly follows a letter or a digit. An ordinary password can't be recognized, and nor can the secret half of an AWS key.
- If a credential's saved name or purpose would be refused now, a lead has to correct it to save any other edit of its details.

### Requests and handovers
- One person can request one credential at most five times in 24 hours. Requests are listed in the order that they were made.
- A keeper can record a handover that nobody requested, or whose request was withdrawn, since what matters is who was told. A handover gives access, unless it's a late one.
- A keeper can record a late handover to someone who has left, and the credential is then exposed. An ordinary handover to them is refused, so that nobody makes a late one by accident.
- The handover form records nothing while a name is typed in it but not picked, and warns if someone in it has left.
- A replacement, a retirement or a refusal of a request is also refused if it comes from an old screen.
- A keeper can't give up access. A former keeper has access until they give it up.
- If a keeper leaves, their credentials wait for a lead to name a new one, who has to be on the team.

### Lists and times
- A table's search finds a row by any of the words that it shows, such as "Security lead", "to replace" or "(left)".
- A history is shown 100 lines at a time, and so are a person's departures and returns.
- The times shown follow the server's clock, and so do a link's expiry and the limit on requests.

### Mail to keepers
- A keeper is mailed when a credential of theirs is requested, when they take one over, when one passes to another keeper, and when someone leaves knowing one.
- They're mailed when a change makes one at risk, even a return that leaves an exposed one only at risk. A second leaver who could have read it sends no mail. They're also mailed when one that still needs replacing has no more holders to wait for.
- One change sends a keeper one mail at most, which names no credential and no person. None goes to the first keeper of a new credential, to someone who has left or hasn't accepted their invitation, or to whoever made the change.

### Invitations
- A new invitation is refused if its address already has one. "Invite again" replaces that person's link. Whoever chooses it counts as having invited them, and so does everyone who invited them before.
- Someone who has been invited can be given credentials before they first sign in. After that their invitation can't be withdrawn, and nor can it if they have ever left.
- A departure ends the link of everyone whom the leaver invited and who hasn't accepted, whatever the leaver's role is by then. That includes a link whose mail hasn't gone yet, and the leaver's own.
- Those people stay on People, and only "Invite again" sends them a link that works. A return revives none, and "Forgot your password?" sends none.
- A person's page has "People they invited" before and after the departure, unless it's empty. It lists those who haven't left, alphabetically, with address and role. It says who hasn't accepted, and whose link any departure has ended, and asks the lead to check that none is that person's own account.

### Storing
- A credential may have several holders, and a holder may itself be stored. New versions count as stored there until it's taken out.
- Storing is refused if either is retired, even if it's already stored there. Taking out is allowed whether or not they're retired. Repeating either changes nothing.
- A retired holder opens nothing. A retired credential stays stored, and can still be read there.
- A holder's handover form, and its late one, name all that it opens at any depth. That includes a retired credential, but not what's only inside that one.
- The late one also names each credential that was taken directly out of this holder during its current version, hasn't been replaced since, and is no longer opened by it, even a retired one. It says that the handover won't put them at risk, and to ask their keepers to replace them and whatever they hold.

### At risk
- The warning on an at-risk credential tells the keeper and the leads which leavers could have read it. While it's exposed, it names only those who left knowing it. It never names a reader who is on the team, though the history keeps the lines of their departures and returns.
- An exposed or at-risk credential says "Replace Vault first", naming each direct holder that's exposed or at risk now. So the preview of a departure doesn't say it of a holder that's still in use. The replacement form warns of it, but still records the replacement.
- At-risk credentials count in "Keys to change".

### Who could have read version N
- A credential's page has this part just below "Who knows version N", whether or not the readers have left. It's hidden if it's empty, or the credential is retired.
- It has the same order as the list above it, marks leavers in the same way, and has no buttons. One line says that they weren't given it, but could have read it inside another credential.
- Each name has the first moment on record at which that person could have read this version.
- A keeper who isn't a lead sees all that a lead does, if they now keep every credential that has opened this version, at any depth. Taking it out of someone else's holder isn't enough, until it's replaced.
- Otherwise they see only the leavers, and those who could have read it through nothing but holders that they keep. They see no times, since a first moment may have come from the other holder. A line tells them to ask a lead, even if the part is hidden, so that they don't take it for an all-clear.

### Departures and returns
- A lead can't record their own departure or change their own role, so one lead is always left.
- Someone who is brought back exposes nothing, and has their role and the access that they had before.
- The question before a return names that role, and the credentials that would stop being exposed, or says that none would. It also names any that would stop being at risk. While it's open, it follows other people's changes.
- A person's page lists their departures and returns, newest first, with who recorded each and when. A departure that was saved before recorders were shows only its time.
- A departure or a return adds one line to the history of exactly those credentials whose current version that person has received or could have read at that moment, so a retired one gets none. It names the lead, the person and the version, and says "knows" if they received it, or else "could have read".
- Recording the departure of someone who has already left, or bringing back someone who is on the team, adds nothing.

### A checklist
- It has "Could have read" and "Retired on their own word" before and after the departure, unless they're empty. While either has a credential, the page doesn't say "Nothing that they were told is still in use."
- Those that they could have read count in "N of M dealt with", in the question before a departure, and in a leaver's "N to replace", but not in "Credentials known".
- "Retired on their own word" has exactly the credentials that are retired now and whose latest retirement that person recorded, however long ago, and whoever keeps them now. Each shows when it was retired, in the checklist's usual order, and the lead is asked to check that they're really switched off. They aren't counted in "N of M dealt with".
- "Dealt with since they left" shows what last took a credential off their list. A version that was retired before they could have read it was never on the list, so it isn't counted.
- "Copy the list" gives "Could have read" and "Retired on their own word" under their own headings, even if there's nothing else to replace. It says what to replace first.

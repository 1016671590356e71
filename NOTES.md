# Notes

## Rules that must always hold
1. A credential is exposed exactly when someone who has left received its current version, even if they gave up access earlier.
2. Only a credential's keeper can record a handover. A lead who isn't its keeper can't.
3. A handover entered from an old screen is refused if the credential has since been replaced.
4. Nobody can be untold: the record that someone received a version is never changed or removed, and nor is a line of history or a note in one. That person and that credential are never removed either, and nor is anyone who has ever left.
5. Only its keeper can record that a credential was replaced or retired. Versions go up by one and never back.
6. A replacement ends the exposure, since only the keeper knows the new version. It leaves everyone's access as it was.
7. The colleagues who will need the new version are exactly those who have access and haven't left, apart from the keeper, who makes it.
8. Only a lead can list a credential, edit it, name its keeper, invite someone or record a departure.
9. Someone who has left can't see or change anything.
10. The app never asks for a secret, and has nowhere to keep one.
11. A person's checklist has, under "Still to replace", exactly the credentials whose current version they received. Under "Could have read" it has exactly those whose current version they could have read but didn't receive. No credential is in two parts.
12. A keeper's to-do list has exactly those of their credentials that are exposed or at risk, that someone with access hasn't been told, or that have an open request. A leaver's access and requests don't count.
13. Every handover, replacement and change of keeper adds a line to the credential's history, which says who did it and when.
14. A keeper counts as having received every version that's current while they keep it, from the moment that a lead names them.
15. A retired credential has no current version, so it isn't exposed. Putting it back in use brings back the same version, with everyone who knew it.
16. Every departure and return is on record for good, and a new one has the lead who really made it and its time.
17. However long a history grows, a checklist still loads.
18. A person could have read a version exactly if, at some moment, it was the latest and was stored in a holder whose current version they had by then received or could have read. That isn't receiving, and gives no access.
19. Once someone could have read a version, nothing erases that.
20. A credential is at risk exactly when it isn't retired or exposed, and someone who has left could have read its current version, however deep it's stored.
21. Only a credential's keeper records that it's stored in a holder, or taken out, and that adds a line to both histories.
22. No credential is ever stored inside itself, at any depth, even through retired ones.
23. Keeping a credential reveals nothing private about its holders, beyond which to replace first and the names of the leavers who could have read it.
24. A lead sees a person under "Who could have read version N" exactly when that credential is under "Could have read" on the person's checklist.
25. Nobody is under both "Who knows version N" and "Who could have read version N".
26. A link that was waiting when its inviter left never lets anyone in.
27. Ending a link erases nothing about who was told what.
28. Moving the clock never changes who could have read a credential, or who may see that.

### Who may see and do what
| Who | Sees | Does |
|-|-|-|
| A visitor | The sign-in form | Nothing. People join only by invitation |
| An engineer | Each credential's name, purpose, impact, keeper, version, holders and contents, their own access, everyone's name, and who has left | Requests a credential, withdraws the request, gives up access |
| A credential's keeper, who may be an engineer or a lead | For that credential: who knows it, who could have read it as far as rule 23 allows, who needs it, whether it's exposed or at risk, and its history | Records handovers and replacements, declines requests, ends someone's access, retires it, stores it in a holder or takes it out |
| A security lead | All of that for every credential, and everyone's account, departures and returns | Lists and edits credentials, names keepers, invites and renames people, gives roles, records departures and returns |

## Other rules
- No two credentials have the same name, and no two people do, whatever the case of their letters, their spacing or any characters that aren't drawn.
- A keeper can record a handover that nobody requested, or whose request was withdrawn, since what matters is who was told. A handover gives access, unless it's a late one.
- A keeper can record a late handover to someone who has left, and the credential is then exposed. An ordinary handover to them is refused, so that nobody makes a late one by accident.
- The handover form records nothing while a name is typed in it but not picked, and warns if someone in it has left.
- Whatever the clock does, the same changes in the same order give the same people and credentials on every list. The times shown follow the clock, and so do a link's expiry and the limit on requests.
- A table's search finds a row by any of the words that it shows, such as "Security lead", "to replace" or "(left)".
- Requests are listed in the order that they were made.
- A history is shown 100 lines at a time, and so are a person's departures and returns.
- A handover or a replacement can't be undone. A departure takes effect when it's recorded, and can't be dated ahead.
- A replacement, a retirement or a refusal of a request is also refused if it comes from an old screen.
- One person can request one credential at most five times in 24 hours. Nothing else that a keeper or a lead does has a daily limit.
- A keeper can't give up access. A former keeper has access until they give it up.
- If a keeper leaves, their credentials wait for a lead to name a new one, who has to be on the team.
- A lead can make themselves keeper, without a second lead.
- A new invitation is refused if its address already has one. "Invite again" sends that person a new link.
- Someone who has been invited can be given credentials before they first sign in. After that their invitation can't be withdrawn, and a lead records their departure instead. Nor can it be withdrawn if they have ever left.
- A lead can't record their own departure or change their own role, so one lead is always left.
- A name or a note that looks like a well-known kind of secret, such as a private key, a GitHub token or an AWS key's id, is refused. A token is refused anywhere in the text, unless it directly follows a letter or a digit. An ordinary password can't be recognized, and nor can the secret half of an AWS key.
- What's already saved stays, even if it would be refused now. A lead has to take it out of a credential's name or purpose to save any other edit of them, or of its impact.
- A keeper is mailed when a departure exposes one of their credentials, when one is requested, when they take one over, and when one passes to another keeper. The mail names no credential and no person. None goes to the first keeper of a new credential, to someone who has left or hasn't accepted their invitation, or to whoever made the change.
- To an engineer who doesn't keep it, an exposed or at-risk credential shows as "In use".

### Invitations
- Whoever chooses "Invite again" counts as having invited that person, and so does everyone who invited them before.
- A departure ends the link of everyone whom the leaver invited and who hasn't accepted, whatever the leaver's role is by then. That includes a link whose mail hasn't gone yet, and the leaver's own.
- They stay on People, with whatever they've been given. Only "Invite again" sends them a link that works. A return revives none, and "Forgot your password?" sends none.
- A person's page has "People they invited" before and after the departure, unless it's empty. It lists those who haven't left, alphabetically, with address and role. It says who hasn't accepted, and whose link any departure has ended, and asks the lead to check that none is that person's own account.
- That part doesn't change the counts, the all-clear or the copied list.

### Storing
- A credential may have several holders, and a holder may itself be stored. New versions count as stored there until it's taken out.
- Storing is refused if either is retired, even if it's already stored there. Taking out is allowed whether or not they're retired. Repeating either changes nothing.
- A retired holder opens nothing. A retired credential stays stored, and can still be read there.
- A holder's handover form, and its late one, name all that it opens at any depth. That includes a retired credential, but not what's only inside that one.
- The late one also names each credential that was taken directly out of this holder during its current version, hasn't been replaced since, and is no longer opened by it, even a retired one. It says that the handover won't put them at risk, and to ask their keepers to replace them and whatever they hold. No status changes, since the app can't know when the leaver was told.

### At risk
- The warning on an at-risk credential tells the keeper and the leads which leavers could have read it. While it's exposed, it names only those who left knowing it. It never names a reader who is on the team, though the history keeps the lines of their departures and returns.
- An exposed or at-risk credential says "Replace Vault first", naming each direct holder that's exposed or at risk now. So the preview of a departure doesn't say it of a holder that's still in use. The replacement form warns of it, but still records the replacement.
- A keeper is mailed when a change makes a credential of theirs at risk, even a return that leaves an exposed one only at risk. A second leaver who could have read it sends no mail. They're also mailed when one that still needs replacing has no more holders to wait for. One change sends a keeper one mail at most, and the other rules of mail apply.

### Could have read
- A checklist has this part before and after the departure, unless it's empty. "Copy the list" has it under its own heading, and says what to replace first.
- These count in "N of M dealt with", in the question before a departure, and in a leaver's "N to replace", but not in "Credentials known". While there are any, there's no all-clear. At-risk credentials count in "Keys to change".
- "Dealt with since they left" shows what last took a credential off their list. A version that was retired before they could have read it was never on the list, so it isn't counted.

### Who could have read version N
- A credential's page has this part just below "Who knows version N", for the leads and the keeper. It names those who could have read the current version but didn't receive it, at any depth, whether or not they've left. It's hidden if it's empty, or the credential is retired.
- It has the same order as the list above it, marks leavers in the same way, and has no buttons. One line says that they weren't given it, but could have read it inside another credential.
- Each name has the first moment on record at which that person could have read this version. A second way in doesn't change it.
- A keeper who isn't a lead sees all that a lead does, if they now keep every credential that has opened this version, at any depth. Taking it out of someone else's holder isn't enough, until it's replaced.
- Otherwise they see only the leavers, and those who could have read it through nothing but holders that they keep. They see no times, since a first moment may have come from the other holder. A line tells them to ask a lead, even if the part is hidden, so that they don't take it for an all-clear.

### Departures and returns
- One lead can bring back someone who has left. They then expose nothing, and have their role and the access that they had before.
- The question before a return names that role, and the credentials that would stop being exposed, or says that none would. It also names any that would stop being at risk. While it's open, it follows other people's changes.
- A person's page lists their departures and returns, newest first, with who recorded each and when. A departure that was saved before recorders were shows only its time, and stays after a return.
- A departure or a return adds one line to the history of exactly those credentials whose current version that person has received or could have read at that moment, so a retired one gets none. It names the lead, the person and the version, and says "knows" if they received it, or else "could have read".
- Recording the departure of someone who has already left, or bringing back someone who is on the team, adds nothing.

### Retired on their own word
- A checklist has this part before and after the departure, unless it's empty. It has exactly the credentials that are retired now and whose latest retirement that person recorded, however long ago, and whoever keeps them now.
- Each shows when it was retired, in the checklist's usual order, and the lead is asked to check that they're really switched off.
- They aren't counted in "N of M dealt with". While there are any, the page doesn't say "Nothing that they were told is still in use."
- "Copy the list" includes them under their own heading, even if there's nothing to replace.

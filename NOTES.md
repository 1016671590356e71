# Notes

## Open questions
### For the owner to decide before a release
Each of these lets a trusted person do harm, and every proof permits it. The brief doesn't settle them.

- **Should bringing someone back leave a trace?** Today one lead can do it alone. It clears all that person's exposures, however long they were away, gives back their role, and leaves no sign in the app that they ever left. It could instead add a line to each history, or keep the exposures unless the departure was a mistake.
- **Should a keeper's word be enough, just before they leave?** A credential that they retire before their departure is recorded isn't on their checklist at all, though nobody else has said that it's switched off. The checklist could list those for a lead to confirm.
- **Should a lead be able to make themselves keeper?** They can, and can then record handovers, or a replacement that ends an exposure. The history shows it, but the former keeper isn't told. It could need a second lead, or mail the former keeper.
- **Should a note ever be erased?** A password that's typed into a request stays in the history for good, where later keepers and every lead can read it, without counting as knowing it. Today the remedy is to replace the credential. A lead could instead be allowed to blank a note.
- **Should keepers and leads have a limit?** Only requests have one. A keeper's script could record replacements until the server is full. A daily limit would have to allow for replacing everything after a departure.

### Decided for now
The brief leaves these open too.

- **Has a keeper "received" the credential?** We say yes. A keeper counts as knowing every version that's current while they keep it, from the moment that a lead names them. Otherwise a keeper could leave and expose nothing.
- **What if a handover was never recorded, and its recipient has left?** The keeper can still record it, as a late handover, and the credential is then exposed. An ordinary handover to someone who has left is refused, so that nobody makes a late one by accident.
- **What if a credential is switched off instead of replaced?** Its keeper retires it. It then has no current version, so it can't be exposed. Putting it back in use brings back the same version, with everyone who knew it.
- **What if a departure was a mistake, or the person returns?** A lead can bring them back. They then expose nothing, and have the access that they had before.

## Rules that must always hold
1. A credential is exposed exactly when someone who has left received its current version, even if they gave up access earlier.
2. Only a credential's keeper can record a handover. A lead who isn't its keeper can't.
3. A handover entered from an old screen is refused if the credential has since been replaced.
4. Nobody can be untold: the record that someone received a version is never changed or removed, and nor is a line of history. That person and that credential are never removed either, and nor is anyone who has left.
5. Only its keeper can record that a credential was replaced or retired. Versions go up by one and never back.
6. A replacement ends the exposure, since only the keeper knows the new version. It leaves everyone's access as it was.
7. The colleagues who will need the new version are exactly those who have access and haven't left, apart from the keeper, who makes it.
8. Only a lead can list a credential, edit it, name its keeper, invite someone or record a departure.
9. Someone who has left can't see or change anything.
10. The app never asks for a secret, and has nowhere to keep one.
11. A person's checklist has exactly the credentials whose current version they received.
12. A keeper's to-do list has exactly those of their credentials that are exposed, that someone with access hasn't been told, or that have an open request. A leaver's access and requests don't count.
13. Every handover, replacement and change of keeper adds a line to the credential's history, which says who did it and when.

### Who may see and do what
| Who | Sees | Does |
|-|-|-|
| A visitor | The sign-in form | Nothing. People join only by invitation |
| An engineer | Each credential's name, purpose, impact, keeper and version, their own access, everyone's name, and who has left | Requests a credential, withdraws the request, gives up access |
| A credential's keeper, who may be an engineer or a lead | For that credential: who knows it, who needs it, whether it's exposed, and its history | Records handovers and replacements, declines requests, ends someone's access, retires it |
| A security lead | All of that for every credential, and everyone's account | Lists and edits credentials, names keepers, invites and renames people, gives roles, records departures |

## Other rules
- No two credentials have the same name, and no two people do, whatever the case of their letters, their spacing or any characters that aren't drawn.
- A keeper can record a handover that nobody requested, or whose request was withdrawn, since what matters is who was told. A handover gives access, unless it's a late one.
- The handover form records nothing while a name is typed in it but not picked, and warns if someone in it has left.
- A history is shown 100 lines at a time.
- A handover or a replacement can't be undone. A departure takes effect when it's recorded, and can't be dated ahead.
- A replacement, a retirement or a refusal of a request is also refused if it comes from an old screen.
- One person can request one credential at most five times in 24 hours.
- A keeper can't give up access. A former keeper has access until they give it up.
- If a keeper leaves, their credentials wait for a lead to name a new one, who has to be on the team.
- A new invitation is refused if its address already has one. "Invite again" sends that person a new link.
- Someone who has been invited can be given credentials before they first sign in. After that their invitation can't be withdrawn, and a lead records their departure instead.
- A lead can't record their own departure or change their own role, so one lead is always left.
- A name or a note that looks like a well-known kind of secret, such as a private key, a GitHub token or an AWS key's id, is refused. An ordinary password can't be recognized, and nor can the secret half of an AWS key.
- A keeper is mailed when a departure exposes one of their credentials, when one is requested, and when they take one over. The mail names no credential and no person. None goes to the first keeper of a new credential, to a keeper who has left or hasn't accepted their invitation, or to whoever made the change.
- To an engineer who doesn't keep it, an exposed credential shows as "In use".

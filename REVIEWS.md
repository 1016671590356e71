# Reviews

## 2027-01-08, of 4242e59
Three small bugs. None of them makes an exposure, a risk or the list to replace wrong.

### What was tried
- The built server against a new model that was written from NOTES.md, over 396 random histories of 70 steps. It compared statuses, who knows, who will need it, a lead's and a keeper's "Who could have read", and checklists with what's been dealt with. They always agreed.
- A leaver's old session and links, a restart with a departed ADMIN_EMAIL, two leads demoting each other at once, handovers racing replacements until the server was killed, a second server on the same data, and a data file cut short or removed. Nothing that was accepted was lost, and it wouldn't start on damaged data.
- The page, with forms left open during other changes, Back, a slow request, a restart, rights lost while it's open, and a phone.
- Odd names, tokens, ids and page numbers, a clock that's set back, a team of 1,200, and a vault of 3,000 that 200 people know.

### Bugs
**1. Some GitHub tokens and AWS key ids are saved.**
- Input: Ann requests Orders, and her reason is `mine is ghu_` followed by 36 letters and digits. Or a lead lists a credential whose purpose is `backup_AKIAIOSFODNN7EXAMPLE`.
- Right answer: both are refused. NOTES.md says that a name or a note that looks like a GitHub token or an AWS key's id is.
- It did: both were saved. Ann's token is in Orders' history for good, and every engineer can read a purpose. As a purpose, it also took GitHub's `ghr_` tokens, `key-AKIAIOSFODNN7EXAMPLE`, and a whole `ghp_` token straight after `token-`, `GITHUB_TOKEN_` or `-`. It refused that same token alone, or after `token=`.

**2. Setting the clock back by under a minute can give a keeper the wrong "Who could have read".** README.md only warns of a step of over a minute. Both of these were seen in scenes, with `move_clock`, starting from `vault_team`. There Kim keeps Vault and has given it to Dev, and Omar is an engineer who keeps VPN and Orders and has given Orders to Ann.
- Input: Omar stores VPN in Vault. Five seconds later the server stops, the clock goes back 30 seconds, and the server starts. Omar takes VPN out, and opens its page.
  - Right answer: no names, and the line that tells him to ask a lead (rule 23). That's what he gets if the clock is left alone.
  - It did: showed him Dev and Kim, with times, which is who knows Kim's Vault.
- Input, with no restart: Omar stores VPN in both Vault and Orders. Later, just after another change, the clock goes back 30 seconds. Omar gives Orders to Bo, and ten seconds later takes VPN out of Orders.
  - Right answer: VPN's page shows him Ann and Bo, who could have read it through his own holder (NOTES.md). That's what he gets if the clock is left alone.
  - It did: showed Ann alone, even five minutes later. The lead's list had Bo.

**3. Two people can have names that the page draws the same.**
- Input: with Ann on the team, a lead invites "Ann" followed by U+FFFC, which text copied from around a picture can carry.
- Right answer: "Someone already has that name". NOTES.md says that characters that aren't drawn don't make a name different.
- It did: accepted it, as it did "Ann" followed by U+FFF9 or U+2800, and U+202E followed by "nnA". In Chromium, the handover form then offered five people who all read "Ann", and a handover to the wrong one can't be undone. It also accepted "Vault" followed by U+FFFC beside "Vault", and U+3164 alone as a name, which is drawn blank.

### For the owner to decide
These look deliberate, or aren't ruled out, but could hurt someone.
- **A late handover of a vault misses what has been taken out of it.** Orders was in Vault when Dev left. Omar took it out, and then Kim recorded that Dev had left knowing Vault. Orders stayed "In use", and wasn't on Dev's checklist, though he could have read it. README.md gives this limit, but the form doesn't. Of all these, it's the likeliest to leave a key unchanged.
- **A password that's typed in a request stays in the history,** and not even a lead can hide it.
- **A keeper doesn't get the whole list that the ticket asks for** once someone else's holder has opened their credential. That's the open question in NOTES.md. Any keeper can still learn whether a holder has to be replaced, and which leavers could open it, by storing their own credential in it.
- **One lead can demote or shut out every other,** even the first, whom a restart with the same ADMIN_EMAIL doesn't bring back.
- **Two credentials that are kept inside each other can't both be recorded,** so the app won't follow one of the two directions.
- **Two open dialogs go out of date.** The question before Bo's departure still said "0 credentials will have to be replaced" after he had been given a vault with Orders in it. An open handover form didn't gain its warning when the credential became exposed.
- **A lead's to-do page leaves out other keepers' requests and handovers.** It said "Nothing is waiting for you" while Omar had one of each, so a lead won't notice a keeper who is away.
- **Very large teams.** Storing a vault of 3,000 in a holder that 200 people know is refused with "ask for less at once", but storing has no smaller step. If 200 people have each received all of 500 credentials, a leaver's checklist and the to-do page take about 40 seconds to draw in Chromium. With 20 people for each, they take about five.

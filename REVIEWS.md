# Reviews

## 2027-01-08, of 4242e59
Three small bugs. None of them makes an exposure, a risk or the list to replace wrong.

### What was tried
- The built server against a new model that was written from NOTES.md, over 396 random histories of 70 steps. It compared statuses, who knows, who will need it, a lead's and a keeper's "Who could have read", and checklists with what's been dealt with. They always agreed.
- A leaver's old session and links, a restart with a departed ADMIN_EMAIL, two leads demoting each other at once, handovers racing replacements until the server was killed, a second server on the same data, and a data file cut short or removed. Nothing that was accepted was lost, and it wouldn't start on damaged data.
- The page, with forms left open during other changes, Back, a slow request, a restart, rights lost while it's open, and a phone.
- Odd names, tokens, ids and page numbers, a clock that's set back, a team of 1,200, and a vault of 3,000 that 200 people know.

### Bugs
**1. Some GitHub tokens and AWS key ids are saved.**
- Input: Ann requests Orders, and her reason is `mine is ghu_` followed by 36 letters and digits. Or a lead lists a credential whose purpose is `backup_AKIAIOSFODNN7EXAMPLE`.
- Right answer: both are refused. NOTES.md says that a name or a note that looks like a GitHub token or an AWS key's id is.
- It did: both were saved. Ann's token is in Orders' history for good, and every engineer can read a purpose. As a purpose, it also took GitHub's `ghr_` tokens, `key-AKIAIOSFODNN7EXAMPLE`, and a whole `ghp_` token straight after `token-`, `GITHUB_TOKEN_` or `-`. It refused that same token alone, or after `token=`.

**2. Setting the clock back by under a minute can give a keeper the wrong "Who could have read".** README.md only warns of a step of over a minute. Both of these were seen in scenes, with `move_clock`, starting from `vault_team`. There Kim keeps Vault and has given it to Dev, and Omar is an engineer who keeps VPN and Orders and has given Orders to Ann.
- Input: Omar stores VPN in Vault. Five seconds later the server stops, the clock goes back 30 seconds, and the server starts. Omar takes VPN out, and opens its page.
  - Right answer: no names, and the line that tells him to ask a lead (rule 23). That's what he gets if the clock is left alone.
  - It did: showed him Dev and Kim, with times, which is who knows Kim's Vault.
- Input, with no restart: Omar stores VPN in both Vault and Orders. Later, just after another change, the clock goes back 30 seconds. Omar gives Orders to Bo, and ten seconds later takes VPN out of Orders.
  - Right answer: VPN's page shows him Ann and Bo, who could have read it through his own holder (NOTES.md). That's what he gets if the clock is left alone.
  - It did: showed Ann alone, even five minutes later. The lead's list had Bo.

**3. Two people can have names that the page draws the same.**
- Input: with Ann on the team, a lead invites "Ann" followed by U+FFFC, which text copied from around a picture can carry.
- Right answer: "Someone already has that name". NOTES.md says that characters that aren't drawn don't make a name different.
- It did: accepted it, as it did "Ann" followed by U+FFF9 or U+2800, and U+202E followed by "nnA". In Chromium, the handover form then offered five people who all read "Ann", and a handover to the wrong one can't be undone. It also accepted "Vault" followed by U+FFFC beside "Vault", and U+3164 alone as a name, which is drawn blank.

### For the owner to decide
These look deliberate, or aren't ruled out, but could hurt someone.
- **A late handover of a vault misses what has been taken out of it.** Orders was in Vault when Dev left. Omar took it out, and then Kim recorded that Dev had left knowing Vault. Orders stayed "In use", and wasn't on Dev's checklist, though he could have read it. README.md gives this limit, but the form doesn't. Of all these, it's the likeliest to leave a key unchanged.
- **A password that's typed in a request stays in the history,** and not even a lead can hide it.
- **A keeper doesn't get the whole list that the ticket asks for** once someone else's holder has opened their credential. That's the open question in NOTES.md. Any keeper can still learn whether a holder has to be replaced, and which leavers could open it, by storing their own credential in it.
- **One lead can demote or shut out every other,** even the first, whom a restart with the same ADMIN_EMAIL doesn't bring back.
- **Two credentials that are kept inside each other can't both be recorded,** so the app won't follow one of the two directions.
- **Two open dialogs go out of date.** The question before Bo's departure still said "0 credentials will have to be replaced" after he had been given a vault with Orders in it. An open handover form didn't gain its warning when the credential became exposed.
- **A lead's to-do page leaves out other keepers' requests and handovers.** It said "Nothing is waiting for you" while Omar had one of each, so a lead won't notice a keeper who is away.
- **Very large teams.** Storing a vault of 3,000 in a holder that 200 people know is refused with "ask for less at once", but storing has no smaller step. If 200 people have each received all of 500 credentials, a leaver's checklist and the to-do page take about 40 seconds to draw in Chromium. With 20 people for each, they take about five.

## 2027-01-08, second review, of 6045c02
Four more small bugs. None of them makes an exposure, a risk or the list to replace wrong. The code hasn't changed since the review above, so its three bugs still stand.

### What was tried
This looked where the review above didn't. It used the built server, with Chromium and a stand-in mail relay, except where it says a scene.
- Who is mailed, and about what, against a new model that was written from NOTES.md. Over 80 random histories, all 676 mails agreed with it, and so did the to-do lists and what they say to replace first.
- A relay that refuses or defers one keeper's mail, a kill with mail waiting, and a departure while mail isn't set up. No mail was lost but the refused one, and no keeper held up another's.
- Random data from the builds of e0c5acb, e866b69 and d9cff05. Today's build showed the same checklists and recent history. Going back to the first two was then refused, and did no harm.
- Odd email addresses, ADMIN_EMAIL set to an engineer's or an invitee's, and a page on another site that tries to record a departure or to frame the app. In a scene, someone who never accepted their invitation left six weeks later.
- The tables' search, filters and addresses, and "Copy the list". Picking José beside Jose, typing over a pick, double clicks, Cancel during a save, two leads editing at once, a change of user in another tab, and an outage of 100 seconds.
- Years of use: 100 departures from the ticket's team of 200, and holders that were replaced 6,000 times.

Backups weren't tried, since `stet deploy docker` needs tools that this copy of Stet doesn't have.

### Bugs
**1. Searching People for "Security lead" misses the leads.**
- Input: the first lead invites Mal as a security lead, and Mal accepts. On People, the first lead types `Security lead` in Search.
- Right answer: both of them, since both rows show that role. `Engineer` finds every engineer, and the table has no filter by role.
- It did: showed "1–1 of 1", without Mal. It found the first lead only because that's also their name, and found nobody once they were renamed. So a lead who checks who else has that power is told that nobody does. `lead` alone finds both. `to replace` also finds nobody, while a leaver's row says "1 to replace".

**2. "Invite again" says that a link is on its way when the server can't send mail.**
- Input: a lead invites Di, who gets her link. The server is restarted without SMTP. The lead opens Di's page and chooses "Invite again".
- Right answer: "This site can't send email yet.", which is what a new invitation gets, and Di's link goes on working.
- It did: said "A new link is on its way to di@example.com.", and ended the link that she had. The new one only came after a restart with SMTP set.

**3. Setting the clock back can drop a replacement from "Dealt with since they left".** README.md only warns that it can upset who is shown as a reader. This was seen in a scene, starting from `lees_team`, where Kim has given VPN to Dev.
- Input: Lee records Dev's departure, and the clock goes back two minutes. Ten seconds later, Kim replaces VPN.
- Right answer: Dev's checklist has VPN as dealt with (NOTES.md). It does if the clock is left alone, or goes back 30 seconds.
- It did: had VPN neither to replace nor as dealt with, as if Dev had left knowing nothing.

**4. A long link as a purpose makes a credential's page wider than a phone.**
- Input: "What it opens" is `https://portal.azure.com/#@example.com/resource/subscriptions/resourceGroups/production/providers/Microsoft.Sql/servers/orders`, and the window is 390 pixels wide.
- Right answer: it wraps, as a long name or a request's reason does.
- It did: ran off the edge, so that the page was 887 pixels wide and scrolled sideways. The buttons stayed in reach.

### For the owner to decide
These look deliberate, or aren't ruled out, but could hurt someone.
- **A lead who leaves can still get back in, by an invitation that they sent.** Mal invited "Contractor" as a lead, at his own private address. After his departure was recorded, he used that link and signed in as a lead. The account does show on People, but no page says who invited it or gave it that role, and Mal's checklist doesn't mention it. Of all these, it's the one that matters most.
- **Renaming people changes whom the history names, and adds no line.** Mal, a lead, made himself a keeper. He then renamed Ann to "Ann B" and himself to "Ann", and the line read "Ann made Ann its keeper." README.md relies on that line to show what a lead did.
- **A mistyped address can't be put right once its invitee has been given a credential.** The invitation can't be withdrawn, the address can't be changed, and whoever got the mail could accept it and sign in. The only way to shut them out is to record a departure that didn't happen, which exposes that credential.
- **A large vault makes the data grow with every departure, for good.** With 200 people and 520 credentials, each departure and its replacements added about 8 MB, in memory and on disk. After 100, the server used over 900 MB and took about 20 seconds to start, though the lists were as fast as ever. README.md doesn't say how large a server has to be.
- **A keeper's page slows down if nested holders are replaced often.** Orders stayed at version 1, three holders deep, and each holder was replaced daily. For its keeper, an engineer, the server took 0.1 seconds after a year's worth, one second after three years' and 11 after ten. A lead's reply stayed instant.
- **A copied preview doesn't say that it's a preview.** Before Kim left, her list read "Keys to change for Kim", and "Vault, version 1. Keeper: Kim. Then tell Ann and Dev." If she follows that ticket before she goes, she knows the new versions too, and they all have to be replaced again.

// This build, started on the data that an earlier one saved.
import test_tabs { css }
import server/scenarios { anonymous, checkpoint, kill, move_clock, start }
import ./checklists
import ./colleagues
import ./credentials
import ./invitations
import ./keeper
import ./main { play_on }
import ./requests
import ./reset
import ./storage
import ./testing/actors { Actor, invitee, signed_in_by_link }
import ./testing/readouts { ledger_of }
import ./testing/steps { ask, pull_out, put_in, rotate }

// No password matches a hash that was made outside the tests, so this sets a new one.
fn saved_actor(name: Str) -> Actor {
  since = checkpoint()
  anonymous().send(Server.reset.send_link("{name}@example.com"))
  signed_in_by_link(name, since)
}

fn saved_lead() -> Actor { saved_actor("admin") }

// The last build that had no table of absences saved these on January 8, 2027. Kim kept VPN and
// Orders, and gave VPN to Dev. She retired Orders at 11:28, and her departure was at 11:29.
const before_absences = embed "../test/before_absences/"

test "a saved departure has no recorder and outlasts a return, and a saved retirement counts"
    with scenarios, test_tabs {
  play_on(before_absences, () => {
    tab = saved_lead().open_tab("/people")
    tab.click("Kim")
    departure: Text = "Their departure was recorded. Jan 8, 2027, 11:29 AM"
    expect tab.texts(css(".timeline li")) == [departure]
    expect tab.texts(css("#own-word li")) == ["Orders Retired Jan 8, 2027, 11:28 AM"]
    expect tab.texts(css(".key-card h3")) == ["VPN"] and tab.is_visible("0 of 1 dealt with")

    tab.click("Bring back")
    tab.click("Yes, bring them back")
    kill()
    start([])
    tab.reload()
    expect tab.texts(css(".timeline li"))
      == ["Security lead brought them back. Mar 1, 2027, 9:00 AM", departure]
  })
}

// The last build that had no holders saved these. The lead kept Vault, Orders, VPN and Wi-Fi, and
// gave all but VPN to Dev and Ann. Dev left, and then Orders was replaced and Wi-Fi was retired.
const before_storing = embed "../test/before_storing/"

// Everyone's checklist: to replace, could have read, dealt with, and retired on their own word.
fn all_checklists(lead: Actor) -> List<Text> {
  lead.send(Server.colleagues.everyone()).map(person => {
    checklist = lead.send(Server.checklists.for_person(person.id))
    parts = [
      checklist.to_replace.map(it => it.entry),
      checklist.could_have_read.map(it => it.entry),
      checklist.settled.map(it => it.entry),
      checklist.own_retirements.map(it => it.entry),
    ]
    "{person.name}: {parts.map(part => part.map(it => it.details.name).join(",")).join("|")}"
  })
}

test "older data has nothing stored anywhere and the same checklists, and its receipts open holders"
    with scenarios {
  play_on(before_storing, () => {
    lead = saved_lead()
    ids = Map.of(lead.send(Server.credentials.list()), it => (Text(it.details.name), it.id))
    for _, id in ids {
      stored = lead.send(Server.storage.one(id))
      expect stored.holders.is_empty() and stored.contents.is_empty()
    }

    // These are what that build answered.
    expect all_checklists(lead)
      == ["Ann: Vault|||", "Dev: Vault||Orders,Wi-Fi|", "Security lead: Orders,Vault,VPN|||Wi-Fi"]

    put_in(lead, ids["Orders"], ids["Vault"])
    expect all_checklists(lead)[..2] == ["Ann: Vault|Orders||", "Dev: Vault|Orders|Wi-Fi|"]
  })
}

// The last build that saved no serials or inviters saved these. Kim kept Vault and gave it to Dev.
// Omar kept the rest, gave Orders to Ann, stored VPN in both of those, and took it out of Vault. Bo
// left knowing DNS and Wi-Fi, and DNS was replaced. Then Kim requested VPN.
const before_serials = embed "../test/before_serials/"

test "new changes come after those that were saved with only a time, whatever the clock says"
    with scenarios {
  play_on(before_serials, () => {
    move_clock(-24h * 365)
    (lead, omar) = (saved_lead(), saved_actor("omar"))
    ids = Map.of(lead.send(Server.credentials.list()), it => (Text(it.details.name), it.id))
    (vpn, orders) = (ids["VPN"], ids["Orders"])
    expect readers_of(omar, vpn) == (["Ann"], true) and all_checklists(lead)[1] == "Bo: Wi-Fi||DNS|"
    expect lead.send(Server.storage.taken_out(ids["Vault"])).map(it => it.name) == ["VPN"]
    expect lead.send(Server.invitations.made_by(lead.id)).is_empty()

    rotate(omar, ids["Wi-Fi"])
    omar.send(Server.keeper.hand_over(orders, 1, [invitee(lead, "Cy")]))
    pull_out(omar, vpn, orders)
    vault_knowers = ledger_of(lead, ids["Vault"]).knowers.map(it => it.person.id)
    omar.send(Server.keeper.hand_over(orders, 1, vault_knowers))  // It's too late to read VPN.
    expect readers_of(omar, vpn) == (["Ann", "Cy"], true)
    expect all_checklists(lead)[1] == "Bo: ||DNS,Wi-Fi|"

    ask(lead, vpn)
    requests = ledger_of(omar, vpn).requests
    expect requests.map(it => it.person.name) == ["Kim", "Security lead"]
    omar.send(Server.requests.decline(vpn, requests[0], ""))
  })
}

// Their names, and whether the list is partial.
fn readers_of(keeper: Actor, id: Str) -> (List<Text>, Bool) {
  shown = ledger_of(keeper, id).readers else panic("a page's ledger has readers")
  (shown.people.map(it => it.person.name), shown.is_partial)
}

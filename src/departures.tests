import calls { Edit }
import test_tabs { BrowserTab, css }
import server/scenarios { anonymous, kill, start, wait }
import ./account
import ./keeper
import ./main { play }
import ./people
import ./testing/actors { Actor, actor, first_lead, invited, invitee }
import ./testing/readouts { comes_to_show, exposed_to, history_of, ledger_of, statuses }
import ./testing/steps { listed, make_keeper, rotate, see_off, tell, welcome_back }
import ./testing/teams { SmallTeam, VaultTeam, small_team, vault_team }

with scenarios

test "a departure exposes the current version, until it's replaced, and never an older one" {
  play(() => {
    SmallTeam { lead, kim, ann, bo, vpn } = small_team()
    tell(kim, vpn, [ann, bo])
    expect exposed_to(kim, vpn).is_empty()
    see_off(lead, ann)
    expect exposed_to(kim, vpn) == ["Ann"]
    rotate(kim, vpn)
    see_off(lead, bo)
    expect exposed_to(kim, vpn).is_empty()
  })
}

test "a keeper who leaves exposes what they kept, and a new keeper has to replace it" {
  play(() => {
    SmallTeam { lead, kim, ann, vpn, .. } = small_team()
    rotate(kim, vpn)
    see_off(lead, kim)
    make_keeper(lead, vpn, ann)
    expect exposed_to(ann, vpn) == ["Kim"]
    rotate(ann, vpn)
    expect exposed_to(ann, vpn).is_empty()

    refusal = "Kim has left, so choose another keeper."
    expect make_keeper(lead, vpn, kim) fails e and e.message == refusal
    expect listed(lead, "Wi-Fi", kim) fails e and e.message == refusal
  })
}

test "renaming a leaver, inviting them again or restoring a credential hides no exposure" {
  play(() => {
    SmallTeam { lead, kim, ann, vpn, .. } = small_team()
    tell(kim, vpn, [ann])
    see_off(lead, ann)
    _ = lead.send(Server.people.rename(ann.id, Edit.of("Ann", "Ann Lee")))
    expect lead.send(Server.people.invite("Ann", "ann@example.com", :engineer)) fails _
    kim.send(Server.keeper.retire(vpn, 1))
    expect exposed_to(kim, vpn).is_empty()
    kim.send(Server.keeper.restore(vpn))
    expect exposed_to(kim, vpn) == ["Ann Lee"]
  })
}

test "a handover to someone who has left has to be a late one, which exposes the credential" {
  play(() => {
    SmallTeam { lead, kim, ann, bo, vpn } = small_team()
    see_off(lead, ann)
    rotate(kim, vpn)
    expect tell(kim, vpn, [ann]) fails e and e.message.contains("record a late handover")
    expect kim.send(Server.keeper.hand_over_late(vpn, 2, bo.id)) fails e
      and e.message.contains("Bo is on the team")
    expect kim.send(Server.keeper.hand_over_late(vpn, 1, ann.id)) fails e
      and e.message.contains("has since been replaced")
    expect lead.send(Server.keeper.hand_over_late(vpn, 2, ann.id)) fails e and e.kind is :forbidden
    expect exposed_to(kim, vpn).is_empty()
    kim.send(Server.keeper.hand_over_late(vpn, 2, ann.id))
    expect exposed_to(kim, vpn) == ["Ann"]
  })
}

test "a leaver is shut out until they're brought back, and then exposes nothing" {
  play(() => {
    SmallTeam { lead, kim, vpn, .. } = small_team()
    see_off(lead, kim)
    expect kim.send(Server.keeper.record_replacement(vpn, 1)) fails e and e.kind is :signed_out
    expect anonymous().send(Server.account.sign_in("kim@example.com", "a-password")) fails _
    lead.send(Server.departures.bring_back(kim.id))
    expect exposed_to(actor("kim"), vpn).is_empty()
  })
}

test "only a lead records a departure, and not their own" {
  play(() => {
    SmallTeam { lead, kim, ann, .. } = small_team()
    expect see_off(kim, ann) fails e and e.kind is :forbidden
    expect see_off(lead, lead) fails e and e.message == "Another lead has to record your departure."
  })
}

test "withdrawing a leaver's invitation doesn't erase their departure" {
  play(() => {
    SmallTeam { lead, kim, vpn, .. } = small_team()
    cy_id = invitee(lead, "Cy")
    lead.send(Server.departures.record(cy_id))
    expect lead.send(Server.people.withdraw(cy_id)) fails e
      and e.message == "They've left the team, so they stay on the record."
    kim.send(Server.keeper.hand_over_late(vpn, 1, cy_id))
    expect exposed_to(kim, vpn) == ["Cy"]
  })
}

test "someone who has left and come back can't have their invitation withdrawn" {
  play(() => {
    lead = first_lead()
    (bo_id, cy_id) = (invitee(lead, "Bo"), invitee(lead, "Cy"))
    lead.send(Server.departures.record(bo_id))
    for id in [bo_id, cy_id] { lead.send(Server.departures.bring_back(id)) }
    expect lead.send(Server.people.withdraw(bo_id)) fails e
      and e.message == "They've left the team before, so they stay on the record."
    expect lead.send(Server.people.one(bo_id)).presence is :invited

    // Cy never left, so there was no return.
    lead.send(Server.people.withdraw(cy_id))
  })
}

// What a lead sees of their departures and returns, newest first.
fn moves_shown(lead: Actor, person: Actor) -> List<Text> {
  lead.open_tab("/people/{person.id}").texts(css(".timeline p"))
}

test "a departure and a return each add one line, even if they're recorded twice" with test_tabs {
  play(() => {
    SmallTeam { lead, kim, bo, vpn, .. } = small_team()
    orders = listed(lead, "Orders", kim)
    tell(kim, vpn, [bo])
    for _ in 0..2 { see_off(lead, bo) }
    for _ in 0..2 { welcome_back(lead, bo) }
    expect history_of(kim, vpn) == [
      "Kim gave version 1 to Bo.",
      "Security lead recorded the departure of Bo, who knows version 1.",
      "Security lead brought back Bo, who knows version 1.",
    ]
    expect history_of(kim, orders).is_empty()
    expect ledger_of(kim, vpn).entry.status is :in_use
    expect moves_shown(lead, bo)
      == ["Security lead brought them back.", "Security lead recorded their departure."]
    expect not lead.open_tab("/people/{kim.id}").is_visible("Departures and returns")
  })
}

test "a return adds no line to a credential that was replaced in the meantime" with test_tabs {
  play(() => {
    SmallTeam { lead, kim, bo, vpn, .. } = small_team()
    tell(kim, vpn, [bo])
    see_off(lead, bo)
    rotate(kim, vpn)
    welcome_back(lead, bo)
    expect history_of(kim, vpn)[1..] == [
      "Security lead recorded the departure of Bo, who knows version 1.",
      "Kim replaced it with version 2.",
    ]
    expect moves_shown(lead, bo)
      == ["Security lead brought them back.", "Security lead recorded their departure."]
  })
}

test "a retired credential gets no line, and one that was handed over late gets the return" {
  play(() => {
    SmallTeam { lead, kim, bo, vpn, .. } = small_team()
    orders = listed(lead, "Orders", kim)
    tell(kim, vpn, [bo])
    kim.send(Server.keeper.retire(vpn, 1))
    rotate(kim, orders)
    see_off(lead, bo)
    kim.send(Server.keeper.hand_over_late(orders, 2, bo.id))
    welcome_back(lead, bo)
    expect history_of(kim, vpn)[1..] == ["Kim retired it."]
    expect history_of(kim, orders)[1..] == [
      "Kim recorded that Bo left knowing version 2.",
      "Security lead brought back Bo, who knows version 2.",
    ]
  })
}

test "each departure and return keeps its own lead and time, and only leads see them"
    with test_tabs {
  play(() => {
    SmallTeam { lead, kim, bo, vpn, .. } = small_team()
    tell(kim, vpn, [bo])
    max = invited("Max", :lead)
    for (by, is_leaving) in [(lead, true), (max, true), (max, false), (lead, false), (max, true)] {
      wait(1h)
      if is_leaving { see_off(by, bo) } else { welcome_back(by, bo) }
    }

    kill()
    start([])
    expect lead.open_tab("/people/{bo.id}").texts(css(".timeline li")) == [
      "Max recorded their departure. Mar 1, 2027, 2:00 PM",
      "Max brought them back. Mar 1, 2027, 12:00 PM",
      "Security lead recorded their departure. Mar 1, 2027, 10:00 AM",
    ]
    for id in [bo.id, kim.id] {
      expect kim.send(Server.departures.lines(id)) fails e and e.kind is :forbidden
    }
  })
}

test "every departure and return can be reached, a page at a time" with test_tabs {
  set_time_limit(2m)
  play(() => {
    SmallTeam { lead, kim, bo, vpn, .. } = small_team()
    tell(kim, vpn, [bo])
    for _ in 0..51 {
      see_off(lead, bo)
      welcome_back(lead, bo)
    }

    see_off(lead, bo)
    written = List.filled_by(103, i => {
      deed = if i % 2 == 0 { "recorded their departure" } else { "brought them back" }
      Text("Security lead {deed}.")
    })

    tab = lead.open_tab("/people/{bo.id}")
    for (button, from, to) in [
      ("Show more", 0, 100), ("Show older lines", 100, 103), ("Back to the newest", 0, 100),
    ] {
      tab.click(button)
      expect tab.texts(css(".timeline p")) == written[from..to]
    }

    for (before, size) in [(Int.min_value(), 0), (0, 0), (1, 1), (Int.max_value(), 100)] {
      expect lead.send(Server.departures.lines(bo.id, before)).size == size
    }
  })
}

fn question(tab: BrowserTab) -> List<Text> { tab.texts(css("dialog :is(p, li)")) }

test "the question before a return names the role, and what nobody else keeps exposed"
    with test_tabs {
  play(() => {
    SmallTeam { lead, kim, ann, bo, vpn } = small_team()
    orders = listed(lead, "Orders", kim)
    tell(kim, vpn, [ann, bo])
    tell(kim, orders, [bo])
    for leaver in [ann, bo] { see_off(lead, leaver) }
    tab = lead.open_tab("/people/{bo.id}")
    tab.click("Bring back")
    expect question(tab) == [
      "They'll be able to sign in, with the role of engineer and the access that they had before.",
      "1 credential would stop being exposed:",
      "Orders",
    ]

    tab.click("Yes, bring them back")
    expect question(tab).is_empty() and tab.is_visible("Record departure")
    for id in [vpn, orders] {
      expect history_of(kim, id).last() == "Security lead brought back Bo, who knows version 1."
    }

    expect exposed_to(kim, vpn) == ["Ann"] and exposed_to(kim, orders).is_empty()
  })
}

test "the question says if nothing would stop being exposed, and follows changes while it's open"
    with test_tabs {
  play(() => {
    SmallTeam { lead, kim, ann, bo, vpn } = small_team()
    tell(kim, vpn, [ann, bo])
    for leaver in [ann, bo] { see_off(lead, leaver) }
    tab = lead.open_tab("/people/{bo.id}")
    tab.click("Bring back")
    expect question(tab)[1..] == ["No credential would stop being exposed."]

    lead.send(Server.people.set_role(bo.id, :lead))
    welcome_back(lead, ann)
    expect comes_to_show(tab, "1 credential would stop being exposed:")
    expect question(tab)[0].contains("the role of security lead") and question(tab)[2..] == ["VPN"]
    tab.click("Cancel")
    expect question(tab).is_empty() and exposed_to(kim, vpn) == ["Bo"]
  })
}

test "a return names what would stop being at risk, and its lines say who only could have read"
    with test_tabs {
  play(() => {
    VaultTeam { lee, dev, vault, orders, vpn, .. } = vault_team()
    see_off(lee, dev)
    tab = lee.open_tab("/people/{dev.id}")
    tab.click("Bring back")
    expect question(tab)[1..] == [
      "1 credential would stop being exposed:",
      "Vault",
      "1 credential would stop being at risk:",
      "Orders",
    ]

    tab.click("Yes, bring them back")
    expect statuses(lee, [vault, orders]) == [:in_use, :in_use]
    expect history_of(lee, vault)[2..] == [
      "Lee recorded the departure of Dev, who knows version 1.",
      "Lee brought back Dev, who knows version 1.",
    ]
    expect history_of(lee, orders)[2..] == [
      "Lee recorded the departure of Dev, who could have read version 1.",
      "Lee brought back Dev, who could have read version 1.",
    ]
    expect history_of(lee, vpn).is_empty()
  })
}

test "a return doesn't promise what another leaver received or could have read" with test_tabs {
  play(() => {
    VaultTeam { lee, kim, ann, bo, dev, vault, .. } = vault_team()
    tell(kim, vault, [bo])
    for leaver in [dev, each(ann, bo)] { see_off(lee, leaver) }
    tab = lee.open_tab("/people/{dev.id}")
    tab.click("Bring back")
    expect not tab.has_text(css("dialog"), "at risk") and not question(tab).has("Orders")
  })
}

test "someone who received a version and could have read it too gets one line" {
  play(() => {
    VaultTeam { lee, omar, dev, orders, .. } = vault_team()
    tell(omar, orders, [dev])
    see_off(lee, dev)
    expect history_of(lee, orders)[3..]
      == ["Lee recorded the departure of Dev, who knows version 1."]
  })
}

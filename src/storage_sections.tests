import test_tabs { BrowserTab, css }
import server/scenarios
import ./credentials
import ./keeper
import ./main { play }
import ./storage
import ./testing/actors { Actor }
import ./testing/readouts { comes_to_show }
import ./testing/steps { pull_out, put_in, rotate, see_off }
import ./testing/teams { VaultTeam, vault_team }

with scenarios, test_tabs

test "a keeper stores a credential and takes it out, and everyone else only sees where it is" {
  play(() => {
    VaultTeam { lee, omar, bo, vault, vpn, .. } = vault_team()
    (tab, bos) = (omar.open_tab("/credentials/{vpn}"), bo.open_tab("/credentials/{vault}"))
    expect tab.count(css("#holders, #contents")) == 0
    tab.click("More")
    tab.click("Record where it's stored")
    tab.type("Holder", "V")
    expect tab.texts(css("[role=option]")) == ["Vault"]
    tab.click(css("[role=option]"))
    tab.click("Record it")
    expect tab.texts(css("#holders a")) == ["Vault"]
    expect comes_to_show(bos, "Holds 2 credentials")
    expect bos.texts(css("#contents li")) == ["Orders", "VPN"]
    for other in [bo, lee] {
      expect other.open_tab("/credentials/{vpn}").texts(css("#holders li")) == ["Vault"]
    }

    tab.click("Take it out of Vault")
    tab.click("Yes, it's out")
    expect tab.count(css("#holders")) == 0 and comes_to_show(bos, "Holds 1 credential")
  })
}

test "the form says why a loop is refused" {
  play(() => {
    VaultTeam { kim, vault, .. } = vault_team()
    tab = kim.open_tab("/credentials/{vault}")
    tab.click("More")
    tab.click("Record where it's stored")
    tab.type("Holder", "Orders")
    tab.click("Record it")
    expect tab.has_text(css("dialog"), "That would make a loop, since Orders is inside Vault.")
  })
}

test "a holder's handover forms name all that it opens, and follow changes while they're open" {
  is_late = each(false, true)
  play(() => {
    VaultTeam { kim, omar, vault, orders, vpn, .. } = vault_team()
    tab = kim.open_tab("/credentials/{vault}")
    if is_late { tab.click("More") }
    tab.click(if is_late { "Record a late handover" } else { "Record a handover" })
    expect tab.texts(css("#opens :is(p, li)")) == ["It opens 1 other credential:", "Orders"]
    put_in(omar, vpn, orders)
    expect comes_to_show(tab, "It opens 2 other credentials:")
    expect tab.texts(css("#opens li")) == ["Orders", "VPN"]
    omar.send(Server.keeper.retire(orders, 1))
    expect comes_to_show(tab, "It opens 1 other credential:")
    expect tab.texts(css("#opens li")) == ["Orders (retired)"]
  })
}

fn late_handover_form(keeper: Actor, id: Str) -> BrowserTab {
  tab = keeper.open_tab("/credentials/{id}")
  tab.click("More")
  tab.click("Record a late handover")
  tab
}

test "the late handover form names what was taken out, which the handover doesn't put at risk" {
  play(() => {
    VaultTeam { lee, kim, omar, bo, vault, orders, .. } = vault_team()
    see_off(lee, bo)
    pull_out(omar, orders, vault)
    tab = late_handover_form(kim, vault)
    expect tab.texts(css("#taken-out :is(p, li)")) == [
      "1 credential was taken out of this version:",
      "Orders",
      "This handover won't put it at risk. Ask its keeper to replace it, and whatever it holds.",
    ]

    tab.type("Who was told?", "Bo")
    tab.click("Record the handover")
    statuses = [vault, orders].map(id => lee.send(Server.credentials.one(id)).status)
    expect statuses == [:exposed, :in_use]
  })
}

test "the late handover form doesn't name what's replaced, put back or out of an older version" {
  play(() => {
    VaultTeam { lee, kim, omar, bo, vault, orders, .. } = vault_team()
    see_off(lee, bo)
    pull_out(omar, orders, vault)
    match each(0..3) {
      0 => rotate(omar, orders)
      1 => put_in(omar, orders, vault)
      else => rotate(kim, vault)
    }

    tab = late_handover_form(kim, vault)
    expect tab.is_visible("Who was told?") and tab.count(css("#taken-out")) == 0
  })
}

test "the late handover form follows what's taken out, and only overseers are told of that" {
  play(() => {
    VaultTeam { kim, omar, vault, orders, vpn, .. } = vault_team()
    for holder in [vault, orders] { put_in(omar, vpn, holder) }
    pull_out(omar, vpn, vault)
    tab = late_handover_form(kim, vault)
    expect tab.texts(css("#opens li")) == ["Orders", "VPN"] and tab.count(css("#taken-out")) == 0

    omar.send(Server.keeper.retire(orders, 1))
    expect comes_to_show(tab, "1 credential was taken out")
    expect tab.texts(css("#taken-out li")) == ["VPN"]
    pull_out(omar, orders, vault)
    expect comes_to_show(tab, "2 credentials were taken out")
    expect tab.texts(css("#taken-out :is(li, .alert)")) == [
      "Orders (retired)",
      "VPN",
      "This handover won't put them at risk. Ask their keepers to replace them, and whatever they hold.",
    ]
    expect omar.send(Server.storage.taken_out(vault)).is_empty()
  })
}

test "an at-risk credential's page says why and what comes first, and its forms warn" {
  play(() => {
    VaultTeam { lee, kim, omar, ann, dev, orders, .. } = vault_team()
    see_off(lee, dev)
    for other in [ann, kim] {
      theirs = other.open_tab("/credentials/{orders}")
      expect theirs.is_visible("In use") and theirs.texts(css("#holders li")) == ["Vault"]
      expect theirs.count(css(".at-risk, .replace-first")) == 0
    }

    catalog = lee.open_tab("/credentials")
    expect catalog.texts(css("td:nth-child(2)")) == ["Exposed", "At risk", "In use"]

    tab = omar.open_tab("/credentials/{orders}")
    expect tab.texts(css(".at-risk :is(p, .name)")) == [
      "This has to be replaced. Dev left the team, and could have read version 1 where it was stored.",
      "Replace Vault first",
      "Ann",
    ]
    tab.click("Record a handover")
    expect tab.has_text(css("dialog"), "This version is at risk")
    tab.click("Cancel")
    tab.click("Record a replacement of Orders")
    expect tab.has_text(css("dialog .alert"), "Replace Vault first.")
    tab.click("I've replaced it")
    expect tab.has_text(css(".at-risk"), "could have read version 2")
  })
}

import test_tabs { BrowserTab, css }
import server/scenarios { becomes_true, wait }
import ./credential_screen { comes_to_show }
import ./credentials { listed }
import ./departures { see_off }
import ./keeper { rotate, tell }
import ./main { play }
import ./people { Actor, first_lead, invited }
import ./sample_team { VaultTeam }
import ./storage { pull_out, put_in }

with scenarios, test_tabs

// Lee is the lead. Kim keeps Vault, Orders and VPN. She has given Vault to Bo and Dev, and Orders
// to Ann and Bo, and after the delay has stored Orders in Vault.
fn kims_team(delay: Duration = 0s) -> VaultTeam {
  (lee, kim, omar) = (first_lead(), invited("Kim"), invited("Omar"))
  (dev, bo, ann) = (invited("Dev"), invited("Bo"), invited("Ann"))
  (vault, orders) = (listed(lee, "Vault", kim), listed(lee, "Orders", kim))
  vpn = listed(lee, "VPN", kim)
  tell(kim, vault, [bo, dev])
  tell(kim, orders, [ann, bo])
  wait(delay)
  put_in(kim, orders, vault)
  VaultTeam { lee, kim, omar, ann, bo, dev, vault, orders, vpn }
}

fn page(viewer: Actor, id: Str) -> BrowserTab { viewer.open_tab("/credentials/{id}") }

fn names(tab: BrowserTab) -> List<Text> { tab.texts(css("#readers strong")) }

fn times(tab: BrowserTab) -> List<Text> { tab.texts(css("#readers small")) }

fn has_no_part(tab: BrowserTab) -> Bool {
  tab.is_visible("Status") and not tab.has_text(css("body"), "Who could have read")
}

test "a credential's page names those who could have read it, below those who know it" {
  play(() => {
    VaultTeam { lee, ann, dev, vault, orders, vpn, .. } = kims_team()
    tab = page(lee, orders)
    expect tab.texts(css("#knowers strong")) == ["Ann", "Bo", "Kim"] and names(tab) == ["Dev"]
    expect tab.texts(css("#knowers + #readers > :is(h2, p)")) == [
      "Who could have read version 1",
      "They weren't given it, but could have read it inside another credential.",
    ]
    expect tab.count(css("#readers :is(button, .badge)")) == 0
    for id in [vault, vpn] { expect has_no_part(page(lee, id)) }
    for engineer in [ann, dev] { expect has_no_part(page(engineer, orders)) }
  })
}

test "readers at any depth are in the order of their names, whatever the case" {
  play(() => {
    VaultTeam { lee, kim, vault, orders, vpn, .. } = kims_team()
    put_in(kim, vpn, orders)
    expect names(page(lee, vpn)) == ["Ann", "Bo", "Dev"]
    tell(kim, vault, [invited("cy")])
    expect names(page(lee, vpn)) == ["Ann", "Bo", "cy", "Dev"]
  })
}

test "taking a credential out keeps its readers and adds none, and replacing it ends the part" {
  play(() => {
    VaultTeam { lee, kim, omar, vault, orders, .. } = kims_team()
    pull_out(kim, orders, vault)
    tell(kim, vault, [omar])
    expect names(page(lee, orders)) == ["Dev"]
    rotate(kim, orders)
    expect has_no_part(page(lee, orders))
  })
}

test "a reader who is given the version moves to the other list, while the page is open" {
  play(() => {
    VaultTeam { lee, kim, bo, orders, .. } = kims_team()
    tab = page(lee, orders)
    rotate(kim, orders)
    expect comes_to_show(tab, "Who could have read version 2")
    expect tab.texts(css("#knowers strong")) == ["Kim"] and names(tab) == ["Bo", "Dev"]
    tell(kim, orders, [bo])
    expect becomes_true(15s, () => tab.texts(css("#knowers strong")) == ["Bo", "Kim"])
    expect names(tab) == ["Dev"]
  })
}

test "a reader who leaves is marked, and stays until the credential itself is replaced" {
  play(() => {
    VaultTeam { lee, kim, dev, vault, orders, .. } = kims_team()
    see_off(lee, dev)
    expect page(lee, orders).texts(css("#readers .has-left :is(strong, .badge)"))
      == ["Dev", "Has left"]
    rotate(kim, vault)
    expect names(page(lee, orders)) == ["Dev"]
    rotate(kim, orders)
    expect has_no_part(page(lee, orders))
  })
}

test "each reader has the first moment at which they could have read it" {
  play(() => {
    VaultTeam { lee, kim, omar, vault, orders, .. } = kims_team(delay: 24h)
    wait(24h)
    tell(kim, vault, [omar])
    wait(24h)
    pull_out(kim, orders, vault)
    put_in(kim, orders, vault)
    tab = page(lee, orders)
    expect names(tab) == ["Dev", "Omar"]
    expect times(tab) == ["Since Mar 2, 2027, 9:00 AM", "Since Mar 3, 2027, 9:00 AM"]
  })
}

test "a retired credential has no such part, and gets the same one back" {
  play(() => {
    VaultTeam { lee, kim, orders, .. } = kims_team()
    wait(24h)
    kim.send(Server.keeper.retire(orders, 1))
    expect has_no_part(page(lee, orders))
    wait(24h)
    kim.send(Server.keeper.restore(orders))
    tab = page(lee, orders)
    expect names(tab) == ["Dev"] and times(tab) == ["Since Mar 1, 2027, 9:00 AM"]
  })
}

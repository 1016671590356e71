import test_tabs { BrowserTab, css }
import server/scenarios { becomes_true, wait }
import ./keeper
import ./main { play }
import ./testing/actors { Actor, invited }
import ./testing/readouts { comes_to_show, is_partial, page, reader_names, reader_times }
import ./testing/steps { listed, make_keeper, pull_out, put_in, rotate, see_off, tell }
import ./testing/teams { VaultTeam, vault_team }

with scenarios, test_tabs

// Kim keeps every holder, so she should see just what Lee does.
fn either(lead: Actor, keeper: Actor) -> Actor {
  if each(false, true) { keeper } else { lead }
}

fn has_no_part(tab: BrowserTab) -> Bool {
  tab.is_visible("Status") and not tab.has_text(css("body"), "Who could have read")
}

test "a credential's page names those who could have read it, below those who know it" {
  play(() => {
    VaultTeam { lee, kim, ann, dev, vault, orders, vpn, .. } = vault_team(kim_keeps_all: true)
    viewer = either(lee, kim)
    tab = page(viewer, orders)
    expect tab.texts(css("#knowers strong")) == ["Ann", "Bo", "Kim"]
      and reader_names(tab) == ["Dev"]
    expect tab.texts(css("#knowers + #readers > :is(h2, p)")) == [
      "Who could have read version 1",
      "They weren't given it, but could have read it inside another credential.",
    ]
    expect tab.count(css("#readers :is(button, .badge), #ask-a-lead")) == 0
    for id in [vault, vpn] { expect has_no_part(page(viewer, id)) }
    for engineer in [ann, dev] { expect has_no_part(page(engineer, orders)) }
  })
}

test "readers at any depth are in the order of their names, whatever the case" {
  play(() => {
    VaultTeam { lee, kim, vault, orders, vpn, .. } = vault_team(kim_keeps_all: true)
    viewer = either(lee, kim)
    put_in(kim, vpn, orders)
    expect reader_names(page(viewer, vpn)) == ["Ann", "Bo", "Dev"]
    tell(kim, vault, [invited("cy")])
    expect reader_names(page(viewer, vpn)) == ["Ann", "Bo", "cy", "Dev"]
  })
}

test "taking a credential out keeps its readers and adds none, and replacing it ends the part" {
  play(() => {
    VaultTeam { lee, kim, omar, vault, orders, .. } = vault_team(kim_keeps_all: true)
    viewer = either(lee, kim)
    pull_out(kim, orders, vault)
    tell(kim, vault, [omar])
    expect reader_names(page(viewer, orders)) == ["Dev"]
    rotate(kim, orders)
    expect has_no_part(page(viewer, orders))
  })
}

test "a reader who is given the version moves to the other list, while the page is open" {
  play(() => {
    VaultTeam { lee, kim, bo, orders, .. } = vault_team(kim_keeps_all: true)
    viewer = either(lee, kim)
    tab = page(viewer, orders)
    rotate(kim, orders)
    expect comes_to_show(tab, "Who could have read version 2")
    expect tab.texts(css("#knowers strong")) == ["Kim"] and reader_names(tab) == ["Bo", "Dev"]
    tell(kim, orders, [bo])
    expect becomes_true(15s, () => tab.texts(css("#knowers strong")) == ["Bo", "Kim"])
    expect reader_names(tab) == ["Dev"]
  })
}

test "a reader who leaves is marked, and stays until the credential itself is replaced" {
  play(() => {
    VaultTeam { lee, kim, dev, vault, orders, .. } = vault_team(kim_keeps_all: true)
    viewer = either(lee, kim)
    see_off(lee, dev)
    expect page(viewer, orders).texts(css("#readers .has-left :is(strong, .badge)"))
      == ["Dev", "Has left"]
    rotate(kim, vault)
    expect reader_names(page(viewer, orders)) == ["Dev"]
    rotate(kim, orders)
    expect has_no_part(page(viewer, orders))
  })
}

test "each reader has the first moment at which they could have read it" {
  play(() => {
    VaultTeam { lee, kim, omar, vault, vpn, .. } = vault_team(kim_keeps_all: true)
    viewer = either(lee, kim)
    wait(24h)
    put_in(kim, vpn, vault)
    wait(24h)
    tell(kim, vault, [omar])
    wait(24h)
    pull_out(kim, vpn, vault)
    put_in(kim, vpn, vault)
    tab = page(viewer, vpn)
    expect reader_names(tab) == ["Bo", "Dev", "Omar"]
    expect reader_times(tab)
      == ["Since Mar 2, 2027, 9:00 AM", "Since Mar 2, 2027, 9:00 AM", "Since Mar 3, 2027, 9:00 AM"]
  })
}

test "a retired credential has no such part, and gets the same one back" {
  play(() => {
    VaultTeam { lee, kim, orders, .. } = vault_team(kim_keeps_all: true)
    viewer = either(lee, kim)
    wait(24h)
    kim.send(Server.keeper.retire(orders, 1))
    expect has_no_part(page(viewer, orders))
    wait(24h)
    kim.send(Server.keeper.restore(orders))
    tab = page(viewer, orders)
    expect reader_names(tab) == ["Dev"] and reader_times(tab) == ["Since Mar 1, 2027, 9:00 AM"]
  })
}

// ## Holders that someone else keeps

test "of those who know someone else's holder, a keeper is only shown the leavers' names" {
  play(() => {
    VaultTeam { lee, kim, omar, dev, orders, .. } = vault_team()
    tab = page(omar, orders)
    expect has_no_part(tab) and is_partial(tab)
    see_off(lee, dev)
    expect comes_to_show(tab, "Who could have read version 1")
    expect reader_names(tab) == ["Dev"] and is_partial(tab)
    expect reader_names(page(lee, orders)) == ["Dev", "Kim"] and has_no_part(page(kim, orders))
    omar.send(Server.keeper.retire(orders, 1))
    expect not is_partial(page(omar, orders))
  })
}

test "a keeper still sees who could have read it through their own holder, but no times" {
  play(() => {
    VaultTeam { lee, kim, omar, ann, bo, dev, vault, orders, .. } = vault_team(kim_keeps_all: true)
    safe = listed(lee, "Safe", omar)
    tell(omar, safe, [dev, invited("Cy")])
    put_in(kim, orders, safe)
    pull_out(kim, orders, vault)

    // Omar gets Vault too late to read it there, so he could only have read it in Safe.
    tell(kim, vault, [omar])
    rotate(kim, vault)
    tab = page(kim, orders)
    expect reader_names(tab) == ["Dev"] and is_partial(tab)
    expect reader_names(page(lee, orders)) == ["Cy", "Dev", "Omar"]
  })
}

test "someone else's holder hides its people at any depth, until all that it opened is replaced" {
  play(() => {
    VaultTeam { lee, kim, omar, vault, orders, .. } = vault_team(kim_keeps_all: true)
    safe = listed(lee, "Safe", omar)
    put_in(kim, vault, safe)
    pull_out(kim, vault, safe)
    for id in [orders, vault] {
      rotate(kim, id)
      tab = page(kim, orders)
      expect reader_names(tab) == ["Bo", "Dev"] and is_partial(tab)
      expect reader_names(page(lee, orders)) == ["Bo", "Dev", "Omar"]
    }

    tell(kim, vault, [omar])
    rotate(kim, orders)
    expect reader_names(page(kim, orders)) == ["Omar"] and reader_times(page(kim, orders)).size == 1
  })
}

test "someone else's holder hides nothing if it never opened this version" {
  play(() => {
    VaultTeam { lee, kim, omar, vault, orders, .. } = vault_team(kim_keeps_all: true)
    safe = listed(lee, "Safe", omar)
    if each(false, true) {
      pull_out(kim, orders, vault)
      put_in(kim, vault, safe)
    } else {
      put_in(kim, orders, safe)
      omar.send(Server.keeper.retire(safe, 1))
      rotate(kim, orders)
    }

    expect page(kim, orders).texts(css("#readers li"))
      == page(lee, orders).texts(css("#readers li"))
    expect reader_names(page(kim, orders)).has("Dev") and not is_partial(page(kim, orders))
  })
}

test "what a keeper sees follows who keeps the holder now" {
  play(() => {
    VaultTeam { lee, kim, omar, vault, orders, .. } = vault_team(kim_keeps_all: true)
    make_keeper(lee, vault, omar)
    expect has_no_part(page(kim, orders)) and is_partial(page(kim, orders))
    make_keeper(lee, orders, omar)
    expect reader_names(page(omar, orders)) == ["Dev"]
      and reader_times(page(omar, orders)).size == 1
  })
}

test "a keeper's own holder vouches for nobody who only got into it while it was retired" {
  play(() => {
    VaultTeam { lee, kim, omar, vault, orders, .. } = vault_team(kim_keeps_all: true)
    (safe, drawer) = (listed(lee, "Safe", omar), listed(lee, "Drawer", kim))
    put_in(kim, orders, safe)
    put_in(kim, vault, drawer)
    kim.send(Server.keeper.retire(vault, 1))
    tell(kim, drawer, [omar])
    expect reader_names(page(kim, orders)) == ["Dev"]
    kim.send(Server.keeper.restore(vault))
    expect reader_names(page(kim, orders)) == ["Dev", "Omar"]
  })
}

import tasks
import test_tabs { BrowserTab, css }
import server/scenarios { wait }
import ./credentials
import ./keeper
import ./main { play }
import ./state { with_long_history, with_old_retirement }
import ./testing/readouts { comes_to_show, key_cards }
import ./testing/steps { listed, make_keeper, pull_out, put_in, rotate, see_off, tell }
import ./testing/teams { SampleTeam, SmallTeam, VaultTeam, sample_team, small_team, vault_team }

test "a lead previews a departure, records it, and watches the keepers finish the list"
    with scenarios, test_tabs {
  play(() => {
    SampleTeam { lena, kim, omar, aws, orders, registrar, vpn, wifi, .. } = sample_team()
    devs_list: List<Text> = [
      "AWS root account, Version 1: Kim Park tells Ann Okafor",
      "Orders database, Version 2: Omar Haddad tells Ann Okafor, Bo Lindqvist",
      "Office Wi-Fi, Version 1: Kim Park tells Nobody else",
    ]

    tab = lena.open_tab("/people")
    tab.click("Dev Patel")
    expect key_cards(tab) == devs_list and tab.count(css(".exposed")) == 0
    tab.click("Record departure")
    expect tab.has_text(css("dialog"), "3 credentials will have to be replaced")
    tab.click("Yes, they've left")
    expect key_cards(tab) == devs_list and tab.is_visible("0 of 3 dealt with")

    // Only the first of these is one that Dev left knowing.
    for (keeper, id) in [(kim, aws), (kim, vpn), (lena, registrar)] { rotate(keeper, id) }
    expect comes_to_show(tab, "1 of 3 dealt with") and key_cards(tab) == devs_list[1..]
    tab.click("Copy the list")
    expect tab.copied() == """
      Keys to change for Dev Patel

      - [ ] Orders database, version 2. Keeper: Omar Haddad. Then tell Ann Okafor and Bo Lindqvist.
      - [ ] Office Wi-Fi, version 1. Keeper: Kim Park. Then tell nobody.

      """

    rotate(omar, orders)
    kim.send(Server.keeper.retire(wifi, 1))
    expect comes_to_show(tab, "Nothing that they were told is still in use.")
    expect tab.texts(css("#settled li")).map(text => Text(text.cut_text(" · ").0)) == [
      "AWS root account Replaced by Kim Park",
      "Orders database Replaced by Omar Haddad",
      "Office Wi-Fi Retired by Kim Park",
    ]

    tab.click("Bring back")
    tab.click("Yes, bring them back")
    expect tab.is_visible("They don't know the current version of any credential.")
  })
}

test "the list of people counts the current versions that each knows, and is only for leads"
    with scenarios, test_tabs {
  play(() => {
    SampleTeam { lena, kim, dev, .. } = sample_team()
    see_off(lena, dev)
    tab = lena.open_tab("/people")
    expect tab.texts(css("tbody a")).map(name => Text(name.cut(' ').0))
      == ["Ann", "Bo", "Dev", "Kim", "Lena", "Omar"]
    expect tab.texts(css("td:nth-child(4)")) == ["2", "1", "3 to replace", "3", "1", "2"]
    expect kim.send(Server.checklists.for_person(dev.id)) fails e and e.kind is :forbidden
  })
}

// The names in each part of a checklist.
data Parts { to_replace: Text = "", could_read: Text = "", own_word: Text = "", settled: Text = "" }

fn parts(tab: BrowserTab) -> Parts {
  Parts {
    to_replace: tab.texts(css("section:not(#could-have-read) > .key-card h3")).join(", "),
    could_read: tab.texts(css("#could-have-read h3")).join(", "),
    own_word: tab.texts(css("#own-word a")).join(", "),
    settled: tab.texts(css("#settled a")).join(", "),
  }
}

const all_clear = "Nothing that they were told is still in use."

test "what a leaver retired is listed apart and can be copied, and isn't counted or called clear"
    with scenarios, test_tabs {
  play(() => {
    SmallTeam { lead, kim, bo, vpn, .. } = small_team()
    orders = listed(lead, "Orders", kim)
    tell(kim, vpn, [bo])
    wait(1h)
    kim.send(Server.keeper.retire(orders, 1))
    wait(1h)
    see_off(lead, kim)
    tab = lead.open_tab("/people/{kim.id}")
    expect parts(tab) == Parts { to_replace: "VPN", own_word: "Orders" }
      and tab.is_visible("0 of 1 dealt with")
    expect tab.texts(css("#own-word :is(h2, p, li)")) == [
      "Retired on their own word",
      "Nobody else has said so. Check that these are really switched off.",
      "Orders Retired Mar 1, 2027, 10:00 AM",
    ]

    tab.click("Copy the list")
    expect tab.copied() == """
      Keys to change for Kim

      - [ ] VPN, version 1. Keeper: to be named. Then tell Bo.

      Retired on their own word

      - [ ] Orders, retired Mar 1, 2027, 10:00 AM. Check that it's really switched off.

      """

    make_keeper(lead, vpn, lead)
    rotate(lead, vpn)
    expect comes_to_show(tab, "1 of 1 dealt with")
    expect parts(tab) == Parts { own_word: "Orders", settled: "VPN" }
      and not tab.is_visible(all_clear)
    tab.click("Copy the list")
    expect tab.copied() == """
      Keys to change for Kim

      Retired on their own word

      - [ ] Orders, retired Mar 1, 2027, 10:00 AM. Check that it's really switched off.

      """
  })
}

test "only the latest retirement counts, and only while the credential is retired"
    with scenarios, test_tabs {
  play(() => {
    SmallTeam { lead, kim, bo, vpn, .. } = small_team()
    orders = listed(lead, "Orders", kim)
    tell(kim, vpn, [bo])
    kim.send(Server.keeper.retire(orders, 1))
    see_off(lead, kim)
    make_keeper(lead, orders, lead)
    expect parts(lead.open_tab("/people/{kim.id}"))
      == Parts { to_replace: "VPN", own_word: "Orders" }

    lead.send(Server.keeper.restore(orders))
    expect lead.send(Server.credentials.one(orders)).status is :exposed
    tab = lead.open_tab("/people/{kim.id}")
    expect parts(tab) == Parts { to_replace: "Orders, VPN" }
      and not tab.is_visible("Retired on their own word")

    lead.send(Server.keeper.retire(orders, 1))
    expect parts(lead.open_tab("/people/{kim.id}"))
      == Parts { to_replace: "VPN", settled: "Orders" }
    expect parts(lead.open_tab("/people/{lead.id}")) == Parts { own_word: "Orders" }
  })
}

test "someone who retired everything has the worst first, with no tally and no all-clear"
    with scenarios, test_tabs {
  play(() => {
    SmallTeam { lead, kim, bo, vpn, .. } = small_team()
    orders = listed(lead, "Orders", kim)
    tell(kim, vpn, [bo])
    root = listed(lead, "Root", kim, :critical)
    for id in [vpn, root, orders] { kim.send(Server.keeper.retire(id, 1)) }
    tab = lead.open_tab("/people/{kim.id}")
    expect parts(tab) == Parts { own_word: "Root, Orders, VPN" }
    tab.click("Record departure")
    tab.click("Yes, they've left")
    expect tab.is_visible("Bring back") and parts(tab) == Parts { own_word: "Root, Orders, VPN" }
    expect tab.count(css(".tally")) == 0 and not tab.is_visible(all_clear)
  })
}

test "a credential is dealt with by what last ended the last version that they were given"
    with scenarios {
  play(() => {
    SmallTeam { lead, kim, ann, bo, vpn } = small_team()
    tell(kim, vpn, [bo])
    rotate(kim, vpn)
    tell(kim, vpn, [bo])
    wait(1h)
    see_off(lead, bo)
    kim.send(Server.keeper.retire(vpn, 2))
    kim.send(Server.keeper.restore(vpn))
    make_keeper(lead, vpn, ann)
    rotate(ann, vpn)
    make_keeper(lead, vpn, kim)
    kim.send(Server.keeper.retire(vpn, 3))
    settled = lead.send(Server.checklists.for_person(bo.id)).settled
    expect settled.map(it => (it.entry.id, it.by, it.was_retired)) == [(vpn, "Ann", false)]
  })
}

test "what a leaver could have read is listed, counted and copied, until it's replaced"
    with scenarios, test_tabs {
  play(() => {
    VaultTeam { lee, kim, omar, dev, vault, orders, .. } = vault_team()
    counts = css("td:nth-child(4)")
    expect lee.open_tab("/people").texts(counts) == ["1", "0", "1", "1", "0", "2"]
    tab = lee.open_tab("/people/{dev.id}")
    expect parts(tab) == Parts { to_replace: "Vault", could_read: "Orders" }
      and tab.count(css(".replace-first")) == 0
    tab.click("Record departure")
    expect tab.has_text(css("dialog"), "2 credentials will have to be replaced")
    tab.click("Yes, they've left")
    expect parts(tab) == Parts { to_replace: "Vault", could_read: "Orders" }
      and tab.is_visible("0 of 2 dealt with")
    expect tab.texts(css("#could-have-read :is(h2, .version, .name, .replace-first)"))
      == ["Could have read", "Version 1", "Dev (left)", "Omar", "Ann", "Replace Vault first"]
    expect lee.open_tab("/people").texts(counts)[2] == "2 to replace"
    tab.click("Copy the list")
    expect tab.copied() == """
      Keys to change for Dev

      - [ ] Vault, version 1. Keeper: Kim. Then tell nobody.

      Could have read

      - [ ] Orders, version 1. Replace Vault first. Keeper: Omar. Then tell Ann.

      """

    rotate(kim, vault)
    expect comes_to_show(tab, "1 of 2 dealt with")
      and parts(tab) == Parts { could_read: "Orders", settled: "Vault" }
    expect not tab.is_visible(all_clear) and tab.count(css(".replace-first")) == 0
    expect lee.open_tab("/people").texts(counts)[2] == "1 to replace"
    tab.click("Copy the list")
    expect tab.copied() is some(text)
      and text.ends_with("read\n\n- [ ] Orders, version 1. Keeper: Omar. Then tell Ann.\n")

    rotate(omar, orders)
    expect comes_to_show(tab, all_clear) and parts(tab) == Parts { settled: "Orders, Vault" }
    expect not tab.is_visible("Could have read")
  })
}

test "a replacement that the leaver could have read deals with nothing" with scenarios, test_tabs {
  play(() => {
    VaultTeam { lee, omar, dev, vault, orders, .. } = vault_team()
    see_off(lee, dev)
    rotate(omar, orders)
    tab = lee.open_tab("/people/{dev.id}")
    expect parts(tab) == Parts { to_replace: "Vault", could_read: "Orders" }
      and tab.is_visible("0 of 2 dealt with")

    wait(1h)
    if each(false, true) {
      omar.send(Server.keeper.retire(orders, 2))
    } else {
      pull_out(omar, orders, vault)
      rotate(omar, orders)
    }

    expect comes_to_show(tab, "1 of 2 dealt with")
      and parts(tab) == Parts { to_replace: "Vault", settled: "Orders" }
    expect tab.has_text(css("#settled small"), "by Omar · Mar 1, 2027, 10:00 AM")
  })
}

test "a credential that they received and could have read is in one part"
    with scenarios, test_tabs {
  play(() => {
    VaultTeam { lee, omar, dev, orders, .. } = vault_team()
    tell(omar, orders, [dev])
    see_off(lee, dev)
    tab = lee.open_tab("/people/{dev.id}")
    expect parts(tab) == Parts { to_replace: "Orders, Vault" }
      and tab.is_visible("0 of 2 dealt with")
    expect tab.texts(css(".exposed .replace-first")) == ["Replace Vault first"]
    expect tab.count(css(".at-risk")) == 0
    tab.click("Copy the list")
    expect tab.copied() is some(text)
      and text.contains("- [ ] Orders, version 1. Replace Vault first. Keeper: Omar.")

    rotate(omar, orders)
    expect comes_to_show(tab, "Could have read")
      and parts(tab) == Parts { to_replace: "Vault", could_read: "Orders" }
    expect tab.texts(css(".at-risk h3")) == ["Orders"] and tab.is_visible("0 of 2 dealt with")
  })
}

test "what they could have read has the worst first, and asks for a keeper if it has none"
    with scenarios, test_tabs {
  play(() => {
    VaultTeam { lee, omar, dev, vault, .. } = vault_team()
    put_in(omar, listed(lee, "Root", omar, :critical), vault)
    see_off(lee, omar)
    tab = lee.open_tab("/people/{dev.id}")
    expect parts(tab) == Parts { to_replace: "Vault", could_read: "Root, Orders" }
    expect tab.texts(css("#unkept a")) == ["Root", "Orders"]
  })
}

test "a version that was retired before they could read it was never on the list to deal with"
    with scenarios {
  was_told = each(false, true)
  play(() => {
    VaultTeam { lee, kim, omar, bo, vault, orders, .. } = vault_team()
    if was_told { tell(omar, orders, [bo]) }
    see_off(lee, bo)
    rotate(omar, orders)
    omar.send(Server.keeper.retire(orders, 2))
    wait(1h)
    kim.send(Server.keeper.hand_over_late(vault, 1, bo.id))
    settled = lee.send(Server.checklists.for_person(bo.id)).settled
    expect settled.map(it => it.was_retired) == if was_told { [false] } else { [] }

    omar.send(Server.keeper.restore(orders))
    omar.send(Server.keeper.retire(orders, 2))
    expect lee.send(Server.checklists.for_person(bo.id)).settled.map(it => it.was_retired) == [true]
  })
}

test "the reply keeps the names that a page which is already open reads" with scenarios {
  play(() => {
    VaultTeam { lee, dev, vault, orders, .. } = vault_team()
    see_off(lee, dev)
    reply = lee.client.post("/_calls/checklists/for_person", `{"id":"` + dev.id + `"}`)
    expect reply.text_at("cleared_by_return.0.id") == vault
    expect reply.text_at("made_safe_by_return.0.id") == orders
  })
}

// A request may use 256 MiB. A smaller limit shows the same with a shorter history.
test "a checklist's memory doesn't grow with a credential's history" {
  db = with_long_history(each(:requested("x".repeat(300)), :replaced, :saw_off("kim")))
  viewer = db.viewer(backend.fake_user("kim"))
  overseen = db.oversight(viewer, "vpn") else panic("Kim keeps it")
  limits = tasks.Limits { memory: 1 << 20 }
  expect tasks.isolated(limits: limits, () => settlement(db, viewer, overseen, "dee")) is none
}

test "finding a retirement takes little memory, whatever has followed it" {
  db = with_old_retirement(each(:edited, :retired))
  overseen = db.oversight(db.viewer(backend.fake_user("kim")), "vpn") else panic("Kim keeps it")
  limits = tasks.Limits { memory: 1 << 20 }
  expect tasks.isolated(limits: limits, () => overseen.retirement(db))?.by_id == "kim"
}

import test_tabs { css }
import server/scenarios
import ./main { play }
import ./testing/actors { first_lead, invited }
import ./testing/readouts { comes_to_show, key_cards, known_to }
import ./testing/steps { ask, rotate, see_off }
import ./testing/teams { SampleTeam, SmallTeam, VaultTeam, sample_team, small_team, vault_team }

with scenarios, test_tabs

test "a departure puts a keeper's own credentials on their list, and they work through it" {
  play(() => {
    SampleTeam { lena, kim, dev, aws, .. } = sample_team()
    tab = kim.open_tab("/")
    expect tab.texts(css(".stats dd")) == ["0", "2", "1"]
    see_off(lena, dev)
    expect comes_to_show(tab, "Left knowing it")
    expect tab.texts(css(".stats dd")) == ["2", "1", "1"]
    expect key_cards(tab) == [
      "AWS root account, Version 1: Kim Park tells Ann Okafor",
      "Office Wi-Fi, Version 1: Kim Park tells Nobody else",
    ]
    expect tab.texts(css(".leavers .name")) == ["Dev Patel (left)", "Dev Patel (left)"]
    expect tab.texts(css("#requests p")) == ["Bo Lindqvist needs AWS root account"]

    tab.click("Record a replacement of AWS root account")
    expect tab.texts(css("dialog .name")) == ["Ann Okafor"]
    tab.click("I've replaced it")
    expect tab.texts(css("#due small"))
      == ["Version 2, for Ann Okafor", "Version 2, for Ann Okafor"]
    tab.click("Hand over AWS root account to Ann Okafor")
    tab.type("Given to", "lind")
    tab.click(css("[role=option]"))
    tab.click("Record the handover")
    expect known_to(kim, aws) == ["Ann Okafor", "Bo Lindqvist", "Kim Park"]
    expect tab.texts(css(".stats dd")) == ["1", "1", "0"]
  })
}

test "a lead sees every exposed credential, worst first, and finds a keeper for a leaver's" {
  play(() => {
    SampleTeam { lena, omar, dev, .. } = sample_team()
    for leaver in [dev, omar] { see_off(lena, leaver) }
    tab = lena.open_tab("/")
    expect tab.texts(css(".stats dd")) == ["4", "0", "0"]
    expect key_cards(tab) == [
      "AWS root account, Version 1: Kim Park tells Ann Okafor",
      "Domain registrar, Version 1: Lena Fischer tells Nobody else",
      "Orders database, Version 2: Omar Haddad (left) tells Ann Okafor, Bo Lindqvist",
      "Office Wi-Fi, Version 1: Kim Park tells Nobody else",
    ]
    expect tab.texts(css(".key-card:has(button) h3")) == ["Domain registrar"]

    expect lena.open_tab("/people/{omar.id}").texts(css("#unkept a")) == ["Orders database"]
    expect tab.texts(css("#unkept a")) == ["Orders database"]
    tab.click("Change keeper of Orders database")
    tab.type("New keeper", "Ann Okafor")
    tab.click("Make them keeper")
    expect tab.count(css("#unkept")) == 0
    expect key_cards(tab)[2] == "Orders database, Version 2: Ann Okafor tells Bo Lindqvist"
  })
}

test "an at-risk credential is on the to-do list, with who could have read it and what comes first" {
  play(() => {
    VaultTeam { lee, kim, omar, dev, vault, .. } = vault_team()
    see_off(lee, dev)
    tab = omar.open_tab("/")
    expect key_cards(tab) == ["Orders, Version 1: Omar tells Ann"]
    expect tab.texts(css(".stats dd")) == ["1", "0", "0"] and tab.is_visible("At risk")
    expect tab.texts(css(".readers :is(h4, .name)")) == ["Could have read it", "Dev (left)"]
    expect tab.texts(css(".replace-first")) == ["Replace Vault first"]
    expect key_cards(kim.open_tab("/")) == ["Vault, Version 1: Kim tells Nobody else"]
    expect lee.open_tab("/").texts(css(".stats dd")) == ["2", "0", "0"]

    rotate(kim, vault)
    tab.reload()
    expect tab.is_visible("At risk") and tab.count(css(".replace-first")) == 0
    tab.click("Record a replacement of Orders")
    expect tab.count(css("dialog .alert")) == 0
    tab.click("I've replaced it")
    expect tab.texts(css(".stats dd")) == ["0", "1", "0"]
  })
}

test "each request for a credential is counted, and the oldest comes first" {
  play(() => {
    SmallTeam { kim, ann, bo, vpn, .. } = small_team()
    for engineer in [ann, bo] { ask(engineer, vpn) }
    tab = kim.open_tab("/")
    expect tab.texts(css(".stats dd")) == ["0", "0", "2"]
    expect tab.texts(css("#requests p")) == ["Ann needs VPN", "Bo needs VPN"]
  })
}

test "an engineer sees only their own credentials" {
  play(() => {
    SampleTeam { lena, bo, dev, .. } = sample_team()
    see_off(lena, dev)
    tab = bo.open_tab("/")
    expect key_cards(tab).is_empty() and not tab.is_visible("People")
    expect tab.texts(css("#awaited small")) == [
      "You've requested this from Kim Park.",
      "Yours has been replaced, and Omar Haddad has yet to give you version 2.",
    ]
    expect tab.texts(css("#own li"))
      == ["AWS root account Requested", "Orders database Out of date", "VPN shared key Up to date"]
  })
}

test "a new team's screens say what to do first" {
  play(() => {
    expect first_lead().open_tab("/").is_visible("Start your team's record")
    tab = invited("Ann").open_tab("/")
    expect tab.is_visible("Nothing is waiting for you.")
    expect tab.is_visible("You don't have any yet.")
  })
}

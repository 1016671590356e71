import test_tabs { css }
import server/scenarios { wait }
import ./main { play }
import ./requests
import ./testing/readouts { comes_to_show, known_to, ledger_of }
import ./testing/steps { ask, rotate, see_off, tell }
import ./testing/teams { SampleTeam, SmallTeam, sample_team, small_team }

with scenarios, test_tabs

test "an engineer requests a credential, follows it through a replacement and gives it up" {
  play(() => {
    SmallTeam { kim, ann, vpn, .. } = small_team()
    tab = ann.open_tab("/credentials/{vpn}")
    expect not tab.is_visible("Edit")
    tab.click("Request it")
    tab.type("What do you need it for?", "On call")
    tab.click("Send the request")
    expect tab.is_visible("You've requested this from Kim.")
    expect ledger_of(kim, vpn).requests.map(it => it.reason) == ["On call"]

    tell(kim, vpn, [ann])
    expect comes_to_show(tab, "You have version 1, which is the current one.")
    rotate(kim, vpn)
    expect comes_to_show(tab, "Kim has yet to give you version 2.")
    tab.click("Give up access")
    tab.click("Give it up")
    expect tab.is_visible("You don't have access to this.")
  })
}

test "a lead edits a credential and names another keeper" {
  play(() => {
    SmallTeam { lead, vpn, .. } = small_team()
    tab = lead.open_tab("/credentials/{vpn}")
    tab.click("Edit")
    tab.type("Name", "Office VPN")
    tab.type("Impact if it's misused", "Critical")
    tab.click("Save")
    tab.click("Change keeper of Office VPN")
    tab.type("New keeper", "Bo")
    tab.click("Make them keeper")
    expect tab.texts(css(".facts .name")) == ["Bo"]
      and tab.texts(css(".facts .impact")) == ["Critical"]
  })
}

test "a ledger shows who knows this version, who is waiting and who will need the next" {
  play(() => {
    SampleTeam { lena, kim, omar, ann, dev, orders, .. } = sample_team()
    tell(omar, orders, [kim])
    kim.send(Server.requests.give_up(orders))
    see_off(lena, dev)
    tab = lena.open_tab("/credentials/{orders}")
    expect tab.has_text(css(".exposed"), "Dev Patel left the team knowing version 2.")
    expect tab.texts(css(".exposed .name")) == ["Ann Okafor", "Bo Lindqvist"]
    expect tab.texts(css("#waiting strong")) == ["Bo Lindqvist"]
    expect tab.texts(css("#knowers strong"))
      == ["Ann Okafor", "Dev Patel", "Kim Park", "Omar Haddad"]
    expect tab.texts(css("#knowers .badge")) == ["Has left", "Access ended", "Keeper"]
    expect not tab.is_visible("Record a handover") and tab.count(css("section button")) == 0
    expect not ann.open_tab("/credentials/{orders}").has_text(css("body"), "Dev")
  })
}

test "a credential's screen dates its version, and when each person first knew it" {
  play(() => {
    SmallTeam { kim, ann, vpn, .. } = small_team()
    wait(24h)
    rotate(kim, vpn)
    for _ in 0..2 {
      wait(24h)
      tell(kim, vpn, [ann])
    }

    tab = kim.open_tab("/credentials/{vpn}")
    expect tab.has_text(css(".facts"), "2, since Mar 2, 2027")
    expect tab.texts(css("#knowers small")).map(text => Text(text.cut(',').0))
      == ["Since Mar 3", "Since Mar 2"]
  })
}

test "a keeper grants one request, declines another and later ends the access" {
  play(() => {
    SmallTeam { kim, ann, bo, vpn, .. } = small_team()
    for engineer in [ann, bo] { ask(engineer, vpn) }
    tab = kim.open_tab("/credentials/{vpn}")
    tab.click("Hand over VPN to Ann")
    tab.click("Record the handover")
    tab.click("Decline VPN for Bo")
    tab.type("Tell them why", "Use SSO")
    tab.click("Decline it")
    expect tab.count(css("#requests")) == 0
    expect bo.open_tab("/credentials/{vpn}").is_visible("Your request was declined: “Use SSO”")

    tab.click("End access for Ann")
    tab.click("End their access")
    expect tab.texts(css("#knowers strong")) == ["Ann", "Kim"]
    expect tab.texts(css("#knowers .badge")) == ["Access ended", "Keeper"]
  })
}

test "a handover form that was opened before a replacement is refused, however often it's sent" {
  play(() => {
    SmallTeam { kim, ann, vpn, .. } = small_team()
    ask(ann, vpn)
    tab = kim.open_tab("/credentials/{vpn}")
    tab.click("Hand over VPN to Ann")
    rotate(kim, vpn)
    expect comes_to_show(tab, "Who knows version 2")
    for _ in 0..2 {
      tab.click("Record the handover")
      expect tab.has_text(css("dialog"), "VPN has since been replaced")
    }

    expect known_to(kim, vpn) == ["Kim"]
    tab.click("Cancel")
    tab.click("Hand over VPN to Ann")
    tab.click("Record the handover")
    expect known_to(kim, vpn) == ["Ann", "Kim"]
  })
}

test "a replacement is recorded once, whatever the network does" {
  play(() => {
    SmallTeam { kim, vpn, .. } = small_team()
    tab = kim.open_tab("/credentials/{vpn}")
    tab.click("Record a replacement of VPN")
    tab.set_network(each(:lost_request(1), :lost_reply(1), :repeat(5s)))
    tab.click("I've replaced it")
    wait(45s)
    expect tab.is_visible("Who knows version 2") and tab.count(css("dialog")) == 0
  })
}

test "a keeper owns up to a late handover, retires the credential and restores it" {
  play(() => {
    SmallTeam { lead, kim, ann, vpn, .. } = small_team()
    see_off(lead, ann)
    tab = kim.open_tab("/credentials/{vpn}")
    tab.click("More")
    tab.click("Record a late handover")
    tab.type("Who was told?", "Ann")
    tab.click("Record the handover")
    expect tab.is_visible("Exposed")
    tab.click("More")
    tab.click("Retire")
    tab.click("Retire it")
    expect tab.is_visible("Retired")
    tab.click("Put it back in use")
    expect tab.is_visible("Exposed")
    tab.click("Record a handover")
    expect tab.has_text(css("dialog"), "This version is exposed")
  })
}

import test_tabs { BrowserTab, css }
import server/scenarios { becomes_true }
import ./keeper { Team, ledger_of, rotate, small_team, tell }
import ./main { play }

with scenarios, test_tabs

// Waits for someone else's change to reach this tab.
pub fn comes_to_show(tab: BrowserTab, text: Str) -> Bool {
  becomes_true(15s, () => tab.has_text(css("body"), text))
}

test "an engineer requests a credential, follows it through a replacement and gives it up" {
  play(() => {
    Team { kim, ann, vpn, .. } = small_team()
    tab = ann.open_tab("/credentials/{vpn}")
    expect not tab.is_visible("Edit")
    tab.click("Request it")
    tab.type("What do you need it for?", "On call")
    tab.click("Send the request")
    expect tab.is_visible("You've requested this from Kim.")
    expect ledger_of(kim, vpn).requests.map(it => it.reason) == ["On call"]

    tell(kim, vpn, [ann])
    expect comes_to_show(tab, "You have version 1, which is the current one.")
    rotate(kim, vpn)
    expect comes_to_show(tab, "Kim has yet to give you version 2.")
    tab.click("Give up access")
    tab.click("Give it up")
    expect tab.is_visible("You don't have access to this.")
  })
}

test "a lead edits a credential and names another keeper" {
  play(() => {
    Team { lead, vpn, .. } = small_team()
    tab = lead.open_tab("/credentials/{vpn}")
    tab.click("Edit")
    tab.type("Name", "Office VPN")
    tab.type("Impact if it's misused", "Critical")
    tab.click("Save")
    tab.click("Change keeper of Office VPN")
    tab.type("New keeper", "Bo")
    tab.click("Make them keeper")
    expect tab.texts(css(".facts .name")) == ["Bo"]
      and tab.texts(css(".facts .impact")) == ["Critical"]
  })
}

// What someone is told of their own access to a credential, and the buttons that go with that.
import test_tabs { BrowserTab, css }
import server/scenarios
import ./main { play }
import ./testing/readouts { comes_to_show, history_of }
import ./testing/steps { ask, rotate, see_off }
import ./testing/teams { VaultTeam, vault_team }

with scenarios, test_tabs

// The sentence, and then the buttons.
fn own_access(tab: BrowserTab) -> List<Text> { tab.texts(css(".own-access :is(p, button)")) }

const no_access: List<Text> = ["You don't have access to this.", "Request it"]

fn request_by_form(tab: BrowserTab) {
  tab.click("Request it")
  tab.click("Send the request")
}

test "a request can be withdrawn, and a refusal with no note is dismissed without a line" {
  play(() => {
    VaultTeam { omar, bo, vpn, .. } = vault_team()
    tab = bo.open_tab("/credentials/{vpn}")
    request_by_form(tab)
    tab.click("Withdraw the request")
    expect own_access(tab) == no_access

    request_by_form(tab)
    omars = omar.open_tab("/credentials/{vpn}")
    omars.click("Decline VPN for Bo")
    omars.click("Decline it")
    expect comes_to_show(tab, "Your request was declined.")
    expect own_access(tab) == ["Your request was declined.", "Dismiss", "Request it again"]

    tab.click("Dismiss")
    expect own_access(tab) == no_access
    expect history_of(omar, vpn).last() == "Omar declined Bo's request."
  })
}

test "once its keeper has left, those who are waiting are told of its next keeper" {
  play(() => {
    VaultTeam { lee, omar, ann, bo, orders, .. } = vault_team()
    rotate(omar, orders)
    ask(bo, orders)
    expect omar.open_tab("/credentials/{orders}").texts(css("#waiting :is(h2, strong, small)"))
      == ["Waiting for version 2", "Ann", "Only has an older version"]

    see_off(lee, omar)
    expect own_access(ann.open_tab("/credentials/{orders}"))[0]
      == "Yours has been replaced, and its next keeper has yet to give you version 2."
    expect bo.open_tab("/").texts(css("#awaited small"))
      == ["You've requested this from its next keeper."]
  })
}

test "someone who gives up access is told that they still know it, until it's replaced" {
  play(() => {
    VaultTeam { omar, ann, orders, .. } = vault_team()
    tab = ann.open_tab("/credentials/{orders}")
    tab.click("Give up access")
    tab.click("Give it up")
    expect own_access(tab)
      == ["Your access has ended, but you count as knowing this until it's replaced.", "Request it"]

    rotate(omar, orders)
    expect comes_to_show(tab, no_access[0]) and own_access(tab) == no_access
  })
}

// What takes a screen's place when it can't be shown.
import test_tabs { css }
import server/scenarios { becomes_true }
import ./main { play }
import ./testing/steps { see_off }
import ./testing/teams { VaultTeam, vault_team }

with scenarios, test_tabs

test "a leaver's open page is hidden within half a minute, with no reload" {
  play(() => {
    VaultTeam { lee, kim, vault, .. } = vault_team()
    tab = kim.open_tab("/credentials/{vault}")
    expect tab.is_visible("Who knows version 1")
    see_off(lee, kim)
    expect becomes_true(30s, () => not tab.is_visible("Who knows version 1"))
    expect tab.is_visible("Your session has ended.") and tab.title() == "Sign in again"
  })
}

test "an address that's missing or forbidden says so, and leads back to the to-do list" {
  play(() => {
    VaultTeam { lee, bo, .. } = vault_team()
    for (person, address, message) in [
      (bo, "/credentials/nothing", "There's no such credential."),
      (lee, "/people/nobody", "There's no such person."),
      (bo, "/people", "You don't have permission to do that."),
    ] {
      tab = person.open_tab(address)
      expect tab.texts(css("h1")) == [message]
      tab.click("Go to your to-do list")
      expect tab.texts(css("h1")) == ["To do"]
    }
  })
}

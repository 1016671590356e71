// The search above each table.
import test_tabs { BrowserTab, css }
import server/scenarios
import ./departures { see_off }
import ./main { play }
import ./people { invited }
import ./sample_team { VaultTeam, vault_team }

with scenarios, test_tabs

fn found_by(tab: BrowserTab, words: Str) -> List<Text> {
  tab.type(css("input[type=search]"), words)
  tab.texts(css("tbody a"))
}

test "people are found by their role, and a leaver by having credentials to replace" {
  play(() => {
    VaultTeam { lee, dev, .. } = vault_team()
    _ = invited("Mal", :lead)
    see_off(lee, dev)
    tab = lee.open_tab("/people")
    expect found_by(tab, "Security lead") == ["Lee", "Mal"]
    expect found_by(tab, "Engineer") == ["Ann", "Bo", "Dev", "Kim", "Omar"]
    expect found_by(tab, "to replace") == ["Dev"]
    expect tab.texts(css("td:nth-child(4)")) == ["2 to replace"]
  })
}

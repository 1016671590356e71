import test_tabs { css }
import server/scenarios
import ./keeper { Team, known_to, small_team }
import ./main { play }
import ./requests { ask }

with scenarios, test_tabs

test "a handover waits for a name that's typed to be picked" {
  play(() => {
    Team { kim, ann, vpn, .. } = small_team()
    ask(ann, vpn)
    tab = kim.open_tab("/credentials/{vpn}")
    tab.click("Hand over VPN to Ann")
    tab.type("Given to", "Bo")
    tab.click("Record the handover")
    expect known_to(kim, vpn) == ["Kim"]
    expect tab.has_text(css("dialog"), "Pick “Bo” from the list, or clear it.")

    tab.type("Given to", "B")
    tab.press("enter")
    tab.click("Record the handover")
    expect known_to(kim, vpn) == ["Ann", "Bo", "Kim"]
  })
}

import test_tabs { css }
import server/scenarios { wait }
import ./departures { see_off }
import ./keeper { Team, known_to, small_team, tell }
import ./main { play }
import ./requests { ask }

with scenarios, test_tabs

test "a handover waits for a name that's typed to be picked" {
  play(() => {
    Team { kim, ann, vpn, .. } = small_team()
    ask(ann, vpn)
    tab = kim.open_tab("/credentials/{vpn}")
    tab.click("Hand over VPN to Ann")
    tab.type("Given to", "Bo")
    tab.click("Record the handover")
    expect known_to(kim, vpn) == ["Kim"]
    expect tab.has_text(css("dialog"), "Pick “Bo” from the list, or clear it.")

    tab.type("Given to", "B")
    tab.press("enter")
    tab.click("Record the handover")
    expect known_to(kim, vpn) == ["Ann", "Bo", "Kim"]
  })
}

test "a handover that's recorded has everyone whom its form showed" {
  set_time_limit(5m)
  (typed, last_key) = (each("Bo", "b", "Nobody", ""), each("end", "down", "tab", "enter"))
  play(() => {
    Team { kim, ann, vpn, .. } = small_team()
    ask(ann, vpn)
    tab = kim.open_tab("/credentials/{vpn}")
    tab.click("Hand over VPN to Ann")
    tab.type("Given to", typed)
    tab.press(last_key)
    if tab.count(css("dialog")) > 0 { tab.press_in("Record the handover", "enter") }

    told: List<Text> = match (typed, last_key) {
      ("", _) => ["Ann"]
      ("Bo" | "b", "enter") => ["Ann", "Bo"]
      else => []
    }

    expect known_to(kim, vpn) == told + ["Kim"]
    expect tab.is_visible("The handover is recorded.") == (told.size > 0)
  })
}

test "an open replacement form stops naming someone who leaves" {
  play(() => {
    Team { lead, kim, ann, bo, vpn } = small_team()
    tell(kim, vpn, [ann, bo])
    tab = kim.open_tab("/credentials/{vpn}")
    tab.click("Record a replacement of VPN")
    see_off(lead, ann)
    wait(15s)
    expect tab.texts(css("dialog .name")) == ["Bo"]
  })
}

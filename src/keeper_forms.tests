import test_tabs { css }
import server/scenarios { wait }
import ./departures
import ./ledgers
import ./main { play }
import ./requests
import ./testing/readouts { known_to, ledger_of }
import ./testing/steps { ask, make_keeper, rotate, see_off, tell }
import ./testing/teams { SmallTeam, small_team }

with scenarios, test_tabs

test "a handover waits for a name that's typed to be picked" {
  play(() => {
    SmallTeam { kim, ann, vpn, .. } = small_team()
    ask(ann, vpn)
    tab = kim.open_tab("/credentials/{vpn}")
    tab.click("Hand over VPN to Ann")
    tab.type("Given to", "Bo")
    tab.click("Record the handover")
    expect known_to(kim, vpn) == ["Kim"]
    expect tab.has_text(css("dialog"), "Pick “Bo” from the list, or clear it.")

    tab.type("Given to", "B")
    tab.press("enter")
    tab.click("Record the handover")
    expect known_to(kim, vpn) == ["Ann", "Bo", "Kim"]
  })
}

test "a handover that's recorded has everyone whom its form showed" {
  set_time_limit(5m)
  (typed, last_key) = (each("Bo", "b", "Nobody", ""), each("end", "down", "tab", "enter"))
  play(() => {
    SmallTeam { kim, ann, vpn, .. } = small_team()
    ask(ann, vpn)
    tab = kim.open_tab("/credentials/{vpn}")
    tab.click("Hand over VPN to Ann")
    tab.type("Given to", typed)
    tab.press(last_key)
    if tab.count(css("dialog")) > 0 { tab.press_in("Record the handover", "enter") }

    told: List<Text> = match (typed, last_key) {
      ("", _) => ["Ann"]
      ("Bo" | "b", "enter") => ["Ann", "Bo"]
      else => []
    }

    expect known_to(kim, vpn) == told + ["Kim"]
    expect tab.is_visible("The handover is recorded.") == (told.size > 0)
  })
}

test "an open replacement form stops naming someone who leaves" {
  play(() => {
    SmallTeam { lead, kim, ann, bo, vpn } = small_team()
    tell(kim, vpn, [ann, bo])
    tab = kim.open_tab("/credentials/{vpn}")
    tab.click("Record a replacement of VPN")
    see_off(lead, ann)
    wait(15s)
    expect tab.texts(css("dialog .name")) == ["Bo"]
  })
}

type Meanwhile = ann_leaves | bo_returns | ann_gives_up | lead_is_told | replaced | ann_takes_over

test "an open replacement form follows who will need it, and keeps its version" {
  set_time_limit(5m)
  (address, meanwhile) = (each("/", "/credentials/ID"), Meanwhile.all[each(0..Meanwhile.all.size)])
  play(() => {
    SmallTeam { lead, kim, ann, bo, vpn } = small_team()
    tell(kim, vpn, [ann, bo])
    see_off(lead, bo)
    tab = kim.open_tab(address.replace("ID", vpn))
    tab.click("Record a replacement of VPN")
    expect tab.texts(css("dialog .name")) == ["Ann"]
    match meanwhile {
      :ann_leaves => see_off(lead, ann)
      :bo_returns => lead.send(Server.departures.bring_back(bo.id))
      :ann_gives_up => ann.send(Server.requests.give_up(vpn))
      :lead_is_told => tell(kim, vpn, [lead])
      :replaced => rotate(kim, vpn)
      :ann_takes_over => make_keeper(lead, vpn, ann)
    }

    wait(15s)
    will_need = kim.send(Server.ledgers.one(vpn))?.will_need else []
    expect tab.texts(css("dialog .name")) == will_need.map(it => it.name)
    tab.click("I've replaced it")
    expect tab.count(css("dialog")) == if meanwhile is :replaced | :ann_takes_over { 1 } else { 0 }
    expect ledger_of(lead, vpn).entry.version == if meanwhile is :ann_takes_over { 1 } else { 2 }
  })
}

test "an open handover form warns of exactly those in it who have left" {
  set_time_limit(5m)
  (ann_leaves, bo_leaves) = (each(false, true), each(false, true))
  play(() => {
    SmallTeam { lead, kim, ann, bo, vpn } = small_team()
    ask(ann, vpn)
    tab = kim.open_tab("/")
    tab.click("Hand over VPN to Ann")
    if ann_leaves { see_off(lead, ann) }
    if bo_leaves { see_off(lead, bo) }
    wait(15s)
    warnings: List<Text> = if ann_leaves { ["Ann has left, so don't give it to them."] } else { [] }
    expect tab.texts(css("dialog .alert")) == warnings
  })
}

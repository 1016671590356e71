import calls { Edit }
import tasks
import test_tabs { css }
import server/scenarios
import ./credentials { Details }
import ./keeper
import ./ledgers
import ./main { play }
import ./requests
import ./rows { Deed }
import ./state { with_long_history }
import ./testing/readouts { known_to, ledger_of }
import ./testing/steps { ask, make_keeper, rotate, see_off, tell }
import ./testing/teams { SmallTeam, small_team }

test "the history says who did each thing, and only to those who may know"
    with scenarios, test_tabs {
  play(() => {
    SmallTeam { lead, kim, ann, bo, vpn } = small_team()
    ask(ann, vpn, "On call")
    kim.send(Server.requests.decline(vpn, ledger_of(kim, vpn).requests[0], "Not yet"))
    ask(bo, vpn)
    for engineer in [ann, bo] { engineer.send(Server.requests.withdraw(vpn)) }
    tell(kim, vpn, [ann, bo])
    ann.send(Server.requests.give_up(vpn))
    kim.send(Server.requests.end_access(vpn, bo.id))
    rotate(kim, vpn)
    see_off(lead, ann)
    kim.send(Server.keeper.hand_over_late(vpn, 2, ann.id))
    kim.send(Server.keeper.retire(vpn, 2))
    kim.send(Server.keeper.restore(vpn))
    _ = lead.send(
      Server.credentials.describe(vpn, Edit.of(Details { name: "VPN" }, Details { name: "Tunnel" }))
    )
    make_keeper(lead, vpn, bo)

    tab = bo.open_tab("/credentials/{vpn}")
    tab.click("Show all 14")
    expect tab.texts(css(".timeline p")).reversed() == [
      "Security lead listed it, with Kim as keeper.",
      "Ann requested it: “On call”",
      "Kim declined Ann's request: “Not yet”",
      "Bo requested it.",
      "Bo withdrew their request.",
      "Kim gave version 1 to Ann and Bo.",
      "Ann gave up access.",
      "Kim ended Bo's access.",
      "Kim replaced it with version 2.",
      "Kim recorded that Ann left knowing version 2.",
      "Kim retired it.",
      "Kim put version 2 back in use.",
      "Security lead edited its details.",
      "Security lead made Bo its keeper.",
    ]
    expect kim.send(Server.history.lines(vpn)).is_empty()
  })
}

test "a lead who makes themselves keeper, and then hands it back, leaves a trace" with scenarios {
  play(() => {
    SmallTeam { lead, kim, vpn, .. } = small_team()
    for keeper in [lead, kim] { make_keeper(lead, vpn, keeper) }
    expect kim.send(Server.history.lines(vpn)).map(it => it.text) == [
      "Security lead made Kim its keeper.",
      "Security lead made Security lead its keeper.",
      "Security lead listed it, with Kim as keeper.",
    ]
    expect known_to(kim, vpn) == ["Kim", "Security lead"]
  })
}

test "what a keeper's screens read takes little memory, whatever has filled the history" {
  deed: Deed = each(:requested("x".repeat(300)), :handed_over(["ann", "bo"]), :replaced, :retired)
  (db, kim) = (with_long_history(deed), backend.fake_user("kim"))
  (newest, ledger, to_do, catalog) = tasks.isolated(
    limits: tasks.Limits { memory: 1 << 20 },
    () => (
      lines(kim, db, "vpn"),
      ledgers.one(kim, db, "vpn"),
      ledgers.needing_work(kim, db),
      credentials.list(kim, db),
    ),
  )

  expect newest[0].number == 20_000
  expect ledger is not none and to_do.is_empty() and catalog.size == 1
}

test "every line of a long history can be reached, a page at a time" with scenarios, test_tabs {
  set_time_limit(2m)
  play(() => {
    SmallTeam { kim, vpn, .. } = small_team()
    var written: List<Text> = ["Security lead listed it, with Kim as keeper."]
    for version in 1..=200 {
      kim.send(Server.keeper.record_replacement(vpn, version))
      written.insert(0, "Kim replaced it with version {version + 1}.")
    }

    tab = kim.open_tab("/credentials/{vpn}")
    expect tab.texts(css(".timeline p")) == written[..10]
    for (button, from, to) in [
      ("Show more", 0, 100), ("Show older lines", 100, 200), ("Show older lines", 200, 201),
    ] {
      tab.click(button)
      expect tab.texts(css(".timeline p")) == written[from..to]
    }

    expect not tab.is_visible("Show older lines")
    tab.click("Back to the newest")
    expect tab.texts(css(".timeline p")) == written[..100]
    for before in [0, Int.min_value()] {
      expect kim.send(Server.history.lines(vpn, before)).is_empty()
    }
  })
}

test "a handover's line names each person once" with scenarios {
  play(() => {
    SmallTeam { kim, ann, bo, vpn, .. } = small_team()
    tell(kim, vpn, [ann, bo, ann, ann])
    expect kim.send(Server.history.lines(vpn))[0].text == "Kim gave version 1 to Ann and Bo."
  })
}

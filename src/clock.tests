// Setting the server's clock back changes the times that are shown, and nobody on any list.
import test_tabs { css }
import server/scenarios { kill, move_clock, start, wait }
import ./main { play }
import ./requests
import ./testing/readouts { is_partial, ledger_of, page, reader_names }
import ./testing/steps { ask, pull_out, put_in, rotate, see_off, tell }
import ./testing/teams { VaultTeam, vault_team }

with scenarios, test_tabs

test "a keeper isn't shown who knows someone else's holder" {
  play(() => {
    VaultTeam { lee, omar, vault, vpn, .. } = vault_team()
    put_in(omar, vpn, vault)
    wait(5s)
    kill()
    move_clock(each(-30s, -24h))
    start([])
    pull_out(omar, vpn, vault)
    (omars, lees) = (page(omar, vpn), page(lee, vpn))
    expect reader_names(omars).is_empty() and is_partial(omars)
    expect reader_names(lees) == ["Dev", "Kim"] and not is_partial(lees)
  })
}

test "a keeper is shown everyone who could have read it through their own holder" {
  play(() => {
    VaultTeam { omar, bo, vault, orders, vpn, .. } = vault_team()
    put_in(omar, vpn, vault)
    wait(10m)
    put_in(omar, vpn, orders)
    move_clock(-30s)
    tell(omar, orders, [bo])
    wait(10s)
    pull_out(omar, vpn, orders)
    tab = page(omar, vpn)
    expect reader_names(tab) == ["Ann", "Bo"] and is_partial(tab)
  })
}

test "a replacement that follows a departure is dealt with, and one that came before it isn't" {
  play(() => {
    VaultTeam { lee, omar, bo, orders, vpn, .. } = vault_team()
    for id in [orders, vpn] { tell(omar, id, [bo]) }
    rotate(omar, orders)
    move_clock(each(0s, -2m))
    see_off(lee, bo)
    move_clock(-2m)
    wait(10s)
    rotate(omar, vpn)
    expect lee.open_tab("/people/{bo.id}").texts(css("#settled :is(h2, a)"))
      == ["Dealt with since they left", "VPN"]
  })
}

test "requests stay in the order that they were made" {
  play(() => {
    VaultTeam { omar, ann, bo, dev, vpn, .. } = vault_team()
    for engineer in [dev, ann, bo] {
      ask(engineer, vpn)
      move_clock(-2m)
    }

    expect ledger_of(omar, vpn).requests.map(it => it.person.name) == ["Dev", "Ann", "Bo"]
  })
}

test "a new request isn't declined from an old screen, though it has the same reason and time" {
  play(() => {
    VaultTeam { omar, bo, vpn, .. } = vault_team()
    ask(bo, vpn)
    seen = ledger_of(omar, vpn).requests[0]
    move_clock(-30s)  // The store's time then stands still.
    bo.send(Server.requests.withdraw(vpn))
    ask(bo, vpn)
    expect omar.send(Server.requests.decline(vpn, seen, "")) fails e
      and e.message.contains("since you saw it")
  })
}

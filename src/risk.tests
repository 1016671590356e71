import server/scenarios { kill, start }
import ./credentials
import ./keeper
import ./main { play }
import ./requests
import ./testing/actors { Actor }
import ./testing/readouts { known_to, ledger_of, statuses }
import ./testing/steps { listed, make_keeper, pull_out, put_in, rotate, see_off, tell }
import ./testing/teams { VaultTeam, vault_team }

with scenarios

fn at_risk_from(overseer: Actor, id: Str) -> List<Text> {
  ledger_of(overseer, id).at_risk_from.map(it => it.name)
}

fn replace_first(overseer: Actor, id: Str) -> List<Text> {
  ledger_of(overseer, id).replace_first.map(it => it.name)
}

test "only its keeper and the leads see that a credential is at risk, and reading isn't receiving" {
  play(() => {
    VaultTeam { lee, kim, omar, ann, dev, vault, orders, vpn, .. } = vault_team()
    expect at_risk_from(omar, orders).is_empty() and known_to(omar, orders) == ["Ann", "Omar"]
    expect dev.send(Server.credentials.one(orders)).standing is :no_access
    see_off(lee, dev)
    expect statuses(lee, [vault, orders, vpn]) == [:exposed, :at_risk, :in_use]
    expect statuses(omar, [vault, orders]) == [:in_use, :at_risk]
    expect at_risk_from(omar, orders) == ["Dev"]
    for other in [ann, kim] { expect statuses(other, [orders]) == [:in_use] }
  })
}

test "a new version is at risk if it goes into a holder that a leaver can still open" {
  play(() => {
    VaultTeam { lee, kim, omar, dev, vault, orders, .. } = vault_team()
    see_off(lee, dev)
    rotate(omar, orders)
    expect statuses(omar, [orders]) == [:at_risk]
    rotate(kim, vault)
    kill()
    start([])
    expect statuses(lee, [vault, orders]) == [:in_use, :at_risk]
    rotate(omar, orders)
    expect statuses(omar, [orders]) == [:in_use]
  })
}

test "taking a credential out stops new readers, and leaves the old ones" {
  play(() => {
    VaultTeam { lee, kim, omar, bo, dev, vault, orders, .. } = vault_team()
    pull_out(omar, orders, vault)
    tell(kim, vault, [bo])
    see_off(lee, bo)
    expect statuses(omar, [orders]) == [:in_use]
    see_off(lee, dev)
    expect at_risk_from(omar, orders) == ["Dev"] and replace_first(omar, orders).is_empty()
    rotate(omar, orders)
    expect statuses(lee, [vault, orders]) == [:exposed, :in_use]
  })
}

test "giving up access, or replacing or retiring the holder, undoes no reading" {
  play(() => {
    VaultTeam { lee, kim, omar, dev, vault, orders, .. } = vault_team()
    match each(0..3) {
      0 => dev.send(Server.requests.give_up(vault))
      1 => rotate(kim, vault)
      else => kim.send(Server.keeper.retire(vault, 1))
    }

    see_off(lee, dev)
    expect at_risk_from(omar, orders) == ["Dev"]
  })
}

test "a version that could have been read opens what's inside it" {
  play(() => {
    VaultTeam { lee, kim, omar, dev, vault, orders, vpn, .. } = vault_team()
    put_in(omar, vpn, orders)
    see_off(lee, dev)
    expect statuses(omar, [orders, vpn]) == [:at_risk, :at_risk]
    expect replace_first(omar, vpn) == ["Orders"]
    rotate(kim, vault)
    rotate(omar, vpn)
    expect at_risk_from(omar, vpn) == ["Dev"]
    for id in [orders, vpn] { rotate(omar, id) }
    expect statuses(omar, [orders, vpn]) == [:in_use, :in_use]
  })
}

test "a retired holder opens nothing until it's put back in use" {
  play(() => {
    VaultTeam { lee, kim, omar, dev, vault, orders, vpn, .. } = vault_team()
    kim.send(Server.keeper.retire(vault, 1))
    expect put_in(omar, vpn, vault) fails e and e.message == "Vault has been retired."
    see_off(lee, dev)
    expect statuses(omar, [orders]) == [:at_risk] and replace_first(omar, orders).is_empty()
    rotate(omar, orders)
    expect statuses(omar, [orders]) == [:in_use]
    kim.send(Server.keeper.restore(vault))
    expect statuses(lee, [vault, orders]) == [:exposed, :at_risk]
  })
}

test "a retired credential can still be read in its holder, but what's inside it can't" {
  play(() => {
    VaultTeam { lee, kim, omar, bo, vault, orders, vpn, .. } = vault_team()
    put_in(omar, vpn, orders)
    omar.send(Server.keeper.retire(orders, 1))
    tell(kim, vault, [bo])
    pull_out(omar, orders, vault)
    see_off(lee, bo)
    expect statuses(omar, [orders, vpn]) == [:retired, :in_use]
    omar.send(Server.keeper.restore(orders))
    expect statuses(omar, [orders, vpn]) == [:at_risk, :at_risk]
  })
}

test "a late handover counts from when it's recorded" {
  play(() => {
    VaultTeam { lee, kim, omar, bo, vault, orders, vpn, .. } = vault_team()
    see_off(lee, bo)
    pull_out(omar, orders, vault)
    put_in(omar, vpn, vault)
    kim.send(Server.keeper.hand_over_late(vault, 1, bo.id))
    expect statuses(omar, [orders, vpn]) == [:in_use, :at_risk]
  })
}

test "a holder's keepers could have read what's in it, old and new" {
  play(() => {
    VaultTeam { lee, kim, omar, bo, vault, orders, .. } = vault_team()
    make_keeper(lee, vault, bo)
    for leaver in [kim, bo] { see_off(lee, leaver) }
    expect at_risk_from(omar, orders) == ["Bo", "Kim"]
  })
}

test "storing a holder in another lets that one's leavers read all the way down" {
  play(() => {
    VaultTeam { lee, kim, bo, vault, orders, .. } = vault_team()
    safe = listed(lee, "Safe", bo)
    see_off(lee, bo)
    put_in(kim, vault, safe)
    expect statuses(lee, [safe, vault, orders]) == [:exposed, :at_risk, :at_risk]
  })
}

test "only a credential that has to be replaced waits, and only for direct holders that do too" {
  play(() => {
    VaultTeam { lee, kim, omar, dev, vault, orders, vpn, .. } = vault_team()
    for holder_id in [vault, orders, listed(lee, "Safe", kim)] { put_in(omar, vpn, holder_id) }
    expect replace_first(omar, vpn).is_empty()
    see_off(lee, dev)
    expect replace_first(omar, vpn) == ["Orders", "Vault"]
    omar.send(Server.keeper.retire(orders, 1))
    expect replace_first(omar, vpn) == ["Vault"] and replace_first(omar, orders).is_empty()
  })
}

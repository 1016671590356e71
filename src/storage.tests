import server/scenarios
import ./keeper
import ./main { play }
import ./testing/actors { Actor }
import ./testing/readouts { history_of }
import ./testing/steps { listed, pull_out, put_in }
import ./testing/teams { VaultTeam, vault_team }

with scenarios

// The names of its holders, of its contents and of all that it opens.
fn names_around(anyone: Actor, id: Str) -> List<Text> {
  Storage { holders, contents, opens } = anyone.send(Server.storage.one(id))
  [holders, contents, opens].map(list => list.map(it => it.name).join(", "))
}

test "storing and taking out each add one line to both histories, even if they're repeated" {
  play(() => {
    VaultTeam { omar, bo, vault, orders, vpn, .. } = vault_team()
    for _ in 0..2 { put_in(omar, vpn, orders) }
    expect names_around(bo, vault) == ["", "Orders", "Orders, VPN"]
    expect names_around(bo, orders) == ["Vault", "VPN", "VPN"]

    for _ in 0..2 { pull_out(omar, vpn, orders) }
    lines: List<Text> = ["Omar stored VPN in Orders.", "Omar took VPN out of Orders."]
    expect history_of(omar, vpn) == lines and history_of(omar, orders)[2..] == lines
    expect names_around(bo, vault) == ["", "Orders", "Orders"]
  })
}

test "only its own keeper stores a credential or takes it out" {
  play(() => {
    VaultTeam { lee, kim, ann, vault, orders, vpn, .. } = vault_team()
    for other in [lee, kim, ann] {
      expect put_in(other, vpn, vault) fails e and e.kind is :forbidden
      expect pull_out(other, orders, vault) fails e and e.kind is :forbidden
    }

    expect put_in(kim, vault, "nothing") fails e and e.kind is :not_found
    expect pull_out(kim, vault, "nothing") fails e and e.kind is :not_found
  })
}

test "a loop of any length is refused, even through a retired credential" {
  play(() => {
    VaultTeam { kim, omar, vault, orders, vpn, .. } = vault_team()
    put_in(omar, vpn, orders)
    expect put_in(omar, orders, orders) fails e and e.message == "Orders can't be stored in itself."
    expect put_in(kim, vault, orders) fails e and e.message.contains("would make a loop")

    refusal = "That would make a loop, since VPN is inside Vault."
    expect put_in(kim, vault, vpn) fails e and e.message == refusal
    omar.send(Server.keeper.retire(orders, 1))
    expect put_in(kim, vault, vpn) fails e and e.message == refusal
    pull_out(omar, orders, vault)
    put_in(kim, vault, vpn)
  })
}

test "a retired credential stays stored, opens nothing, and is stored nowhere new" {
  play(() => {
    VaultTeam { lee, omar, bo, vault, orders, vpn, .. } = vault_team()
    wifi = listed(lee, "Wi-Fi", omar)
    put_in(omar, vpn, orders)
    omar.send(Server.keeper.retire(orders, 1))
    expect names_around(bo, vault) == ["", "Orders", "Orders"]
    expect names_around(bo, orders) == ["Vault", "VPN", ""]
    expect put_in(omar, wifi, orders) fails e and e.message == "Orders has been retired."
    expect put_in(omar, orders, wifi) fails e and e.message == "Orders has been retired."
  })
}

test "a credential with two holders is opened once" {
  play(() => {
    VaultTeam { omar, bo, vault, orders, vpn, .. } = vault_team()
    for holder_id in [vault, orders] { put_in(omar, vpn, holder_id) }
    expect names_around(bo, vpn) == ["Orders, Vault", "", ""]
    expect names_around(bo, vault) == ["", "Orders, VPN", "Orders, VPN"]
  })
}

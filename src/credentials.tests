import server/scenarios { anonymous }
import ./main { play }
import ./testing/actors { first_lead, invited }
import ./testing/steps { listed, make_keeper }

with scenarios

test "the whole team sees the catalog, and only a lead changes it" {
  play(() => {
    (lead, kim) = (first_lead(), invited("Kim"))
    vpn = listed(lead, "VPN", kim)
    catalog = invited("Ann").send(Server.credentials.list())
    expect catalog.map(it => "{it.details.name} {it.version} {it.keeper.name}") == ["VPN 1 Kim"]
    expect anonymous().send(Server.credentials.list()) fails e and e.kind is :signed_out

    renaming = Edit.of(Details { name: "VPN" }, Details { name: "Wi-Fi" })
    expect kim.send(Server.credentials.describe(vpn, renaming)) fails e and e.kind is :forbidden
    expect listed(kim, "Wi-Fi", kim) fails e and e.kind is :forbidden
    expect make_keeper(kim, vpn, lead) fails e and e.kind is :forbidden
  })
}

test "a credential can't have another's name, or a secret in its details" {
  play(() => {
    lead = first_lead()
    (_, wifi) = (listed(lead, "VPN", lead), listed(lead, "Wi-Fi", lead))
    (details, reason) = each(
      (Details { name: "vpn " }, "already has that name"),
      (Details { name: "AKIAIOSFODNN7EXAMPLE" }, "looks like a secret"),
      (
        Details { name: "Orders", purpose: "postgres://app:hunter2@db.example" },
        "looks like a secret",
      ),
    )
    expect lead.send(Server.credentials.add(details, lead.id)) fails e
      and e.message.contains(reason)
    change = Edit.of(Details { name: "Wi-Fi" }, details)
    expect lead.send(Server.credentials.describe(wifi, change)) fails e
      and e.message.contains(reason)
  })
}

test "a keeper isn't named over one that the lead hasn't seen" {
  play(() => {
    (lead, kim, ann) = (first_lead(), invited("Kim"), invited("Ann"))
    vpn = listed(lead, "VPN", kim)
    make_keeper(lead, vpn, ann)
    expect make_keeper(lead, vpn, ann) fails e and e.message == "They already keep VPN."
    expect lead.send(Server.credentials.name_keeper(vpn, Seen.of(kim.id), lead.id)) fails e
      and e.message == "Another lead has just named a keeper for this."
    expect kim.send(Server.credentials.one(vpn)).keeper.name == "Ann"
  })
}

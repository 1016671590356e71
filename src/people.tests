import test_tabs { css }
import server/scenarios { checkpoint }
import ./main { play }
import ./people
import ./testing/actors { first_lead, invited, signed_in_by_link }
import ./testing/teams { VaultTeam, vault_team }

test "a lead invites another, renames them and makes them an engineer" with scenarios, test_tabs {
  play(() => {
    (tab, since) = (first_lead().open_tab("/people"), checkpoint())
    tab.click("Invite someone")
    tab.type("Their name", "Ann")
    tab.type("Their email", "ann@example.com")
    tab.type("Their role", "Security lead")
    tab.click("Invite")
    ann = signed_in_by_link("ann", since)
    expect ann.send(Server.people.list()).size == 2

    tab.click("Ann")
    tab.click("Account of Ann")
    tab.click("Rename")
    tab.type("New name", "Ann Lee")
    tab.click("Save")
    tab.click("All people")
    expect tab.texts(css("td a")) == ["Ann Lee", "Security lead"]

    tab.click("Ann Lee")
    tab.click("Account of Ann Lee")
    tab.click("Make an engineer")
    expect ann.send(Server.people.list()) fails e and e.kind is :forbidden
  })
}

test "an engineer only becomes a lead once that's confirmed" with scenarios, test_tabs {
  play(() => {
    VaultTeam { lee, bo, orders, .. } = vault_team()
    tab = lee.open_tab("/people/{bo.id}")
    for (answer, role) in [("Cancel", Role.engineer), ("Make lead", Role.lead)] {
      tab.click("Account of Bo")
      tab.click("Make a security lead")
      expect tab.is_visible("Make Bo a security lead?")
      tab.click(answer)
      expect lee.send(Server.people.one(bo.id)).role == role
    }

    expect bo.open_tab("/people").texts(css("h1")) == ["People"]
    expect bo.open_tab("/credentials/{orders}").texts(css("#readers :is(h2, strong)"))
      == ["Who could have read version 1", "Dev", "Kim"]
  })
}

test "no two people have the same name" with scenarios {
  play(() => {
    (lead, _) = (first_lead(), invited("Ann"))
    expect lead.send(Server.people.invite(" ANN", "other@example.com", :engineer)) fails e
      and e.message.contains("already has that name")
    expect lead.send(Server.people.rename(lead.id, Edit.of("Security lead", "ann"))) fails e
      and e.message.contains("already has that name")
    expect lead.send(Server.people.list()).size == 2
  })
}

test "nobody can change their own role" with scenarios {
  play(() => {
    (lead, ann) = (first_lead(), invited("Ann"))
    expect ann.send(Server.people.set_role(ann.id, :lead)) fails e and e.kind is :forbidden
    expect lead.send(Server.people.set_role(lead.id, :engineer)) fails e and e.kind is :forbidden
  })
}

test "a second space doesn't make a name different" with scenarios {
  play(() => {
    (lead, _) = (first_lead(), invited("Ann Lee"))
    expect lead.send(Server.people.invite("Ann  Lee", "other@example.com", :engineer)) fails e
      and e.message.contains("already has that name")
  })
}

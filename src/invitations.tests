// What a departure does to the invitations that the leaver made.
import server/scenarios { anonymous, checkpoint, kill, start }
import ./account { mailed_code }
import ./departures { see_off, welcome_back }
import ./keeper { known_to }
import ./main { play }
import ./people { Actor, actor, invited }
import ./roles { Role }
import ./sample_team { VaultTeam, vault_team }
import ./credentials
import ./reset

with scenarios

// Someone who has been invited, and the code that they were mailed.
data Link { id: Text, code: Text }

fn invite(lead: Actor, name: Str, role: Role = :engineer) -> Link {
  since = checkpoint()
  lead.send(Server.people.invite(name, "{name.lower_ascii()}@example.com", role))
  id = lead.send(Server.people.list()).first_where(it => it.name == name)?.id else panic("unlisted")
  Link { id, code: mailed_code(name, since) }
}

fn lets_in(code: Str) -> Bool {
  anonymous().send(Server.reset.set_password(code, "a-password")) catch refusal {
    expect refusal.message == "This link has been used or has expired."
    return false
  }

  true
}

test "a departure ends the links that the leaver sent, and only inviting again makes a new one" {
  play(() => {
    VaultTeam { lee, kim, vault, .. } = vault_team()
    mal = invited("Mal", :lead)
    (contractor, di, ed) = (invite(mal, "Contractor", :lead), invite(mal, "Di"), invite(lee, "Ed"))
    kim.send(Server.keeper.hand_over(vault, 1, [di.id]))
    lee.send(Server.people.set_role(mal.id, :engineer))
    see_off(lee, mal)
    expect not lets_in(contractor.code) and not lets_in(di.code)
    kill()
    start([])
    expect not lets_in(contractor.code) and not lets_in(di.code) and lets_in(ed.code)
    expect known_to(kim, vault) == ["Dev", "Di", "Kim"]
    expect lee.send(Server.credentials.one(vault)).status is :in_use

    since = checkpoint()
    lee.send(Server.people.invite_again(di.id))
    expect not lets_in(di.code) and lets_in(mailed_code("di", since))
    expect actor("di").send(Server.credentials.one(vault)).standing is :up_to_date
    welcome_back(lee, mal)
    expect not lets_in(contractor.code)
  })
}

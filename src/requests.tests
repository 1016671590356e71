import server/scenarios
import ./credentials { Standing }
import ./keeper
import ./main { play }
import ./testing/actors { Actor, invited }
import ./testing/readouts { exposed_to, ledger_of }
import ./testing/steps { ask, make_keeper, rotate, see_off, tell }
import ./testing/teams { SmallTeam, small_team }

with scenarios

fn standing(person: Actor, id: Str) -> Standing { person.send(Server.credentials.one(id)).standing }

test "an engineer requests a credential, is given it, falls behind and catches up" {
  play(() => {
    SmallTeam { kim, ann, bo, vpn, .. } = small_team()
    expect standing(ann, vpn) is :no_access and standing(kim, vpn) is :keeper
    ask(ann, vpn, "On call")
    ask(bo, vpn)
    expect ask(ann, vpn) fails e and e.message == "You've already requested VPN."
    expect ledger_of(kim, vpn).requests.map(it => it.person.name) == ["Ann", "Bo"]

    tell(kim, vpn, [ann])
    expect standing(ann, vpn) is :up_to_date and ledger_of(kim, vpn).requests.size == 1
    expect ask(ann, vpn) fails e and e.message == "You already have access to VPN."
    rotate(kim, vpn)
    expect standing(ann, vpn) is :out_of_date and ledger_of(kim, vpn).waiting.size == 1
    tell(kim, vpn, [ann])
    expect standing(ann, vpn) is :up_to_date and ledger_of(kim, vpn).waiting.is_empty()
  })
}

test "someone whose access has ended still exposes the version that they were given" {
  play(() => {
    SmallTeam { lead, kim, ann, bo, vpn } = small_team()
    tell(kim, vpn, [ann, bo])
    ann.send(Server.requests.give_up(vpn))
    kim.send(Server.requests.end_access(vpn, bo.id))
    expect standing(ann, vpn) is :access_ended and standing(bo, vpn) is :access_ended
    for leaver in [ann, bo] { see_off(lead, leaver) }
    expect exposed_to(kim, vpn) == ["Ann", "Bo"]
  })
}

test "the new version is for those who have access and remain, even if they missed the last" {
  play(() => {
    SmallTeam { lead, kim, ann, bo, vpn } = small_team()
    (leaver, quitter, asker) = (invited("Cy"), invited("Di"), invited("Ed"))
    tell(kim, vpn, [ann])
    rotate(kim, vpn)
    tell(kim, vpn, [bo, leaver, quitter])
    quitter.send(Server.requests.give_up(vpn))
    ask(asker, vpn)
    see_off(lead, leaver)
    expect ledger_of(kim, vpn).will_need.map(it => it.name) == ["Ann", "Bo"]
    make_keeper(lead, vpn, bo)
    expect ledger_of(bo, vpn).will_need.map(it => it.name) == ["Ann", "Kim"]
  })
}

test "a keeper declines only the request that they read, and says why" {
  play(() => {
    SmallTeam { lead, kim, ann, vpn, .. } = small_team()
    ask(ann, vpn, "Curious")
    declining = Server.requests.decline(vpn, ledger_of(kim, vpn).requests[0], "Use SSO")
    expect lead.send(declining) fails e and e.kind is :forbidden
    kim.send(declining)
    expect standing(ann, vpn) is :declined
      and ann.send(Server.credentials.one(vpn)).refusal == "Use SSO"

    ask(ann, vpn, "SSO is down")
    expect kim.send(declining) fails e and e.message.contains("since you saw it")
    expect standing(ann, vpn) is :requested
  })
}

test "a handover counts though its request was withdrawn, and can't be withdrawn itself" {
  play(() => {
    SmallTeam { kim, ann, vpn, .. } = small_team()
    ask(ann, vpn)
    ann.send(Server.requests.withdraw(vpn))
    expect ledger_of(kim, vpn).requests.is_empty()
    tell(kim, vpn, [ann])
    expect ann.send(Server.requests.withdraw(vpn)) fails e
      and e.message.contains("already been handed over")
  })
}

test "nobody but the keeper ends another's access, and the keeper's own can't end" {
  play(() => {
    SmallTeam { lead, kim, ann, bo, vpn } = small_team()
    tell(kim, vpn, [ann, bo])
    for other in [lead, bo] {
      expect other.send(Server.requests.end_access(vpn, ann.id)) fails e and e.kind is :forbidden
    }

    expect kim.send(Server.requests.give_up(vpn)) fails e
      and e.message.contains("A keeper can't give up")
  })
}

test "no request stays open for a leaver or a retired credential, or is saved with a secret" {
  play(() => {
    SmallTeam { lead, kim, ann, bo, vpn } = small_team()
    expect ask(ann, vpn, "Is it still AKIAIOSFODNN7EXAMPLE?") fails e
      and e.message.contains("looks like a secret")
    for engineer in [ann, bo] { ask(engineer, vpn) }
    see_off(lead, ann)
    expect ledger_of(kim, vpn).requests.map(it => it.person.name) == ["Bo"]
    kim.send(Server.keeper.retire(vpn, 1))
    expect ledger_of(kim, vpn).requests.is_empty()
    expect ask(lead, vpn) fails e and e.message == "VPN has been retired."
  })
}

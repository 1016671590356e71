import server/scenarios { anonymous, kill, start }
import ./credentials { listed, make_keeper }
import ./main { play }
import ./people { Actor, first_lead, invited }
import ./ledgers

with scenarios

// Most scenes start from this, in which Kim keeps the VPN's password.
pub data Team { lead: Actor, kim: Actor, ann: Actor, bo: Actor, vpn: Text }

pub fn small_team() -> Team {
  (lead, kim) = (first_lead(), invited("Kim"))
  Team { vpn: listed(lead, "VPN", kim), lead, kim, bo: invited("Bo"), ann: invited("Ann") }
}

// These two act as a keeper whose screen is up to date.
pub fn tell(keeper: Actor, id: Str, people: [Actor]) {
  keeper.send(Server.keeper.hand_over(id, version_of(keeper, id), people.map(it => it.id)))
}

pub fn rotate(keeper: Actor, id: Str) {
  keeper.send(Server.keeper.record_replacement(id, version_of(keeper, id)))
}

fn version_of(anyone: Actor, id: Str) -> Int { anyone.send(Server.credentials.one(id)).version }

pub fn ledger_of(overseer: Actor, id: Str) -> ledgers.Ledger {
  overseer.send(Server.ledgers.one(id)) else panic("they don't oversee it")
}

pub fn known_to(overseer: Actor, id: Str) -> List<Text> {
  ledger_of(overseer, id).knowers.map(it => it.person.name)
}

test "a handover is for one version, and a new version is known only to its keeper" {
  play(() => {
    Team { lead, kim, ann, bo, vpn } = small_team()
    tell(kim, vpn, [ann, bo, ann])
    expect known_to(kim, vpn) == ["Ann", "Bo", "Kim"]
    rotate(kim, vpn)
    expect known_to(lead, vpn) == ["Kim"] and version_of(ann, vpn) == 2
    expect ann.send(Server.ledgers.one(vpn)) is none
  })
}

test "nobody but the keeper records anything: not a lead, a holder or a former keeper" {
  play(() => {
    Team { lead, kim, ann, bo, vpn } = small_team()
    tell(kim, vpn, [ann])
    make_keeper(lead, vpn, bo)
    for call in [
      Server.keeper.hand_over(vpn, 1, [lead.id]),
      Server.keeper.record_replacement(vpn, 1),
      Server.keeper.retire(vpn, 1),
      Server.keeper.restore(vpn),
    ] {
      for other in [lead, kim, ann] {
        expect other.send(call) fails e and e.message == "Only its keeper can do that."
      }

      expect anonymous().send(call) fails e and e.kind is :signed_out
    }

    expect known_to(bo, vpn) == ["Ann", "Bo", "Kim"]
  })
}

test "whatever comes from a screen with another version is refused" {
  play(() => {
    Team { kim, ann, vpn, .. } = small_team()
    rotate(kim, vpn)
    for version in [1, 3] {
      for call in [
        Server.keeper.hand_over(vpn, version, [ann.id]),
        Server.keeper.record_replacement(vpn, version),
        Server.keeper.retire(vpn, version),
      ] {
        expect kim.send(call) fails e and e.message.contains("is at version 2")
      }
    }

    expect known_to(kim, vpn) == ["Kim"]
  })
}

test "a handover to several people is recorded whole or not at all" {
  play(() => {
    Team { kim, ann, vpn, .. } = small_team()
    expect kim.send(Server.keeper.hand_over(vpn, 1, [ann.id, "nobody"])) fails e
      and e.kind is :not_found
    expect tell(kim, vpn, []) fails e and e.message == "Choose who you gave it to."
    expect known_to(kim, vpn) == ["Kim"]
  })
}

test "a retired credential has no version to know, until it's back in use" {
  play(() => {
    Team { kim, ann, bo, vpn, .. } = small_team()
    tell(kim, vpn, [ann])
    kim.send(Server.keeper.retire(vpn, 1))
    expect known_to(kim, vpn).is_empty()
    expect tell(kim, vpn, [bo]) fails e and e.message == "VPN has been retired."
    kim.send(Server.keeper.restore(vpn))
    expect known_to(kim, vpn) == ["Ann", "Kim"]
  })
}

test "a replacement is recorded once, even if the server crashes or its disk fails" {
  play(() => {
    Team { kim, ann, vpn, .. } = small_team()
    same_call = kim.client.with_header("idempotency-key", "first")
    _ = simulate(() => same_call.post_call(Server.keeper.record_replacement(vpn, 1)))
    same_call.send(Server.keeper.record_replacement(vpn, 1))
    tell(kim, vpn, [ann])
    kill()
    start([])
    expect version_of(kim, vpn) == 2 and known_to(kim, vpn) == ["Ann", "Kim"]
  })
}

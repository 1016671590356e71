import server/scenarios { anonymous, kill, start }
import ./ledgers
import ./main { play }
import ./testing/readouts { known_to, version_of }
import ./testing/steps { make_keeper, rotate, tell }
import ./testing/teams { SmallTeam, small_team }

with scenarios

test "a handover is for one version, and a new version is known only to its keeper" {
  play(() => {
    SmallTeam { lead, kim, ann, bo, vpn } = small_team()
    tell(kim, vpn, [ann, bo, ann])
    expect known_to(kim, vpn) == ["Ann", "Bo", "Kim"]
    rotate(kim, vpn)
    expect known_to(lead, vpn) == ["Kim"] and version_of(ann, vpn) == 2
    expect ann.send(Server.ledgers.one(vpn)) is none
  })
}

test "nobody but the keeper records anything: not a lead, a holder or a former keeper" {
  play(() => {
    SmallTeam { lead, kim, ann, bo, vpn } = small_team()
    tell(kim, vpn, [ann])
    make_keeper(lead, vpn, bo)
    for call in [
      Server.keeper.hand_over(vpn, 1, [lead.id]),
      Server.keeper.record_replacement(vpn, 1),
      Server.keeper.retire(vpn, 1),
      Server.keeper.restore(vpn),
    ] {
      for other in [lead, kim, ann] {
        expect other.send(call) fails e and e.message == "Only its keeper can do that."
      }

      expect anonymous().send(call) fails e and e.kind is :signed_out
    }

    expect known_to(bo, vpn) == ["Ann", "Bo", "Kim"]
  })
}

test "whatever comes from a screen with another version is refused" {
  play(() => {
    SmallTeam { kim, ann, vpn, .. } = small_team()
    rotate(kim, vpn)
    for version in [1, 3] {
      for call in [
        Server.keeper.hand_over(vpn, version, [ann.id]),
        Server.keeper.record_replacement(vpn, version),
        Server.keeper.retire(vpn, version),
      ] {
        expect kim.send(call) fails e and e.message.contains("is at version 2")
      }
    }

    expect known_to(kim, vpn) == ["Kim"]
  })
}

test "a handover to several people is recorded whole or not at all" {
  play(() => {
    SmallTeam { kim, ann, vpn, .. } = small_team()
    expect kim.send(Server.keeper.hand_over(vpn, 1, [ann.id, "nobody"])) fails e
      and e.kind is :not_found
    expect tell(kim, vpn, []) fails e and e.message == "Choose who you gave it to."
    expect known_to(kim, vpn) == ["Kim"]
  })
}

test "a retired credential has no version to know, until it's back in use" {
  play(() => {
    SmallTeam { kim, ann, bo, vpn, .. } = small_team()
    tell(kim, vpn, [ann])
    kim.send(Server.keeper.retire(vpn, 1))
    expect known_to(kim, vpn).is_empty()
    expect tell(kim, vpn, [bo]) fails e and e.message == "VPN has been retired."
    kim.send(Server.keeper.restore(vpn))
    expect known_to(kim, vpn) == ["Ann", "Kim"]
  })
}

test "a replacement is recorded once, even if the server crashes or its disk fails" {
  play(() => {
    SmallTeam { kim, ann, vpn, .. } = small_team()
    same_call = kim.client.with_header("idempotency-key", "first")
    _ = simulate(() => same_call.post_call(Server.keeper.record_replacement(vpn, 1)))
    same_call.send(Server.keeper.record_replacement(vpn, 1))
    tell(kim, vpn, [ann])
    kill()
    start([])
    expect version_of(kim, vpn) == 2 and known_to(kim, vpn) == ["Ann", "Kim"]
  })
}

import server/access_test { Customer }
import server/scenarios { anonymous }
import server/two_worlds
import ./departures
import ./history
import ./keeper
import ./main { play }
import ./people
import ./requests
import ./testing/actors { Actor, first_lead, invited }
import ./testing/readouts { ledger_of }
import ./testing/steps { ask, listed, put_in, see_off, tell }
import ./testing/teams { SmallTeam, small_team }

// This fails if an engineer can see or change what's another's, or use what's only for leads. It
// finds each export by itself.
test "each route keeps engineers apart" with scenarios {
  set_time_limit(5m)
  access_test.run(play, set_up_users, [
    :shared("/_calls/reset/*"),
    :shared("/_calls/colleagues/everyone"),
    :shared("/_calls/credentials/list /_calls/credentials/one /_calls/storage/one"),
    // A keeper may store their own credential in any other.
    :shared_input("/_calls/storage/store_in /_calls/storage/take_out", "holder_id"),
    // A keeper may hand their own credential to any colleague.
    :shared_input("/_calls/keeper/hand_over", "people"),
    :shared_input("/_calls/keeper/hand_over_late", "person_id"),
    // Anyone may request any credential in the catalog, and change their mind.
    :shared_input("/_calls/requests/make /_calls/requests/give_up", "id"),
  ])
}

// This plays a scene twice, changing only a secret, and fails if any route then sends an outsider
// something different.
test "only a lead can tell what someone's email address is" with scenarios {
  set_time_limit(5m)
  two_worlds.run(play, worlds => {
    (lead, bo) = (first_lead().client, invited("Bo").client)
    _ = worlds.secretly_either(
      owner: lead,
      outsiders: [bo, anonymous()],
      () => lead.post_call(Server.people.invite("Ann", "ann@example.com", :engineer)),
      () => lead.post_call(Server.people.invite("Ann", "amy@example.com", :engineer)),
    )
  })
}

test "an engineer can't tell who else asked for a credential, knows it or exposed it"
    with scenarios {
  set_time_limit(5m)
  is_bo_a_keeper = each(false, true)
  two_worlds.run(play, worlds => {
    SmallTeam { lead, kim, ann, bo, vpn } = small_team()
    tell(kim, vpn, [bo])

    // Keeping another credential, which Ann also leaves knowing, tells Bo no more about this one.
    if is_bo_a_keeper { tell(bo, listed(lead, "Wi-Fi", bo), [ann]) }
    _ = worlds.secretly(owner: kim.client, outsiders: [bo.client, anonymous()], () => {
      ask(lead, vpn, "For the audit")
      kim.client.post_call(Server.keeper.hand_over(vpn, 1, [ann.id]))
    })

    see_off(lead, ann)
  })
}

test "keeping a credential doesn't tell who on the team knows or wants its holder" with scenarios {
  set_time_limit(5m)
  two_worlds.run(play, worlds => {
    SmallTeam { lead, kim, ann, bo, vpn } = small_team()
    put_in(bo, listed(lead, "Wi-Fi", bo), vpn)
    _ = worlds.secretly(owner: kim.client, outsiders: [bo.client], () => {
      ask(lead, vpn, "For the audit")
      kim.client.post_call(Server.keeper.hand_over(vpn, 1, [ann.id]))
    })
  })
}

// This is called for each of two engineers, on one server.
fn set_up_users(name: Str) -> Customer {
  (lead, engineer, signed_out) = (first_lead(), invited(name), invited("old-{name}").client)
  expect signed_out.post("/_calls/sign_out", "").status() == 204
  leaver = invited("left-{name}", :lead)
  use_each_route(name, lead, engineer)
  Customer {
    people: [engineer.client],
    staff: [lead.client],
    staff_only: [
      "/_calls/people/* /_calls/departures/* /_calls/checklists/* /_calls/invitations/*",
      "/_calls/credentials/* except /_calls/credentials/list /_calls/credentials/one",
    ],
    refused: [(signed_out, "/_calls/account/me")],
    leavers: [(leaver.client, lead.client.new_call(Server.departures.record(leaver.id)))],
  }
}

// These calls only work after others, so the test couldn't find them by itself.
fn use_each_route(name: Str, lead: Actor, engineer: Actor) {
  ask(engineer, listed(lead, "Key for {name}", lead), "Reason of {name}")
  (id, gone) = (listed(lead, "Key of {name}", engineer), invited("gone-{name}"))
  ask(lead, id, "For {name}")
  request = ledger_of(engineer, id).requests[0]
  engineer.send(Server.requests.decline(id, request, "From {name}"))
  tell(engineer, id, [lead])
  engineer.send(Server.requests.end_access(id, lead.id))
  see_off(lead, gone)
  engineer.send(Server.keeper.hand_over_late(id, 1, gone.id))
  safe = listed(lead, "Safe of {name}", engineer)
  put_in(engineer, id, safe)
  _ = engineer.send(Server.history.lines(id))
}

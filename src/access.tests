import server/access_test { Customer }
import server/scenarios { anonymous }
import server/two_worlds
import ./credentials { listed }
import ./keeper { tell }
import ./main { play }
import ./people { first_lead, invited }
import ./departures

// This fails if an engineer can see or change what's another's, or use what's only for leads. It
// finds each export by itself.
test "each route keeps engineers apart" with scenarios {
  set_time_limit(5m)
  access_test.run(play, set_up_users, [
    :shared("/_calls/reset/*"),
    :shared("/_calls/colleagues/everyone"),
    :shared("/_calls/credentials/list /_calls/credentials/one"),
    // A keeper may hand their own credential to any colleague.
    :shared_input("/_calls/keeper/hand_over", "people"),
  ])
}

// This plays a scene twice, changing only a secret, and fails if any route then sends an outsider
// something different.
test "only a lead can tell what someone's email address is" with scenarios {
  set_time_limit(5m)
  two_worlds.run(play, worlds => {
    (lead, bo) = (first_lead().client, invited("Bo").client)
    _ = worlds.secretly_either(
      owner: lead,
      outsiders: [bo, anonymous()],
      () => lead.post_call(Server.people.invite("Ann", "ann@example.com", :engineer)),
      () => lead.post_call(Server.people.invite("Ann", "amy@example.com", :engineer)),
    )
  })
}

// This is called for each of two engineers, on one server.
fn set_up_users(name: Str) -> Customer {
  (lead, engineer, signed_out) = (first_lead(), invited(name), invited("old-{name}").client)
  expect signed_out.post("/_calls/sign_out", "").status() == 204
  tell(engineer, listed(lead, "Key of {name}", engineer), [lead])
  leaver = invited("left-{name}", :lead)
  Customer {
    people: [engineer.client],
    staff: [lead.client],
    staff_only: [
      "/_calls/people/* /_calls/departures/*",
      "/_calls/credentials/* except /_calls/credentials/list /_calls/credentials/one",
    ],
    refused: [(signed_out, "/_calls/account/me")],
    leavers: [(leaver.client, lead.client.new_call(Server.departures.record(leaver.id)))],
  }
}

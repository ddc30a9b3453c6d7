import server/access_test { Customer }
import server/scenarios
import ./account { joined }
import ./houses { elm_street }
import ./main { play }

// This fails if a user can see or change what's another's. It finds each export by itself.
test "each route keeps houses apart" with scenarios {
  set_time_limit(5m)
  access_test.run(play, set_up_house, [
    :shared("/_calls/account/join"),
    :shared("/_calls/reset/*"),
  ])
}

// This is called for each of two hosts, on one server.
fn set_up_house(name: Str) -> Customer {
  (host, signed_out) = (joined(name), joined("old-{name}"))
  expect signed_out.post("/_calls/sign_out", "").status() == 204
  var details = elm_street()
  details.name = "{name}'s house"
  _ = host.send(Server.houses.create(details))
  Customer { people: [host], refused: [(signed_out, "/_calls/account/my_name")] }
}

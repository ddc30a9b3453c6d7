import server/access_test { Customer }
import server/scenarios
import ./account { joined }
import ./household { code_of, elm_street }
import ./main { play }
import ./houses
import ./housemates

// This fails if a user can see or change what's another's. It finds each export by itself.
test "each route keeps houses apart" with scenarios {
  set_time_limit(5m)
  access_test.run(play, set_up_house, [
    :shared("/_calls/account/join"),
    :shared("/_calls/reset/*"),

    // An invitation works for whoever has its link.
    :shared_input("/_calls/housemates/invitation", "code"),
    :shared_input("/_calls/housemates/join", "code"),

    // That includes someone who was removed and is then given a new one. housemates.tests shows
    // that their old one stops working.
    :outlives_removal("/_calls/housemates/invitation"),
    :outlives_removal("/_calls/housemates/join"),
  ])
}

// This is called for each of two hosts, on one server.
fn set_up_house(name: Str) -> Customer {
  (host, signed_out) = (joined(name), joined("old-{name}"))
  expect signed_out.post("/_calls/sign_out", "").status() == 204
  var details = elm_street()
  details.name = "{name}'s house"
  id = host.send(Server.houses.create(details))
  (housemate, leaver) = (joined("mate-{name}"), joined("left-{name}"))
  for person in [housemate, leaver] { _ = person.send(Server.housemates.join(code_of(host, id))) }
  leaver_id = host.send(Server.houses.one(id)).housemates[2].id
  Customer {
    people: [host, housemate],
    leavers: [(leaver, host.new_call(Server.housemates.remove(id, leaver_id)))],
    refused: [(signed_out, "/_calls/account/my_name")],
  }
}

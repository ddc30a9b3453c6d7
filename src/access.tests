import calls { Seen }
import server/access_test { Customer }
import server/scenarios { anonymous }
import server/two_worlds
import ./account { joined }
import ./figures
import ./household { Household, code_of, elm_street }
import ./main { play }
import ./houses
import ./housemates
import ./reset

// This fails if a user can see or change what's another's. It finds each export by itself.
test "each route keeps houses apart" with scenarios {
  set_time_limit(5m)
  access_test.run(play, set_up_house, [
    :shared("/_calls/account/join"),
    :shared("/_calls/reset/*"),

    // An invitation works for whoever has its link.
    :shared_input("/_calls/housemates/invitation", "code"),
    :shared_input("/_calls/housemates/join", "code"),

    // That includes someone who was removed and is then given a new one. housemates.tests shows
    // that their old one stops working.
    :outlives_removal("/_calls/housemates/invitation"),
    :outlives_removal("/_calls/housemates/join"),
  ])
}

// This is called for each of two hosts, on one server.
fn set_up_house(name: Str) -> Customer {
  (host, signed_out) = (joined(name), joined("old-{name}"))
  expect signed_out.post("/_calls/sign_out", "").status() == 204
  var details = elm_street()
  details.name = "{name}'s house"
  id = host.send(Server.houses.create(details))
  (housemate, leaver) = (joined("mate-{name}"), joined("left-{name}"))
  for person in [housemate, leaver] { _ = person.send(Server.housemates.join(code_of(host, id))) }
  host.send(Server.figures.seal(id, Seen.of(details.terms), [150_000, 90_000, 60_000]))
  leaver_id = host.send(Server.houses.one(id)).housemates[2].id
  Customer {
    people: [host, housemate],
    leavers: [(leaver, host.new_call(Server.housemates.remove(id, leaver_id)))],
    refused: [(signed_out, "/_calls/account/my_name")],
  }
}

// This plays a scene twice, changing only Bo's figures, and fails if any route then sends one of
// the others something different.
test "nobody can tell what Bo's figures are before the reveal, not even the host" with scenarios {
  set_time_limit(5m)
  two_worlds.run(play, worlds => {
    home = Household.full()
    outsiders = [home.ann, home.cy, joined("Mal"), anonymous()]
    _ = worlds.secretly_either(
      owner: home.bo,
      outsiders: outsiders,
      () => home.bo.post_call(home.sealing([1150, 1000, 850])),
      () => home.bo.post_call(home.sealing([0, 1, 2999])),
    )

    // Ann guesses right in one world. She takes that back, or Cy's answer would bring the reveal.
    home.ann.send(home.sealing([1150, 1000, 850]))
    _ = home.seen_by(home.ann)
    home.ann.send(Server.figures.take_back(home.id))

    // The test can't make up this call by itself.
    for person in outsiders {
      _ = person.post_call(Server.reset.set_password("a-guess", "a-password"))
    }
  })
}

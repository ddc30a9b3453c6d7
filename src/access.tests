import calls { Edit }
import server/access_test { Customer }
import server/request_search
import server/scenarios { TestClient, anonymous, checkpoint }
import server/two_worlds
import ../share/terms { Details }
import ./account { joined, mailed_code }
import ./figures
import ./household { Household, code_of, elm_street, ids_in, seal_in }
import ./main { play }
import ./houses
import ./housemates
import ./reset

// This fails if a user can see or change what's another's. It finds each export by itself.
test "each route keeps houses apart" with scenarios {
  set_time_limit(5m)
  access_test.run(play, set_up_house, [
    :shared("/_calls/account/join"),
    :shared("/_calls/reset/*"),

    // An invitation works for whoever has its link.
    :shared_input("/_calls/housemates/invitation", "code"),
    :shared_input("/_calls/housemates/join", "code"),

    // That includes someone who was removed and is then given a new one. housemates.tests shows
    // that their old one stops working.
    :outlives_removal("/_calls/housemates/invitation"),
    :outlives_removal("/_calls/housemates/join"),
  ])
}

// This is called for each of two hosts, on one server.
fn set_up_house(name: Str) -> Customer {
  (host, signed_out) = (joined(name), joined("old-{name}"))
  expect signed_out.post("/_calls/sign_out", "").status() == 204
  var details = elm_street()
  details.name = "{name}'s house"
  id = host.send(Server.houses.create(details))
  (housemate, leaver) = (joined("mate-{name}"), joined("left-{name}"))
  for person in [housemate, leaver] { _ = person.send(Server.housemates.join(code_of(host, id))) }
  seal_in(host, id, [150_000, 90_000, 60_000])
  settle_a_flat(host, housemate, details)
  leaver_id = host.send(Server.houses.one(id)).housemates[2].id
  Customer {
    people: [host, housemate],
    leavers: [(leaver, host.new_call(Server.housemates.remove(id, leaver_id)))],
    refused: [(signed_out, "/_calls/account/my_name")],
  }
}

// Takes a second house through an edit, a removal, a confirmation and the reveal, which chance
// would seldom reach.
fn settle_a_flat(host: TestClient, housemate: TestClient, details: Details) {
  id = host.send(Server.houses.create(details))
  var flat = copy details
  flat.terms.rooms = flat.terms.rooms[..2]
  flat.method = :no_envy
  flat.is_rounded = true
  _ = host.send(Server.houses.update(id, Edit.of(details, flat)))
  _ = housemate.send(Server.housemates.join(code_of(host, id)))
  host.send(Server.housemates.remove(id, host.send(Server.houses.one(id)).housemates[1].id))
  seal_in(host, id, [200_000, 100_000])
  _ = housemate.send(Server.housemates.join(code_of(host, id)))
  host.send(Server.figures.confirm(id, ids_in(host, id), :no_envy, shown_rounded: true))
  seal_in(housemate, id, [160_001, 139_999])
}

// This plays a scene twice, changing only Bo's figures, and fails if any route then sends one of
// the others something different.
test "nobody can tell what Bo's figures are before the reveal, not even the host" with scenarios {
  set_time_limit(5m)
  two_worlds.run(play, worlds => {
    home = Household.full()
    outsiders = [home.ann, home.cy, joined("Mal"), anonymous()]
    _ = worlds.secretly_either(
      owner: home.bo,
      outsiders: outsiders,
      () => home.bo.post_call(home.sealing([1150, 1000, 850])),
      () => home.bo.post_call(home.sealing([0, 1, 2999])),
    )

    // Ann guesses right in one world. She takes that back, or Cy's answer would bring the reveal.
    home.ann.send(home.sealing([1150, 1000, 850]))
    _ = home.seen_by(home.ann)
    for person in outsiders { _ = person.post_call(home.confirming()) }
    home.ann.send(home.taking_back(home.ann))
    reset_passwords(outsiders)
  })
}

test "nor can anyone who has the link while a place is free, whatever they and the host then do"
    with scenarios {
  set_time_limit(5m)
  ending = each(Ending.wait, :change_rent, :remove_bo, :delete)
  two_worlds.run(play, worlds => {
    home = Household.without_cy()
    outsiders = [home.ann, home.cy, anonymous()]
    _ = worlds.secretly_either(
      owner: home.bo,
      outsiders: outsiders,
      () => home.bo.post_call(home.sealing([1150, 1000, 850])),
      () => home.bo.post_call(home.sealing([0, 1, 2999])),
    )

    expect home.seen_by(home.bo).own_figures is not none
    for person in outsiders {
      expect person.post_call(Server.housemates.invitation(home.code)).status() == 200
    }

    // Cy comes in, is refused, guesses right in one world, and goes again. In between, the house
    // lacks only Bo's confirmation.
    _ = home.cy.send(Server.housemates.join(home.code))
    expect home.cy.post_call(home.sealing([1150, 1000, 0])).status() == 400
    home.cy.send(home.sealing([1150, 1000, 850]))
    home.ann.send(home.sealing([1000, 1000, 1000]))
    for person in outsiders { _ = person.post_call(home.confirming()) }
    _ = home.cy.send(Server.houses.mine())
    home.cy.send(Server.housemates.leave(home.id))

    // Everyone who is in the house has now answered, but a room has nobody.
    home.ann.send(home.sealing_by(home.ann, [1150, 1000, 850]))
    renamed = Details { ..elm_street(), name: "Oak Lane" }
    _ = home.ann.send(Server.houses.update(home.id, Edit.of(elm_street(), renamed)))
    home.ann.send(Server.housemates.replace_link(home.id))
    bo_id = home.seen_by(home.ann).housemates[1].id
    match ending {
      :wait => {}
      :change_rent => {
        var cheaper = copy renamed
        cheaper.terms.total = 2000
        _ = home.ann.send(Server.houses.update(home.id, Edit.of(renamed, cheaper)))
      }
      :remove_bo => home.ann.send(Server.housemates.remove(home.id, bo_id))
      :delete => home.ann.send(Server.houses.delete(home.id))
    }

    reset_passwords(outsiders)
  })
}

type Ending = wait | change_rent | remove_bo | delete

test "after the reveal, a stranger or someone who left can't tell the figures or the result"
    with scenarios {
  set_time_limit(5m)
  two_worlds.run(play, worlds => {
    (home, di) = (Household.without_cy(), joined("Di"))
    _ = di.send(Server.housemates.join(home.code))
    di.send(Server.housemates.leave(home.id))
    _ = home.cy.send(Server.housemates.join(home.code))
    for person in [home.ann, home.cy] { person.send(home.sealing([1000, 1000, 1000])) }
    outsiders = [di, joined("Mal"), anonymous()]
    _ = worlds.secretly_either(
      owner: home.bo,
      outsiders: outsiders,
      () => home.bo.post_call(home.sealing([1150, 1000, 850])),
      () => home.bo.post_call(home.sealing([0, 1, 2999])),
    )

    expect home.seen_by(home.bo).outcome is not none
    reset_passwords(outsiders)
  })
}

// two_worlds can't make up this call by itself. Each guesses a code, and then one has a real one.
fn reset_passwords(outsiders: [TestClient]) {
  for person in outsiders {
    _ = person.post_call(Server.reset.set_password("a-guess", "a-password"))
  }

  (_, since) = (joined("flo"), checkpoint())
  outsiders[0].send(Server.reset.send_link("flo@example.com"))
  outsiders[0].send(Server.reset.set_password(mailed_code("flo", since), "another-password"))
}

test "a stranger who knows a house's id can do nothing with it, before or after the reveal"
    with scenarios {
  play(() => {
    home = if each(false, true) { Household.revealed() } else { Household.awaiting_cy() }
    (mal, before) = (joined("Mal"), home.seen_by(home.ann))
    replies = [
      mal.post_call(Server.houses.one(home.id)),
      mal.post_call(Server.houses.to_edit(home.id)),
      mal.post_call(Server.houses.update(home.id, Edit.of(elm_street(), elm_street()))),
      mal.post_call(Server.houses.delete(home.id)),
      mal.post_call(Server.housemates.join(home.id)),
      mal.post_call(Server.housemates.leave(home.id)),
      mal.post_call(Server.housemates.remove(home.id, before.housemates[1].id)),
      mal.post_call(Server.housemates.replace_link(home.id)),
      mal.post_call(home.sealing([1000, 1000, 1000])),
      mal.post_call(home.confirming()),
      mal.post_call(Server.figures.take_back(home.id, 0)),
    ]
    expect replies.all(reply => reply.status() == 404) and home.seen_by(home.ann) == before
  })
}

test "no request breaks a rule or gets a 500" (seed: request_search.Seed) with scenarios {
  set_time_limit(5m)
  request_search.run(play, seed, set_up_house)
}

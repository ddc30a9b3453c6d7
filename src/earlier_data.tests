// Houses that earlier builds saved, each in a scene. In each, Ann, Bo and Cy have a decided house
// and a newer one that's open.
import test_tabs { css }
import server/scenarios { TestClient, anonymous, as_user, wait }
import ./account
import ./household {
  Household, by_equal_gain, elm_street, envious_figures, to_the_cent, to_the_dollar, uneven_figures,
}
import ./houses
import ./main { play_from }

with scenarios

const oldest_0: [u8] = embed "earlier_data/before_confirmations/state.0"
const oldest_1: [u8] = embed "earlier_data/before_confirmations/state.1"
const oldest_end: [u8] = embed "earlier_data/before_confirmations/state.end"

// There were no addresses then either. The decided house is `Household.revealed()`. In the other,
// Cy was removed and came back, and then Ann and Bo sealed.
const before_confirmations: [(Str, [u8])] = [
  ("data/state.0", oldest_0),
  ("data/state.1", oldest_1),
  ("data/state.end", oldest_end),
]

const later_0: [u8] = embed "earlier_data/before_methods/state.0"
const later_1: [u8] = embed "earlier_data/before_methods/state.1"
const later_end: [u8] = embed "earlier_data/before_methods/state.end"

// Both houses have `envious_figures`. In the open one, Ann and Bo are ready.
const before_methods: [(Str, [u8])] = [
  ("data/state.0", later_0),
  ("data/state.1", later_1),
  ("data/state.end", later_end),
]

const unrounded_0: [u8] = embed "earlier_data/before_rounding/state.0"
const unrounded_1: [u8] = embed "earlier_data/before_rounding/state.1"
const unrounded_end: [u8] = embed "earlier_data/before_rounding/state.end"

// Both houses have `uneven_figures`. The decided one is under No envy. The open one is under Equal
// gain, and Ann and Bo are ready.
const before_rounding: [(Str, [u8])] = [
  ("data/state.0", unrounded_0),
  ("data/state.1", unrounded_1),
  ("data/state.end", unrounded_end),
]

fn signed_in(name: Str) -> TestClient {
  as_user(name)
    .with_login(anonymous().post_call(Server.account.sign_in("{name}@example.com", "a-password")))
}

// The scene is given the open house, and the decided one.
fn play_on_earlier_data(files: [(Str, [u8])], scene: fn(Household, Household)) {
  play_from(files, () => {
    wait(25h)  // Every scene sends the same idempotency keys, so the saved ones have to expire.
    (ann, bo, cy) = (signed_in("Ann"), signed_in("Bo"), signed_in("Cy"))
    ids = ann.send(Server.houses.mine()).map(house => house.id)
    homes = ids.map(id => Household { id, code: "", ann, bo, cy })
    scene(homes[0], homes[1])
  })
}

test "figures that were sealed earlier are kept, unconfirmed" with test_tabs {
  play_on_earlier_data(before_confirmations, (home, _) => {
    home.cy.send(home.sealing([1000, 1100, 900]))
    expect home.seen_by(home.cy).outcome is none and home.who_is_ready() == ["Cy"]
    ann = home.open(home.ann)
    expect ann.texts(css(".to-confirm li > div"))[1] == "Bo joined before addresses were shown"
    ann.click("Confirm housemates and method")
    home.bo.send(home.confirming())
    expect home.rooms_and_rents(home.cy) == [(0, 130_000), (1, 100_000), (2, 70_000)]
  })
}

test "a decided house stays as it was, and gains no address when someone enters another" {
  play_on_earlier_data(before_confirmations, (_, decided) => {
    _ = decided.bo.send(Server.houses.create(elm_street()))
    expect decided.rooms_and_rents(decided.ann) == [(1, 105_000), (2, 70_000), (0, 125_000)]
    expect decided.seen_by(decided.ann).housemates.all(person => person.address is none)
    expect decided.ann.send(decided.confirming()) fails e and e.kind is :forbidden
  })
}

test "houses from before there were methods use Equal gain, and keep their confirmations"
    with test_tabs {
  play_on_earlier_data(before_methods, (home, decided) => {
    expect decided.method() == :equal_gain and decided.rooms_and_rents(decided.bo) == by_equal_gain
    bo = decided.open(decided.bo)
    expect bo.texts(css("#gains td strong")) == ["$250", "$150", "-$400"]
    expect bo.is_visible("Attic beats your room by $100.") and bo.is_visible("Equal gain")

    expect home.method() == :equal_gain and home.who_is_ready() == ["Ann", "Bo"]
    home.cy.send(home.sealing(envious_figures[2]))
    expect home.rooms_and_rents(home.bo) == by_equal_gain
  })
}

test "houses from before there was rounding keep their cents and their confirmations"
    with test_tabs {
  play_on_earlier_data(before_rounding, (home, decided) => {
    expect decided.rooms_and_rents(decided.bo) == [(0, 106_667), (1, 96_667), (2, 96_666)]
    expect not home.is_rounded() and home.who_is_ready() == ["Ann", "Bo"]
    home.cy.send(home.sealing(uneven_figures[2]))
    expect home.rooms_and_rents(home.bo) == to_the_cent
    for house in [home, decided] {
      expect not house.open(house.bo)
        .screen()
        .lower_ascii()
        .replace("new round", "")
        .contains("round")
    }
  })
}

test "such a house can turn rounding on" {
  play_on_earlier_data(before_rounding, (home, _) => {
    home.set_rounding(true)
    home.cy.send(home.sealing(uneven_figures[2]))
    expect home.who_is_ready() == ["Cy"]
    for person in [home.ann, home.bo] { person.send(home.confirming()) }
    expect home.rooms_and_rents(home.bo) == to_the_dollar
  })
}

test "figures from before sealings were counted can be changed, and then not by an older request" {
  play_on_earlier_data(before_rounding, (home, _) => {
    late = home.taking_back(home.bo)
    home.bo.send(home.sealing_by(home.bo, [500, 1250, 1250]))
    expect home.bo.send(late) fails e and e.message.contains("sealed or taken back")
    expect home.who_is_ready() == ["Ann", "Bo"]
  })
}

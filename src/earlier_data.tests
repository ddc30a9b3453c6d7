// Houses that were saved before there were confirmations or addresses. The last build without them
// wrote earlier_data/, in a scene. Ann, Bo and Cy have two houses there: `Household.revealed()`,
// and a newer one in which Cy was removed and came back, and then Ann and Bo sealed.
import test_tabs { css }
import server/scenarios { TestClient, anonymous, as_user, wait }
import ./account
import ./household { Household, elm_street }
import ./houses
import ./main { play_from }

with scenarios

const first_log: [u8] = embed "earlier_data/state.0"
const second_log: [u8] = embed "earlier_data/state.1"
const end_mark: [u8] = embed "earlier_data/state.end"

fn signed_in(name: Str) -> TestClient {
  as_user(name)
    .with_login(anonymous().post_call(Server.account.sign_in("{name}@example.com", "a-password")))
}

// The scene is given the open house, and the decided one.
fn play_on_earlier_data(scene: fn(Household, Household)) {
  files: [(Str, [u8])] = [
    ("data/state.0", first_log),
    ("data/state.1", second_log),
    ("data/state.end", end_mark),
  ]
  play_from(files, () => {
    wait(25h)  // Every scene sends the same idempotency keys, so the saved ones have to expire.
    (ann, bo, cy) = (signed_in("Ann"), signed_in("Bo"), signed_in("Cy"))
    ids = ann.send(Server.houses.mine()).map(house => house.id)
    homes = ids.map(id => Household { id, code: "", ann, bo, cy })
    scene(homes[0], homes[1])
  })
}

test "figures that were sealed earlier are kept, unconfirmed" with test_tabs {
  play_on_earlier_data((home, _) => {
    home.cy.send(home.sealing([1000, 1100, 900]))
    expect home.seen_by(home.cy).outcome is none and home.who_is_ready() == ["Cy"]
    ann = home.open(home.ann)
    expect ann.texts(css(".to-confirm li > div"))[1] == "Bo joined before addresses were shown"
    ann.click("Confirm these housemates")
    home.bo.send(home.confirming())
    expect home.rooms_and_rents(home.cy) == [(0, 130_000), (1, 100_000), (2, 70_000)]
  })
}

test "a decided house stays as it was, and gains no address when someone enters another" {
  play_on_earlier_data((_, decided) => {
    _ = decided.bo.send(Server.houses.create(elm_street()))
    expect decided.rooms_and_rents(decided.ann) == [(1, 105_000), (2, 70_000), (0, 125_000)]
    expect decided.seen_by(decided.ann).housemates.all(person => person.address is none)
    expect decided.ann.send(decided.confirming()) fails e and e.kind is :forbidden
  })
}

// Nobody confirms a change of people or method before they've been told of it.
import test_tabs { BrowserTab, css }
import server/scenarios { TestClient, wait }
import ./account { joined_as }
import ./household { Household, code_of, ids_in, seal_in, to_the_cent }
import ./housemates
import ./main { play }

with scenarios, test_tabs

const people_changed = "The people in the house have changed."
const method_changed = "The method has changed."

fn remove_cy(home: Household) {
  home.ann.send(Server.housemates.remove(home.id, ids_in(home.ann, home.id)[2]))
}

fn let_in_another_cy(home: Household) -> TestClient {
  namesake = joined_as("Cy", mailbox: "cy.smith")
  _ = namesake.send(Server.housemates.join(code_of(home.ann, home.id)))
  namesake
}

fn others_seal(home: Household, cy: TestClient) {
  seal_in(home.ann, home.id, [120_000, 90_000, 90_000])
  seal_in(cy, home.id, [80_000, 110_000, 110_000])
}

// Bo sealed before Cy joined.
fn sealed_early() -> Household {
  home = Household.without_cy()
  seal_in(home.bo, home.id, [130_000, 120_000, 50_000])
  _ = home.cy.send(Server.housemates.join(home.code))
  home
}

fn says(tab: BrowserTab, words: Str) -> Bool { tab.has_text(css("body"), words) }

test "a namesake who comes in behind the last warning stops a press, and Bo keeps his figures" {
  play(() => {
    home = Household.full()
    others_seal(home, home.cy)
    bo = home.open(home.bo)
    bo.type("Your figure for Attic", "1300")
    bo.type("Your figure for Garden", "1200")
    bo.click("Seal my figures")
    remove_cy(home)
    namesake = let_in_another_cy(home)
    wait(3s)
    bo.click("Seal and reveal")
    expect says(bo, people_changed) and home.who_is_ready().is_empty()

    wait(3s)
    bo.click("Seal my figures")
    others_seal(home, namesake)
    expect home.rooms_and_rents(home.bo) == to_the_cent
  })
}

test "going by way of Change them doesn't get past the stop" {
  play(() => {
    (home, message) = (sealed_early(), each(people_changed, method_changed))
    bo = home.open(home.bo)
    if message == people_changed {
      remove_cy(home)
      _ = let_in_another_cy(home)
    } else {
      home.change_to(:no_envy)
    }

    wait(3s)
    bo.click("Change them")
    bo.click("Seal my figures")
    expect says(bo, message) and home.who_is_ready().is_empty()
    bo.click("Seal my figures")
    expect home.who_is_ready() == ["Bo"]
  })
}

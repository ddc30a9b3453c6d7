// What removing a housemate does to the others' figures and confirmations.
import tasks
import test_tabs { css }
import server/scenarios { wait }
import ./account { joined }
import ./household { Household, code_of, cys_figures }
import ./housemates
import ./main { play }

with scenarios, test_tabs

// Ann removes Cy, and answers in her place from a second account.
fn stand_in_for_cy(home: Household) {
  second_account = joined("Mal")
  home.ann.send(Server.housemates.remove(home.id, home.seen_by(home.ann).housemates[2].id))
  _ = second_account.send(Server.housemates.join(code_of(home.ann, home.id)))
  tab = home.open(second_account)
  tab.click("Seal my figures")
  if tab.is_visible("Seal and reveal") { tab.click("Seal and reveal") }
}

test "the host can't open sealed figures by standing in for someone who hasn't answered" {
  play(() => {
    home = Household.awaiting_cy()
    stand_in_for_cy(home)
    expect home.seen_by(home.ann).outcome is none
    expect home.who_has_answered() == ["Ann", "Bo", "Mal"] and home.who_is_ready() == ["Mal"]
  })
}

test "figures that are on their way when someone is removed are sealed, but unconfirmed" {
  play(() => {
    home = Household.full()
    bo = home.open(home.bo)
    bo.set_network(:late_request(5s))
    bo.click("Seal my figures")
    stand_in_for_cy(home)
    wait(20s)
    expect home.who_has_answered() == ["Bo", "Mal"] and home.who_is_ready() == ["Mal"]
    bo.click("Confirm housemates and method")
    expect bo.has_text(css("body"), "The people in the house have changed.")
    expect home.who_is_ready() == ["Mal"]
    bo.click("Confirm housemates and method")
    wait(20s)
    expect home.who_is_ready() == ["Bo", "Mal"]
  })
}

test "someone who is typing during a removal is stopped once, and keeps what they typed" {
  play(() => {
    home = Household.full()
    bo = home.open(home.bo)
    bo.type("Your figure for Attic", "2000")
    stand_in_for_cy(home)
    wait(5s)
    bo.click("Seal my figures")
    expect home.seen_by(home.bo).own_figures is none
    expect bo.has_text(css("body"), "The people in the house have changed.")
    wait(5s)
    bo.click("Seal my figures")
    expect home.seen_by(home.bo).own_figures == some([200_000, 50_000, 50_000])
  })
}

test "a removal that crosses with the last answer either leaves nobody ready or is too late" {
  play(() => {
    home = Household.awaiting_cy()
    removal = Server.housemates.remove(home.id, home.seen_by(home.ann).housemates[1].id)
    racers = [(home.ann, removal), (home.cy, home.sealing(cys_figures))]
    simulate(only: [], () => {
      replies = tasks.map_index(2, i => racers[i].0.post_call(racers[i].1))
      if replies[0].status() == 200 {
        expect home.who_has_answered() == ["Ann", "Cy"] and home.who_is_ready().is_empty()
      } else {
        expect replies[0].status() == 403 and home.seen_by(home.bo).outcome is not none
      }
    })
  })
}

// What removing a housemate does to the others' figures.
import tasks
import test_tabs { css }
import server/scenarios { wait }
import ./account { joined }
import ./household { Household, code_of, cys_figures }
import ./housemates
import ./main { play }

with scenarios, test_tabs

// Ann removes Cy, and answers in her place from a second account.
fn stand_in_for_cy(home: Household) {
  second_account = joined("Mal")
  home.ann.send(Server.housemates.remove(home.id, home.seen_by(home.ann).housemates[2].id))
  _ = second_account.send(Server.housemates.join(code_of(home.ann, home.id)))
  tab = home.open(second_account)
  tab.click("Seal my figures")
  if tab.is_visible("Seal and reveal") { tab.click("Seal and reveal") }
}

test "the host can't open sealed figures by standing in for someone who hasn't answered" {
  play(() => {
    home = Household.awaiting_cy()
    stand_in_for_cy(home)
    expect home.seen_by(home.ann).outcome is none
    expect home.who_has_answered() == ["Mal"]
  })
}

test "figures that are on their way when someone is removed aren't sealed" {
  play(() => {
    home = Household.full()
    bo = home.open(home.bo)
    bo.set_network(:late_request(5s))
    bo.click("Seal my figures")
    stand_in_for_cy(home)
    wait(20s)
    expect home.who_has_answered() == ["Mal"]
    expect bo.has_text(css("body"), "The host has removed a housemate.")
  })
}

test "after a removal, the others are told why their figures have gone, and answer again" {
  play(() => {
    home = Household.awaiting_cy()
    stand_in_for_cy(home)
    for person in [home.ann, home.bo] {
      tab = home.open(person)
      expect tab.has_text(css(".alert"), "A housemate was removed on Mar 1, 2027")
      tab.click("Seal my figures")
      if tab.is_visible("Seal and reveal") { tab.click("Seal and reveal") }
    }

    expect home.rooms_and_rents(home.bo) == [(0, 100_000), (1, 100_000), (2, 100_000)]
  })
}

test "someone who is typing during a removal is stopped once, and keeps what they typed" {
  play(() => {
    home = Household.full()
    bo = home.open(home.bo)
    bo.type("Your figure for Attic", "2000")
    stand_in_for_cy(home)
    wait(5s)
    bo.click("Seal my figures")
    expect home.seen_by(home.bo).own_figures is none
    wait(5s)
    bo.click("Seal my figures")
    expect home.seen_by(home.bo).own_figures == some([200_000, 50_000, 50_000])
  })
}

test "a removal that crosses with the last answer either clears every figure or is too late" {
  play(() => {
    home = Household.awaiting_cy()
    removal = Server.housemates.remove(home.id, home.seen_by(home.ann).housemates[1].id)
    racers = [(home.ann, removal), (home.cy, home.sealing(cys_figures))]
    simulate(only: [], () => {
      replies = tasks.map_index(2, i => racers[i].0.post_call(racers[i].1))
      if replies[0].status() == 200 {
        expect replies[1].contains("has removed a housemate") and home.who_has_answered().is_empty()
      } else {
        expect replies[0].status() == 403 and home.seen_by(home.bo).outcome is not none
      }
    })
  })
}

// What removing a housemate does to the others' figures.
import test_tabs
import server/scenarios { wait }
import ./account { joined }
import ./household { Household, code_of }
import ./housemates
import ./main { play }

with scenarios, test_tabs

// Ann removes Cy, and answers in her place from a second account.
fn stand_in_for_cy(home: Household) {
  second_account = joined("Mal")
  home.ann.send(Server.housemates.remove(home.id, home.seen_by(home.ann).housemates[2].id))
  _ = second_account.send(Server.housemates.join(code_of(home.ann, home.id)))
  tab = home.open(second_account)
  tab.click("Seal my figures")
  if tab.is_visible("Seal and reveal") { tab.click("Seal and reveal") }
}

test "the host can't open sealed figures by standing in for someone who hasn't answered" {
  play(() => {
    home = Household.awaiting_cy()
    stand_in_for_cy(home)
    expect home.seen_by(home.ann).outcome is none
    expect home.who_has_answered() == ["Mal"]
  })
}

test "figures that are on their way when someone is removed aren't sealed" {
  play(() => {
    home = Household.full()
    bo = home.open(home.bo)
    bo.set_network(:late_request(5s))
    bo.click("Seal my figures")
    stand_in_for_cy(home)
    wait(20s)
    expect home.who_has_answered() == ["Mal"]
  })
}

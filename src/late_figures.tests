// A request that was held up never undoes what its sender has done since.
import test_tabs { BrowserTab, css }
import server/scenarios { becomes_true, wait }
import ../share/terms { Cents }
import ./household { Household, uneven_figures }
import ./main { play }

with scenarios

const overtaken = "You've sealed or taken back your figures since this page last saw them"

// Ann has sealed.
fn awaiting_bo() -> Household { Household.under(:equal_gain, uneven_figures[..1]) }

fn device(home: Household, name: Str) -> BrowserTab {
  home.bo.open_tab("/houses/{home.id}", browser: name)
}

fn seal_on(tab: BrowserTab, dollars: [Int]) {
  if tab.is_visible("Change them") { tab.click("Change them") }
  for position, room in ["Attic", "Garden", "Box"] {
    tab.type("Your figure for {room}", "{dollars[position]}")
  }

  tab.click("Seal my figures")
}

test "figures that were held up on a phone don't replace a laptop's, or undo their taking back"
    with test_tabs {
  play(() => {
    home = awaiting_bo()
    phone = device(home, "phone")
    phone.set_network(:late_request(20s))
    seal_on(phone, [2000, 500, 500])
    phone.close()

    (laptop, is_taken_back) = (device(home, "laptop"), each(false, true))
    seal_on(laptop, [500, 1250, 1250])
    if is_taken_back { laptop.click("Take them back") }
    wait(1m)
    home.cy.send(home.sealing(uneven_figures[2]))
    if is_taken_back {
      expect home.who_has_answered() == ["Ann", "Cy"]
    } else {
      expect home.rooms_and_rents(home.bo) == [(0, 101_667), (1, 106_667), (2, 91_666)]
    }
  })
}

test "a page that's still open says why it was refused, and its next press counts" with test_tabs {
  play(() => {
    home = awaiting_bo()
    (phone, is_taking_back) = (device(home, "phone"), each(false, true))
    if is_taking_back { seal_on(phone, [2000, 500, 500]) }
    phone.set_network(:lost_request(3))
    if is_taking_back { phone.click("Take them back") } else { seal_on(phone, [2000, 500, 500]) }

    seal_on(device(home, "laptop"), [500, 1250, 1250])
    expect becomes_true(30s, () => phone.has_text(css("body"), overtaken))
    expect home.seen_by(home.bo).own_figures == some([50_000, 125_000, 125_000])
    expect home.who_is_ready() == ["Ann", "Bo"]

    wait(5s)
    phone.click("Take them back")
    expect home.who_has_answered() == ["Ann"]
  })
}

test "one device changes the figures again and again with no stop, even if a reply is lost"
    with test_tabs {
  play(() => {
    home = awaiting_bo()
    phone = device(home, "phone")
    for attic in [1000, 1100, 1200] {
      if attic == 1100 { phone.set_network(each(:ok, :lost_reply(1), :repeat(5s))) }
      seal_on(phone, [attic, 2000 - attic, 1000])
      expect becomes_true(10s, () => phone.is_visible("Your figures are sealed"))
      expect home.seen_by(home.bo).own_figures?.first() == Cents(attic * 100)
    }

    wait(1m)
    expect home.seen_by(home.bo).own_figures == some([120_000, 80_000, 100_000])
    expect not phone.has_text(css("body"), overtaken) and home.who_is_ready() == ["Ann", "Bo"]
  })
}

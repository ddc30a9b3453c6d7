import calls { Edit }
import test_tabs { css }
import server/scenarios { becomes_true, wait }
import ./household { Household, anns_figures, bos_figures, cys_figures, elm_street, seal_in }
import ./housemates
import ./houses
import ./main { play }

with scenarios

test "a housemate gives their figures, changes them and takes them back" {
  play(() => {
    home = Household.full()
    home.bo.send(home.sealing(bos_figures))
    expect home.who_has_answered() == ["Bo"] and home.seen_by(home.ann).own_figures is none
    home.bo.send(home.sealing_by(home.bo, [0, 0, 3000]))
    expect home.seen_by(home.bo).own_figures == some([0, 0, 300_000])
    home.bo.send(home.taking_back(home.bo))
    expect home.who_has_answered().is_empty()
  })
}

test "figures are refused unless there's one for each room, and they make the total" {
  play(() => {
    home = Household.full()
    wrong: List<List<Int>> = [
      [],
      [1500, 1500],
      [1000, 1000, 999],
      [1000, 1000, 1001],
      [0, 0, 0, 3000],
    ]
    for dollars in wrong {
      expect home.bo.send(home.sealing(dollars)) fails e
        and e.message.contains("add up to the total")
    }
  })
}

test "a figure below zero is refused, even if they all make the total" {
  play(() => {
    home = Household.full()
    for (figures, status) in [("[-100, 100, 300000]", 400), ("[0, 0, 300000]", 200)] {
      body: Text = `{"id": "`
        + home.id
        + `", "seen": `
        + terms_as_json
        + `, "shown_revision": 0, "shown_ids": [], "shown_method": "equal_gain"`
        + `, "shown_rounded": false, "figures": `
        + figures
        + "}"
      expect home.bo.post("/_calls/figures/seal", body).status() == status
    }
  })
}

const terms_as_json = `{"total": 3000, "currency": "usd", "rooms": [`
  + `{"id": 1, "name": "Attic", "note": "Skylight and its own shower"},`
  + `{"id": 2, "name": "Garden", "note": "Opens onto the patio, next to the kitchen"},`
  + `{"id": 3, "name": "Box", "note": ""}]}`

test "someone who leaves loses their figures, and can't give more" {
  play(() => {
    home = Household.full()
    home.ann.send(home.sealing(anns_figures))
    home.cy.send(home.sealing(cys_figures))
    home.cy.send(Server.housemates.leave(home.id))
    expect home.cy.send(home.sealing(cys_figures)) fails e and e.kind is :not_found
    _ = home.cy.send(Server.housemates.join(home.code))
    expect home.who_has_answered() == ["Ann"]
  })
}

// ## Through the page

test "blank rooms share what's left, and what's drawn is what's sealed" with test_tabs {
  play(() => {
    home = Household.without_cy()
    (ann, bo) = (home.open(home.ann), home.open(home.bo))
    expect bo.texts(css(".floor .amount")) == ["$1,000", "$1,000", "$1,000"]
    bo.type("Slider for Attic", "140000")
    expect bo.value("Your figure for Attic") == "1400"
    expect bo.texts(css(".floor .amount")) == ["$1,400", "$800", "$800"]
    bo.type("Your figure for Box", "649.5")
    expect bo.texts(css(".floor .amount")) == ["$1,400", "$950.50", "$649.50"]
    expect bo.attribute("Your figure for Garden", "placeholder") == "950.50"
    bo.click("Seal my figures")

    expect home.seen_by(home.bo).own_figures == some([140_000, 95_050, 64_950])
    expect bo.has_text(css(".sealed"), "Waiting for Ann and 1 more to join.")
    expect not bo.screen().contains("1,400")
    bo.click("Show them")
    expect bo.texts(css(".floor .amount")) == ["$1,400", "$950.50", "$649.50"]
    expect becomes_true(
      2s,
      () => ann.texts(css(".housemates .status")) == ["Still thinking", "Yet to confirm"],
    )

    // A place is still free, so Ann isn't told that hers is the last answer.
    ann.click("Seal my figures")
    expect ann.has_text(css(".sealed"), "Waiting for 1 more to join.")
  })
}

test "figures that miss the total can't be sealed until they're mended" with test_tabs {
  play(() => {
    home = Household.full()
    home.ann.send(home.sealing([1000, 1000, 1000]))
    tab = home.open(home.ann)
    tab.click("Change them")
    mistakes = [
      ("999.99", "$0.01 still to place"),
      ("-5", "Write each figure as an amount, such as 850 or 850.50"),
      ("2000", "$1,000 over the total"),
    ]
    for (typed, message) in mistakes {
      tab.type("Your figure for Attic", typed)
      expect tab.is_visible(message) and tab.is_disabled("Seal my figures")
    }

    tab.click("Scale to fit")
    tab.click("Seal my figures")
    expect home.seen_by(home.ann).own_figures == some([150_000, 75_000, 75_000])
    tab.click("Take them back")
    expect tab.value("Your figure for Attic") == "" and home.who_has_answered().is_empty()
  })
}

test "1.200 isn't taken for 1.20, and the form says how to write it" with test_tabs {
  play(() => {
    home = Household.full()
    var in_euros = elm_street()
    in_euros.terms.currency = :eur
    _ = home.ann.send(Server.houses.update(home.id, Edit.of(elm_street(), in_euros)))
    seal_in(home.ann, home.id, [120_000, 90_000, 90_000])
    seal_in(home.cy, home.id, [80_000, 110_000, 110_000])
    bo = home.open(home.bo)
    bo.type("Your figure for Attic", "1.200")
    bo.type("Your figure for Garden", "1.000")
    expect bo.texts(css(".balance .status"))
      == ["Write each figure as an amount, such as 850 or 850.50"]
    expect bo.has_text(css(".balance"), "at most two digits after the point")
    bo.press_in("Your figure for Garden", "enter")
    expect bo.is_disabled("Seal my figures") and not bo.is_visible("Seal and reveal")
    expect home.who_has_answered() == ["Ann", "Cy"]

    bo.type("Your figure for Garden", "1000.00")
    for typed in ["1200.5", "1200.50"] {
      bo.type("Your figure for Attic", typed)
      expect bo.texts(css(".floor .amount")) == ["€1,200.50", "€1,000", "€799.50"]
      expect bo.texts(css(".balance")) == ["Adds up to €3,000"]
    }

    bo.type("Your figure for Attic", "1200")
    bo.press("enter")
    bo.click("Seal and reveal")
    expect home.rooms_and_rents(home.bo) == [(0, 110_000), (1, 90_000), (2, 100_000)]
  })
}

test "a change that arrives just after the reveal is refused, and its sender is told"
    with test_tabs {
  play(() => {
    home = Household.awaiting_cy()
    tab = home.open(home.bo)
    tab.click("Change them")
    tab.click("Start over")
    tab.set_network(:late_request(2s))
    tab.click("Seal my figures")
    home.cy.send(home.sealing(cys_figures))
    expect becomes_true(10s, () => tab.has_text(css("body"), "so nothing can change now"))
    expect becomes_true(10s, () => tab.texts(css(".own-share dd")) == ["Box", "$700"])
  })
}

test "the last answer brings the result and no error, whatever the network does" with test_tabs {
  play(() => {
    home = Household.awaiting_cy()
    tab = home.open(home.cy)
    tab.type("Your figure for Attic", "1400")
    tab.click("Seal my figures")
    tab.set_network(each(:lost_request(1), :lost_reply(1), :repeat(5s)))
    tab.click("Seal and reveal")
    wait(45s)
    expect tab.texts(css(".own-share dd")) == ["Attic", "$1,250"]
    expect not tab.screen().contains("nothing can change")
  })
}

test "figures that are being typed aren't stored, and go at a sign-out" with test_tabs {
  play(() => {
    home = Household.full()
    tab = home.open(home.bo)
    tab.type("Your figure for Attic", "1234.56")
    wait(5s)
    tab.reload()
    expect tab.value("Your figure for Attic") == ""
    tab.type("Your figure for Attic", "1234.56")
    tab.click("Account menu")
    tab.click("Sign out")
    expect tab.is_visible("Sign in") and not tab.screen().contains("234.56")
  })
}

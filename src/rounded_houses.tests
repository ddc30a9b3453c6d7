// Rounding goes with the method, so a rent is only rounded if its payer confirmed that.
import calls { Edit }
import tasks
import test_tabs { BrowserTab, css, open_tab }
import server/scenarios { TestClient, becomes_true, wait }
import ../share/terms { Method }
import ./account { joined }
import ./household { Household, code_of, elm_street, to_the_cent, to_the_dollar, uneven_figures }
import ./houses
import ./main { play }

with scenarios

test "the rents are rounded just if the house asks for it, under either method" {
  play(() => {
    (method, is_rounded, expected) = each<(Method, Bool, List<(Int, Int)>)>(
      (:equal_gain, false, to_the_cent),
      (:equal_gain, true, to_the_dollar),
      (:no_envy, true, [(0, 106_700), (1, 96_700), (2, 96_600)]),
    )
    home = Household.under(method, uneven_figures, is_rounded: is_rounded)
    expect home.rooms_and_rents(home.bo) == expected
  })
}

test "turning rounding on keeps the figures, and everyone has to confirm it" {
  play(() => {
    home = Household.under(:equal_gain, uneven_figures[..2])
    (late_figures, late_confirmation) =
      (home.sealing_by(home.bo, uneven_figures[1]), home.confirming())
    expect home.bo.send(home.setting_rounding(true)) fails e and e.kind is :forbidden
    home.set_rounding(true)
    expect home.who_has_answered() == ["Ann", "Bo"] and home.who_is_ready().is_empty()
    expect home.bo.send(late_confirmation) fails e and e.message.contains("The method has changed.")
    home.bo.send(late_figures)
    home.cy.send(home.sealing(uneven_figures[2]))
    expect home.who_is_ready() == ["Cy"]
    for person in [home.ann, home.bo] {
      expect home.seen_by(person).outcome is none
      person.send(home.confirming())
    }

    expect home.ann.send(home.setting_rounding(false)) fails e and e.kind is :forbidden
    expect home.is_rounded() and home.rooms_and_rents(home.bo) == to_the_dollar
  })
}

test "turning rounding off either stops the last confirmation, or is too late" {
  play(() => {
    home = Household.under(:equal_gain, uneven_figures[..2], is_rounded: true)
    racers = [
      home.ann.new_call(home.setting_rounding(false)),
      home.cy.new_call(home.sealing(uneven_figures[2])),
    ]
    simulate(only: [], () => {
      replies = tasks.map_index(2, i => racers[i].send())
      if replies[0].status() == 200 {
        expect home.seen_by(home.ann).outcome is none and home.who_is_ready().is_empty()
        expect home.who_has_answered() == ["Ann", "Bo", "Cy"]
      } else {
        expect replies[0].status() == 403 and home.rooms_and_rents(home.cy) == to_the_dollar
      }
    })
  })
}

// No Details can be made with both, so the calls are written out.
fn details_as_json(total: Str, is_rounded: Bool) -> Text {
  `{"name": "Oak Lane", "is_rounded": `
    + "{is_rounded}"
    + `, "terms": {"rooms": [{"id": 1, "name": "Loft"}, {"id": 2, "name": "Den"}], "total": `
    + total
    + "}}"
}

test "the server refuses rounding with a total that has cents, whatever the page does" {
  play(() => {
    ann = joined("Ann")
    is_rounded = each(false, true)
    details = details_as_json("3000.50", is_rounded)
    reply = ann.post("/_calls/houses/create", `{"details": ` + details + "}")
    expect reply.status() == if is_rounded { 400 } else { 200 }
    expect ann.send(Server.houses.mine()).size == if is_rounded { 0 } else { 1 }
  })
}

// ## Through the page

const box = css("[type=checkbox]")
const confirm_button = "Confirm housemates and method"
const rounded_line = "The method is Equal gain with rounded rents. Everyone gets the same off their own figure, to within a cent, though you may prefer another room at its rent. Each rent then goes up or down to a whole amount, unless that would make someone pay more than they said."

const total_has_cents =
  "The rents can't be rounded while the total has cents, since they wouldn't add up to it."

fn new_house_form(host: TestClient, total: Str) -> BrowserTab {
  tab = host.open_tab("/new")
  tab.type("Name of the house", "Oak Lane")
  tab.type("Total rent", total)
  tab.type("Name of room 1", "Loft")
  tab.type("Name of room 2", "Den")
  tab
}

test "the host ticks the box, and the invitation, the house and the figures' form say so"
    with test_tabs {
  play(() => {
    ann = joined("Ann")
    tab = new_house_form(ann, "3000")
    expect not tab.is_checked(box)
    tab.click(box)
    tab.click("Create house")
    expect tab.texts(css("header .method, form .method")) == [rounded_line, rounded_line]
    code = code_of(ann, ann.send(Server.houses.mine())[0].id)
    expect open_tab("/join/{code}").is_visible(rounded_line)
  })
}

test "a house can't be set up with the box on and cents in its total" with test_tabs {
  play(() => {
    ann = joined("Ann")
    tab = new_house_form(ann, "3000.50")
    tab.click(box)
    tab.click("Create house")
    expect tab.is_visible(total_has_cents) and ann.send(Server.houses.mine()).is_empty()

    // Either can give way.
    total = each("$3,000.50", "$3,000")
    if total == "$3,000" { tab.type("Total rent", "3000") } else { tab.click(box) }
    tab.click("Create house")
    expect tab.is_visible("{total} for 2 bedrooms")
  })
}

test "nor can the total be given cents while it's on" with test_tabs {
  play(() => {
    home = Household.under(:equal_gain, uneven_figures[..2], is_rounded: true)
    tab = home.open(home.ann)
    tab.click("Edit house")
    tab.type("Total rent", "3000.50")
    tab.click("Save")
    expect tab.is_visible(total_has_cents) and home.who_is_ready() == ["Ann", "Bo"]
    tab.click(box)
    tab.click("Save")
    expect tab.is_visible("$3,000.50 for 3 bedrooms") and not home.is_rounded()
  })
}

test "the host is warned, and those who were ready are told why they have to confirm"
    with test_tabs {
  play(() => {
    home = Household.under(:equal_gain, uneven_figures[..2])
    (ann, bo) = (home.open(home.ann), home.open(home.bo))
    ann.click("Edit house")
    ann.click(box)
    expect ann.has_text(css(".alert"), "withdraws every confirmation, including yours")
    ann.click("Save")
    home.cy.send(home.sealing(uneven_figures[2]))
    wait(5s)
    for tab in [ann, bo] {
      expect tab.has_text(
        css(".confirming .alert"),
        "The method was changed to Equal gain with rounded rents on Mar 1, 2027",
      )
      expect tab.texts(css(".confirming .method")) == [rounded_line]
      tab.click(confirm_button)
    }

    expect bo.has_text(css("dialog"), "sets the rents by Equal gain with rounded rents, for good.")
    bo.click("Confirm and reveal")
    expect home.rooms_and_rents(home.bo) == to_the_dollar
  })
}

test "a change of rounding stops the next press of Seal once, even if it's changed back"
    with test_tabs {
  play(() => {
    home = Household.full()
    bo = home.open(home.bo)
    for is_rounded in [true, false][..each(1, 2)] {
      home.set_rounding(is_rounded)
      wait(5s)
    }

    bo.click("Seal my figures")
    expect bo.is_visible("The method has changed. Look again before you go on.")
    expect home.who_has_answered().is_empty()
    bo.click("Seal my figures")
    expect home.who_is_ready() == ["Bo"]
  })
}

test "a confirmation that crosses with a change of rounding is refused, and the next counts"
    with test_tabs {
  play(() => {
    is_rounded = each(false, true)
    home = Household.under(:equal_gain, uneven_figures[..2], is_rounded: is_rounded)
    home.set_rounding(not is_rounded)
    bo = home.open(home.bo)
    bo.set_network(:late_request(5s))
    bo.click(confirm_button)
    home.set_rounding(is_rounded)
    expect becomes_true(10s, () => bo.has_text(css("body"), "The method has changed."))
    expect home.who_is_ready().is_empty()
    bo.set_network(:ok)
    wait(10s)
    bo.click(confirm_button)
    expect home.who_is_ready() == ["Bo"]
  })
}

test "the copied result says that the rents are rounded, and a new round starts with the box on"
    with test_tabs {
  play(() => {
    home = Household.under(:equal_gain, uneven_figures, is_rounded: true)
    bo = home.open(home.bo)
    bo.click("Copy the result")
    expect bo.copied()
      == "Elm Street\nAttic: Ann pays $1,034\nGarden: Bo pays $1,033\nBox: Cy pays $933\nTotal: $3,000\nMethod: Equal gain with rounded rents"
    bo.click("Start a new round")
    expect bo.is_checked(box)
    bo.click("Create house")
    expect bo.texts(css("form .method")) == [rounded_line]
  })
}

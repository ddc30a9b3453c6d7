// A rent is only ever set by the method that its payer confirmed.
import calls { Edit }
import tasks
import test_tabs { css, open_tab }
import server/scenarios { becomes_true, wait }
import ../share/terms { Method }
import ./account { joined }
import ./household { Household, by_equal_gain, by_no_envy, code_of, elm_street, envious_figures }
import ./housemates
import ./houses
import ./main { play }

with scenarios

test "a change of method keeps everyone's figures, and they confirm again, even if it's changed back" {
  play(() => {
    home = Household.under(:equal_gain, envious_figures[..2])
    home.change_to(:equal_gain)
    expect home.who_is_ready() == ["Ann", "Bo"]
    home.change_to(:no_envy)
    is_changed_back = each(false, true)
    if is_changed_back { home.change_to(:equal_gain) }
    expect home.who_has_answered() == ["Ann", "Bo"] and home.who_is_ready().is_empty()

    home.cy.send(home.sealing(envious_figures[2]))
    for person in [home.ann, home.bo] {
      expect home.seen_by(person).outcome is none
      person.send(home.confirming())
    }

    expect home.rooms_and_rents(home.bo) == if is_changed_back { by_equal_gain } else { by_no_envy }
  })
}

test "only the host changes the method, and only until the reveal" {
  play(() => {
    home = Household.under(:no_envy, envious_figures[..2])
    expect home.bo.send(home.changing_to(:equal_gain)) fails e and e.kind is :forbidden
    home.cy.send(home.sealing(envious_figures[2]))
    expect home.ann.send(home.changing_to(:equal_gain)) fails e and e.kind is :forbidden
    expect home.method() == :no_envy and home.rooms_and_rents(home.ann) == by_no_envy
  })
}

test "changing the rent along with the method clears the figures" {
  play(() => {
    home = Household.awaiting_cy()
    var changed = elm_street()
    changed.method = :no_envy
    changed.terms.total = 3100
    _ = home.ann.send(Server.houses.update(home.id, Edit.of(elm_street(), changed)))
    expect home.who_has_answered().is_empty() and home.method() == :no_envy
  })
}

test "for the other method, a confirmation is refused and figures are sealed unconfirmed" {
  play(() => {
    home = Household.under(:no_envy, [])
    (late_figures, late_confirmation) = (home.sealing(envious_figures[1]), home.confirming())
    home.change_to(:equal_gain)
    home.ann.send(home.sealing(envious_figures[0]))
    home.cy.send(home.sealing(envious_figures[2]))
    home.bo.send(late_figures)
    expect home.bo.send(late_confirmation) fails e and e.message.contains("The method has changed.")
    expect home.who_has_answered() == ["Ann", "Bo", "Cy"] and home.who_is_ready() == ["Ann", "Cy"]
    expect home.seen_by(home.bo).outcome is none

    home.change_to(:no_envy)
    home.bo.send(late_confirmation)
    expect home.who_is_ready() == ["Bo"]
  })
}

test "a change of method either stops the last confirmation, or is too late" {
  play(() => {
    home = Household.under(:no_envy, envious_figures[..2])
    racers = [
      home.ann.new_call(home.changing_to(:equal_gain)),
      home.cy.new_call(home.sealing(envious_figures[2])),
    ]
    simulate(only: [], () => {
      replies = tasks.map_index(2, i => racers[i].send())
      if replies[0].status() == 200 {
        expect home.seen_by(home.ann).outcome is none and home.who_is_ready().is_empty()
        expect home.who_has_answered() == ["Ann", "Bo", "Cy"]
      } else {
        expect replies[0].status() == 403 and home.rooms_and_rents(home.cy) == by_no_envy
      }
    })
  })
}

// ## Through the page

const equal_gain_line = "The method is Equal gain. Everyone gets the same off their own figure, to within a cent, though you may prefer another room at its rent."
const no_envy_line = "The method is No envy. By your own figures, no other room at its rent beats yours by more than a cent."

test "the host chooses a method, which the invitation, the house and the figures' form describe"
    with test_tabs {
  play(() => {
    ann = joined("Ann")
    tab = ann.open_tab("/new")
    tab.type("Name of the house", "Oak Lane")
    tab.type("Total rent", "900")
    tab.type("Name of room 1", "Loft")
    tab.type("Name of room 2", "Den")
    expect tab.is_checked(css("[value=equal_gain]"))
    expect tab.texts(css("fieldset label"))[1]
      .starts_with("No envy By your own figures, no other room")
    line = each(equal_gain_line, no_envy_line)
    if line == no_envy_line { tab.click(css("[value=no_envy]")) }
    tab.click("Create house")
    expect tab.texts(css("header .method, form .method")) == [line, line]
    code = code_of(ann, ann.send(Server.houses.mine())[0].id)
    expect open_tab("/join/{code}").is_visible(line)
  })
}

test "the host is warned of what a change of method withdraws" with test_tabs {
  play(() => {
    home = Household.awaiting_cy()
    tab = home.open(home.ann)
    tab.click("Edit house")
    expect tab.count(css(".alert")) == 0
    tab.click(css("[value=no_envy]"))
    tab.type("Total rent", "3100")
    expect tab.has_text(css(".alert"), "clears everyone's figures")
    tab.type("Total rent", "3000")
    expect tab.has_text(css(".alert"), "withdraws every confirmation, including yours")
    tab.click("Save")
    expect tab.texts(css(".confirming .method")) == [no_envy_line]
  })
}

test "the last warning names the method, and a new round starts with it" with test_tabs {
  play(() => {
    home = Household.under(:no_envy, envious_figures[..2])
    cy = home.open(home.cy)
    cy.click("Seal my figures")
    expect cy.has_text(css("dialog"), "sets the rents by No envy, for good.")
    cy.click("Seal and reveal")

    bo = home.open(home.bo)
    bo.click("Start a new round")
    expect bo.is_checked(css("[value=no_envy]"))
    bo.click("Create house")
    expect bo.texts(css("form .method")) == [no_envy_line]
  })
}

const confirm_button = "Confirm housemates and method"

test "someone who was ready is told that the method changed, and confirms with one press"
    with test_tabs {
  play(() => {
    home = Household.awaiting_cy()
    tabs = [home.open(home.ann), home.open(home.bo)]
    home.change_to(:no_envy)
    wait(5s)
    for tab in tabs {
      expect tab.has_text(
        css(".confirming .alert"),
        "The method was changed to No envy on Mar 1, 2027",
      )
      tab.click(confirm_button)
      expect tab.count(css(".alert")) == 0
    }

    expect home.who_is_ready() == ["Ann", "Bo"]
  })
}

test "a change of method stops the next press of Seal once, and what's typed stays" with test_tabs {
  play(() => {
    home = Household.without_cy()
    bo = home.open(home.bo)
    bo.type("Your figure for Box", "600")
    for method in [Method.no_envy, :equal_gain][..each(1, 2)] {
      home.change_to(method)
      wait(5s)
    }

    bo.click("Seal my figures")
    expect bo.is_visible("The method has changed. Look again before you go on.")
    expect home.who_has_answered().is_empty()
    bo.click("Seal my figures")
    expect home.seen_by(home.bo).own_figures == some([120_000, 120_000, 60_000])
  })
}

// Under No envy, Bo sealed before Cy joined.
fn awaiting_bos_confirmation() -> Household {
  home = Household.without_cy()
  home.change_to(:no_envy)
  home.bo.send(home.sealing(envious_figures[1]))
  _ = home.cy.send(Server.housemates.join(home.code))
  home
}

fn others_seal(home: Household) {
  home.ann.send(home.sealing_by(home.ann, envious_figures[0]))
  home.cy.send(home.sealing_by(home.cy, envious_figures[2]))
}

// When a change of method comes, as Bo confirms.
type Timing = before_press | behind_warning | on_its_way

test "a confirmation doesn't count for a method that has just been chosen" with test_tabs {
  play(() => {
    home = awaiting_bos_confirmation()
    timing = each(Timing.before_press, :behind_warning, :on_its_way)
    if timing == :behind_warning { others_seal(home) }
    bo = home.open(home.bo)
    if timing == :on_its_way { bo.set_network(:late_request(5s)) }
    if timing != :before_press { bo.click(confirm_button) }

    home.change_to(:equal_gain)
    others_seal(home)
    wait(2s)
    match timing {
      :before_press => bo.click(confirm_button)
      :behind_warning => bo.click("Confirm and reveal")
      :on_its_way => {}
    }

    expect becomes_true(10s, () => bo.has_text(css("body"), "The method has changed."))
    expect home.seen_by(home.ann).outcome is none and home.who_is_ready() == ["Ann", "Cy"]

    // Once he has been told, he can agree to it.
    bo.set_network(:ok)
    wait(10s)
    bo.click(confirm_button)
    expect bo.has_text(css("dialog"), "sets the rents by Equal gain")
    bo.click("Confirm and reveal")
    expect home.rooms_and_rents(home.bo) == by_equal_gain
  })
}

test "figures that cross with a change of method are sealed, and their sender is asked to confirm"
    with test_tabs {
  play(() => {
    home = Household.under(:no_envy, [])
    bo = home.open(home.bo)
    bo.set_network(:late_request(5s))
    bo.click("Seal my figures")
    home.change_to(:equal_gain)
    others_seal(home)
    wait(15s)
    expect bo.is_visible(confirm_button)
    expect bo.has_text(css(".confirming .alert"), "The method was changed to Equal gain")
    expect home.seen_by(home.bo).outcome is none and home.who_is_ready() == ["Ann", "Cy"]
  })
}

test "a change of method stops no press if nothing was being asked" with test_tabs {
  play(() => {
    home = Household.without_cy()
    home.bo.send(home.sealing(envious_figures[1]))
    bo = home.open(home.bo)
    home.change_to(:no_envy)
    wait(5s)
    _ = home.cy.send(Server.housemates.join(home.code))
    wait(5s)
    expect bo.has_text(css(".confirming .alert"), "The method was changed to No envy")
    bo.click(confirm_button)
    expect home.who_is_ready() == ["Bo"]
  })
}

test "if the people and the method both change, one stopped press says so" with test_tabs {
  play(() => {
    (home, di) = (awaiting_bos_confirmation(), joined("Di"))
    bo = home.open(home.bo)
    home.change_to(:equal_gain)
    home.cy.send(Server.housemates.leave(home.id))
    _ = di.send(Server.housemates.join(home.code))
    wait(5s)
    bo.click(confirm_button)
    expect bo.has_text(css("body"), "The people in the house have changed. The method has changed.")
    bo.click(confirm_button)
    expect home.who_is_ready() == ["Bo"]
  })
}

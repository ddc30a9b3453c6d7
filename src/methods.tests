// A rent is only ever set by the method that its payer confirmed.
import calls { Edit }
import test_tabs { css, open_tab }
import server/scenarios
import ./account { joined }
import ./household { Household, by_equal_gain, by_no_envy, code_of, elm_street, envious_figures }
import ./houses
import ./main { play }

with scenarios

test "a change of method keeps everyone's figures, and they confirm again, even if it's changed back" {
  play(() => {
    home = Household.under(:equal_gain, envious_figures[..2])
    home.change_to(:equal_gain)
    expect home.who_is_ready() == ["Ann", "Bo"]
    home.change_to(:no_envy)
    is_changed_back = each(false, true)
    if is_changed_back { home.change_to(:equal_gain) }
    expect home.who_has_answered() == ["Ann", "Bo"] and home.who_is_ready().is_empty()

    home.cy.send(home.sealing(envious_figures[2]))
    for person in [home.ann, home.bo] {
      expect home.seen_by(person).outcome is none
      person.send(home.confirming())
    }

    expect home.rooms_and_rents(home.bo) == if is_changed_back { by_equal_gain } else { by_no_envy }
  })
}

test "only the host changes the method, and only until the reveal" {
  play(() => {
    home = Household.under(:no_envy, envious_figures[..2])
    expect home.bo.send(home.changing_to(:equal_gain)) fails e and e.kind is :forbidden
    home.cy.send(home.sealing(envious_figures[2]))
    expect home.ann.send(home.changing_to(:equal_gain)) fails e and e.kind is :forbidden
    expect home.method() == :no_envy and home.rooms_and_rents(home.ann) == by_no_envy
  })
}

test "changing the rent along with the method clears the figures" {
  play(() => {
    home = Household.awaiting_cy()
    var changed = elm_street()
    changed.method = :no_envy
    changed.terms.total = 3100
    _ = home.ann.send(Server.houses.update(home.id, Edit.of(elm_street(), changed)))
    expect home.who_has_answered().is_empty() and home.method() == :no_envy
  })
}

test "for the other method, a confirmation is refused and figures are sealed unconfirmed" {
  play(() => {
    home = Household.under(:no_envy, [])
    (late_figures, late_confirmation) = (home.sealing(envious_figures[1]), home.confirming())
    home.change_to(:equal_gain)
    home.ann.send(home.sealing(envious_figures[0]))
    home.cy.send(home.sealing(envious_figures[2]))
    home.bo.send(late_figures)
    expect home.bo.send(late_confirmation) fails e and e.message.contains("The method has changed.")
    expect home.who_has_answered() == ["Ann", "Bo", "Cy"] and home.who_is_ready() == ["Ann", "Cy"]
    expect home.seen_by(home.bo).outcome is none

    home.change_to(:no_envy)
    home.bo.send(late_confirmation)
    expect home.who_is_ready() == ["Bo"]
  })
}

// ## Through the page

const equal_gain_line = "The method is Equal gain. Everyone gets the same off their own figure, to within a cent, though you may prefer another room at its rent."
const no_envy_line = "The method is No envy. By your own figures, no other room at its rent beats yours by more than a cent."

test "the host chooses a method, which the invitation, the house and the figures' form describe"
    with test_tabs {
  play(() => {
    ann = joined("Ann")
    tab = ann.open_tab("/new")
    tab.type("Name of the house", "Oak Lane")
    tab.type("Total rent", "900")
    tab.type("Name of room 1", "Loft")
    tab.type("Name of room 2", "Den")
    expect tab.is_checked(css("[value=equal_gain]"))
    expect tab.texts(css("fieldset label"))[1]
      .starts_with("No envy By your own figures, no other room")
    line = each(equal_gain_line, no_envy_line)
    if line == no_envy_line { tab.click(css("[value=no_envy]")) }
    tab.click("Create house")
    expect tab.texts(css("header .method, form .method")) == [line, line]
    code = code_of(ann, ann.send(Server.houses.mine())[0].id)
    expect open_tab("/join/{code}").is_visible(line)
  })
}

test "the host is warned of what a change of method withdraws" with test_tabs {
  play(() => {
    home = Household.awaiting_cy()
    tab = home.open(home.ann)
    tab.click("Edit house")
    expect tab.count(css(".alert")) == 0
    tab.click(css("[value=no_envy]"))
    tab.type("Total rent", "3100")
    expect tab.has_text(css(".alert"), "clears everyone's figures")
    tab.type("Total rent", "3000")
    expect tab.has_text(css(".alert"), "withdraws every confirmation, including yours")
    tab.click("Save")
    expect tab.texts(css(".confirming .method")) == [no_envy_line]
  })
}

test "the last warning names the method, and a new round starts with it" with test_tabs {
  play(() => {
    home = Household.under(:no_envy, envious_figures[..2])
    cy = home.open(home.cy)
    cy.click("Seal my figures")
    expect cy.has_text(css("dialog"), "sets the rents by No envy, for good.")
    cy.click("Seal and reveal")

    bo = home.open(home.bo)
    bo.click("Start a new round")
    expect bo.is_checked(css("[value=no_envy]"))
    bo.click("Create house")
    expect bo.texts(css("form .method")) == [no_envy_line]
  })
}

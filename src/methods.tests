// A rent is only ever set by the method that its payer confirmed.
import calls { Edit }
import server/scenarios
import ./household { Household, by_equal_gain, by_no_envy, elm_street, envious_figures }
import ./houses
import ./main { play }

with scenarios

test "a change of method keeps everyone's figures, and they confirm again, even if it's changed back" {
  play(() => {
    home = Household.under(:equal_gain, envious_figures[..2])
    home.change_to(:equal_gain)
    expect home.who_is_ready() == ["Ann", "Bo"]
    home.change_to(:no_envy)
    is_changed_back = each(false, true)
    if is_changed_back { home.change_to(:equal_gain) }
    expect home.who_has_answered() == ["Ann", "Bo"] and home.who_is_ready().is_empty()

    home.cy.send(home.sealing(envious_figures[2]))
    for person in [home.ann, home.bo] {
      expect home.seen_by(person).outcome is none
      person.send(home.confirming())
    }

    expect home.rooms_and_rents(home.bo) == if is_changed_back { by_equal_gain } else { by_no_envy }
  })
}

test "only the host changes the method, and only until the reveal" {
  play(() => {
    home = Household.under(:no_envy, envious_figures[..2])
    expect home.bo.send(home.changing_to(:equal_gain)) fails e and e.kind is :forbidden
    home.cy.send(home.sealing(envious_figures[2]))
    expect home.ann.send(home.changing_to(:equal_gain)) fails e and e.kind is :forbidden
    expect home.method() == :no_envy and home.rooms_and_rents(home.ann) == by_no_envy
  })
}

test "changing the rent along with the method clears the figures" {
  play(() => {
    home = Household.awaiting_cy()
    var changed = elm_street()
    changed.method = :no_envy
    changed.terms.total = 3100
    _ = home.ann.send(Server.houses.update(home.id, Edit.of(elm_street(), changed)))
    expect home.who_has_answered().is_empty() and home.method() == :no_envy
  })
}

test "for the other method, a confirmation is refused and figures are sealed unconfirmed" {
  play(() => {
    home = Household.under(:no_envy, [])
    (late_figures, late_confirmation) = (home.sealing(envious_figures[1]), home.confirming())
    home.change_to(:equal_gain)
    home.ann.send(home.sealing(envious_figures[0]))
    home.cy.send(home.sealing(envious_figures[2]))
    home.bo.send(late_figures)
    expect home.bo.send(late_confirmation) fails e and e.message.contains("The method has changed.")
    expect home.who_has_answered() == ["Ann", "Bo", "Cy"] and home.who_is_ready() == ["Ann", "Cy"]
    expect home.seen_by(home.bo).outcome is none

    home.change_to(:no_envy)
    home.bo.send(late_confirmation)
    expect home.who_is_ready() == ["Bo"]
  })
}

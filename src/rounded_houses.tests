// Rounding goes with the method, so a rent is only rounded if its payer confirmed that.
import calls { Edit }
import tasks
import server/scenarios
import ../share/terms { Method }
import ./account { joined }
import ./household { Household, elm_street, to_the_cent, to_the_dollar, uneven_figures }
import ./houses
import ./main { play }

with scenarios

test "the rents are rounded just if the house asks for it, under either method" {
  play(() => {
    (method, is_rounded, expected) = each<(Method, Bool, List<(Int, Int)>)>(
      (:equal_gain, false, to_the_cent),
      (:equal_gain, true, to_the_dollar),
      (:no_envy, true, [(0, 106_700), (1, 96_700), (2, 96_600)]),
    )
    home = Household.under(method, uneven_figures, is_rounded: is_rounded)
    expect home.rooms_and_rents(home.bo) == expected
  })
}

test "turning rounding on keeps the figures, and everyone has to confirm it" {
  play(() => {
    home = Household.under(:equal_gain, uneven_figures[..2])
    (late_figures, late_confirmation) = (home.sealing(uneven_figures[1]), home.confirming())
    expect home.bo.send(home.setting_rounding(true)) fails e and e.kind is :forbidden
    home.set_rounding(true)
    expect home.who_has_answered() == ["Ann", "Bo"] and home.who_is_ready().is_empty()
    expect home.bo.send(late_confirmation) fails e and e.message.contains("The method has changed.")
    home.bo.send(late_figures)
    home.cy.send(home.sealing(uneven_figures[2]))
    expect home.who_is_ready() == ["Cy"]
    for person in [home.ann, home.bo] {
      expect home.seen_by(person).outcome is none
      person.send(home.confirming())
    }

    expect home.ann.send(home.setting_rounding(false)) fails e and e.kind is :forbidden
    expect home.is_rounded() and home.rooms_and_rents(home.bo) == to_the_dollar
  })
}

test "turning rounding off either stops the last confirmation, or is too late" {
  play(() => {
    home = Household.under(:equal_gain, uneven_figures[..2], is_rounded: true)
    racers = [
      home.ann.new_call(home.setting_rounding(false)),
      home.cy.new_call(home.sealing(uneven_figures[2])),
    ]
    simulate(only: [], () => {
      replies = tasks.map_index(2, i => racers[i].send())
      if replies[0].status() == 200 {
        expect home.seen_by(home.ann).outcome is none and home.who_is_ready().is_empty()
        expect home.who_has_answered() == ["Ann", "Bo", "Cy"]
      } else {
        expect replies[0].status() == 403 and home.rooms_and_rents(home.cy) == to_the_dollar
      }
    })
  })
}

// No Details can be made with both, so the calls are written out.
fn details_as_json(total: Str, is_rounded: Bool) -> Text {
  `{"name": "Oak Lane", "is_rounded": `
    + "{is_rounded}"
    + `, "terms": {"rooms": [{"id": 1, "name": "Loft"}, {"id": 2, "name": "Den"}], "total": `
    + total
    + "}}"
}

test "the server refuses rounding with a total that has cents, whatever the page does" {
  play(() => {
    ann = joined("Ann")
    is_rounded = each(false, true)
    details = details_as_json("3000.50", is_rounded)
    reply = ann.post("/_calls/houses/create", `{"details": ` + details + "}")
    expect reply.status() == if is_rounded { 400 } else { 200 }
    expect ann.send(Server.houses.mine()).size == if is_rounded { 0 } else { 1 }
  })
}

import server/scenarios
import ./household { Household, anns_figures, bos_figures, cys_figures }
import ./housemates
import ./main { play }

with scenarios

test "a housemate gives their figures, changes them and takes them back" {
  play(() => {
    home = Household.full()
    home.bo.send(home.sealing(bos_figures))
    expect home.who_has_answered() == ["Bo"] and home.seen_by(home.ann).own_figures is none
    home.bo.send(home.sealing([0, 0, 3000]))
    expect home.seen_by(home.bo).own_figures == some([0, 0, 300_000])
    home.bo.send(Server.figures.take_back(home.id))
    expect home.who_has_answered().is_empty()
  })
}

test "figures are refused unless there's one for each room, and they make the total" {
  play(() => {
    home = Household.full()
    wrong: List<List<Int>> = [
      [],
      [1500, 1500],
      [1000, 1000, 999],
      [1000, 1000, 1001],
      [0, 0, 0, 3000],
    ]
    for dollars in wrong {
      expect home.bo.send(home.sealing(dollars)) fails e
        and e.message.contains("add up to the total")
    }
  })
}

test "someone who leaves loses their figures, and can't give more" {
  play(() => {
    home = Household.full()
    home.ann.send(home.sealing(anns_figures))
    home.cy.send(home.sealing(cys_figures))
    home.cy.send(Server.housemates.leave(home.id))
    expect home.cy.send(home.sealing(cys_figures)) fails e and e.kind is :not_found
    _ = home.cy.send(Server.housemates.join(home.code))
    expect home.who_has_answered() == ["Ann"]
  })
}

// Figures are opened only to people whom their owner has agreed to.
import server/scenarios
import ./account { joined_as }
import ./household { Household }
import ./housemates
import ./main { play }

with scenarios

const ann_says = [1500, 900, 600]
const bo_says = [1200, 1200, 600]
const cy_says = [1000, 1100, 900]

test "whoever takes a place that's free, or that someone has left, can't open sealed figures" {
  play(() => {
    has_cy_come = each(false, true)
    home = if has_cy_come { Household.full() } else { Household.without_cy() }
    home.bo.send(home.sealing(bo_says))
    if has_cy_come { home.cy.send(Server.housemates.leave(home.id)) }

    false_cy = joined_as("Cy", mailbox: "ann2")
    _ = false_cy.send(Server.housemates.join(home.code))
    false_cy.send(home.sealing(cy_says))
    home.ann.send(home.sealing(ann_says))
    expect home.seen_by(home.ann).outcome is none
  })
}

// Figures are opened only to people whom their owner has agreed to.
import test_tabs { css }
import server/scenarios { wait }
import ./account { joined_as }
import ./household { Household }
import ./housemates
import ./main { play }

with scenarios

const ann_says = [1500, 900, 600]
const bo_says = [1200, 1200, 600]
const cy_says = [1000, 1100, 900]

// Those give Ann the Attic, Bo the Garden and Cy the Box, with 200 off each.
const their_result: List<(Int, Int)> = [(0, 130_000), (1, 100_000), (2, 70_000)]

// Ann and Bo sealed before Cy joined.
fn sealed_early() -> Household {
  home = Household.without_cy()
  home.ann.send(home.sealing(ann_says))
  home.bo.send(home.sealing(bo_says))
  _ = home.cy.send(Server.housemates.join(home.code))
  home
}

test "whoever takes a place that's free, or that someone has left, can't open sealed figures" {
  play(() => {
    has_cy_come = each(false, true)
    home = if has_cy_come { Household.full() } else { Household.without_cy() }
    home.bo.send(home.sealing(bo_says))
    if has_cy_come { home.cy.send(Server.housemates.leave(home.id)) }

    false_cy = joined_as("Cy", mailbox: "ann2")
    _ = false_cy.send(Server.housemates.join(home.code))
    false_cy.send(home.sealing(cy_says))
    home.ann.send(home.sealing(ann_says))
    expect home.seen_by(home.ann).outcome is none and home.who_is_ready() == ["Ann", "Cy"]
  })
}

test "those who sealed early confirm, and only the last is warned of the reveal" with test_tabs {
  play(() => {
    home = sealed_early()
    cy = home.open(home.cy)
    expect cy.texts(css(".to-confirm .name")) == ["Ann (host)", "Bo", "Cy (you)"]
    cy.type("Your figure for Attic", "1000")
    cy.type("Your figure for Garden", "1100")
    cy.click("Seal my figures")
    expect home.who_is_ready() == ["Cy"] and not cy.is_visible("Confirm these housemates")

    bo = home.open(home.bo)
    expect bo.texts(css(".to-confirm .name")) == ["Ann (host)", "Bo (you)", "Cy"]
    expect not bo.screen().contains("1,200")
    bo.click("Confirm these housemates")
    once = home.seen_by(home.bo)
    home.bo.send(home.confirming())
    expect home.seen_by(home.bo) == once and once.outcome is none

    ann = home.open(home.ann)
    ann.click("Confirm these housemates")
    expect ann.is_visible("Yours is the last confirmation")
    ann.click("Not yet")
    expect home.who_is_ready() == ["Bo", "Cy"]
    ann.click("Confirm these housemates")
    ann.click("Confirm and reveal")
    expect ann.texts(css(".floor")) == ["Attic Ann $1,300", "Garden Bo $1,000", "Box Cy $700"]
    expect home.ann.send(home.confirming()) fails e and e.message.contains("have been revealed")
  })
}

test "if everyone seals in a full house, there's no further step" with test_tabs {
  play(() => {
    home = Household.without_cy()
    bo = home.open(home.bo)
    bo.type("Your figure for Box", "600")
    _ = home.cy.send(Server.housemates.join(home.code))
    home.ann.send(home.sealing(ann_says))
    home.cy.send(home.sealing(cy_says))
    wait(5s)
    bo.click("Seal my figures")
    expect bo.is_visible("Yours is the last answer")
    bo.click("Seal and reveal")
    expect home.rooms_and_rents(home.bo) == their_result
  })
}

test "nobody can confirm while a place is free, or without figures" {
  play(() => {
    home = Household.without_cy()
    home.bo.send(home.sealing(bo_says))
    expect home.bo.send(home.confirming()) fails e
      and e.message == "You can't confirm while a place is free."
    _ = home.cy.send(Server.housemates.join(home.code))
    expect home.cy.send(home.confirming()) fails e
      and e.message == "You can't confirm until you've sealed your figures."
    expect home.who_is_ready().is_empty()
  })
}

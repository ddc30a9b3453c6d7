// Figures are opened only to people whom their owner has agreed to.
import calls { Edit }
import tasks
import test_tabs { css }
import server/scenarios { becomes_true, wait }
import ../share/terms { Details }
import ./account { joined, joined_as }
import ./household { Household, code_of, elm_street }
import ./housemates
import ./houses
import ./main { play }

with scenarios

const ann_says = [1500, 900, 600]
const bo_says = [1200, 1200, 600]
const cy_says = [1000, 1100, 900]

// Those give Ann the Attic, Bo the Garden and Cy the Box, with 200 off each.
const their_result: List<(Int, Int)> = [(0, 130_000), (1, 100_000), (2, 70_000)]

// Ann and Bo sealed before Cy joined.
fn sealed_early() -> Household {
  home = Household.without_cy()
  home.ann.send(home.sealing(ann_says))
  home.bo.send(home.sealing(bo_says))
  _ = home.cy.send(Server.housemates.join(home.code))
  home
}

// Ann and Bo sealed in a full house.
fn two_are_ready() -> Household {
  home = Household.full()
  home.ann.send(home.sealing(ann_says))
  home.bo.send(home.sealing(bo_says))
  home
}

test "whoever takes a place that's free, or that someone has left, can't open sealed figures" {
  play(() => {
    has_cy_come = each(false, true)
    home = if has_cy_come { Household.full() } else { Household.without_cy() }
    home.bo.send(home.sealing(bo_says))
    if has_cy_come { home.cy.send(Server.housemates.leave(home.id)) }

    false_cy = joined_as("Cy", mailbox: "ann2")
    _ = false_cy.send(Server.housemates.join(home.code))
    false_cy.send(home.sealing(cy_says))
    home.ann.send(home.sealing(ann_says))
    expect home.seen_by(home.ann).outcome is none and home.who_is_ready() == ["Ann", "Cy"]
  })
}

test "the house and the list say who has yet to confirm, once there's no free place"
    with test_tabs {
  play(() => {
    home = Household.without_cy()
    home.bo.send(home.sealing(bo_says))
    (list, bo) = (home.bo.open_tab("/"), home.open(home.bo))
    expect list.texts(css(".progress > *")) == ["Sealed", "Waiting for Ann and 1 more to join"]
    expect bo.has_text(css(".sealed"), "Once the house is full, you'll be asked to confirm")
    expect not bo.is_visible("Confirm housemates and method")

    false_cy = joined_as("Cy", mailbox: "ann2")
    _ = false_cy.send(Server.housemates.join(home.code))
    false_cy.send(home.sealing(cy_says))
    ann = home.open(home.ann)
    expect ann.texts(css(".housemates .status")) == ["Still thinking", "Yet to confirm", "Ready"]
    expect ann.is_visible("Waiting for you and Bo")
    ann.click("Seal my figures")
    expect ann.is_visible("Waiting for Bo")
    ann.visit("/")
    expect ann.texts(css(".progress > *")) == ["Sealed", "Waiting for Bo"]

    wait(5s)
    expect list.texts(css(".progress > *"))
      == ["Your turn", "Confirm the housemates and the method"]
    expect bo.is_visible("Confirm housemates and method")
    expect bo.texts(css(".to-confirm li > div"))[2] == "Cy ann2@example.com"
  })
}

test "a house that's waiting for its viewer says so first" with test_tabs {
  play(() => {
    home = Household.without_cy()
    expect home.open(home.bo).is_visible("Waiting for you, Ann, and 1 more to join")
    _ = home.cy.send(Server.housemates.join(home.code))
    expect home.open(home.bo).is_visible("Waiting for you, Ann, and Cy")
  })
}

test "those who sealed early confirm, and only the last is warned of the reveal" with test_tabs {
  play(() => {
    home = sealed_early()
    cy = home.open(home.cy)
    expect cy.texts(css(".to-confirm .name")) == ["Ann (host)", "Bo", "Cy (you)"]
    cy.type("Your figure for Attic", "1000")
    cy.type("Your figure for Garden", "1100")
    cy.click("Seal my figures")
    expect home.who_is_ready() == ["Cy"] and not cy.is_visible("Confirm housemates and method")

    bo = home.open(home.bo)
    expect bo.texts(css(".to-confirm .name")) == ["Ann (host)", "Bo (you)", "Cy"]
    expect not bo.screen().contains("1,200")
    bo.click("Confirm housemates and method")
    once = home.seen_by(home.bo)
    home.bo.send(home.confirming())
    expect home.seen_by(home.bo) == once and once.outcome is none

    ann = home.open(home.ann)
    ann.click("Confirm housemates and method")
    expect ann.is_visible("Yours is the last confirmation")
    ann.click("Not yet")
    expect home.who_is_ready() == ["Bo", "Cy"]
    ann.click("Confirm housemates and method")
    ann.click("Confirm and reveal")
    expect ann.texts(css(".floor")) == ["Attic Ann $1,300", "Garden Bo $1,000", "Box Cy $700"]
    expect home.ann.send(home.confirming()) fails e and e.message.contains("have been revealed")
  })
}

test "if everyone seals in a full house, there's no further step" with test_tabs {
  play(() => {
    home = Household.without_cy()
    bo = home.open(home.bo)
    bo.type("Your figure for Box", "600")
    _ = home.cy.send(Server.housemates.join(home.code))
    home.ann.send(home.sealing(ann_says))
    home.cy.send(home.sealing(cy_says))
    wait(5s)
    bo.click("Seal my figures")
    expect bo.is_visible("Yours is the last answer")
    bo.click("Seal and reveal")
    expect home.rooms_and_rents(home.bo) == their_result
  })
}

test "nobody can confirm while a place is free, or without figures" {
  play(() => {
    home = Household.without_cy()
    home.bo.send(home.sealing(bo_says))
    expect home.bo.send(home.confirming()) fails e
      and e.message == "You can't confirm while a place is free."
    _ = home.cy.send(Server.housemates.join(home.code))
    expect home.cy.send(home.confirming()) fails e
      and e.message == "You can't confirm until you've sealed your figures."
    expect home.who_is_ready().is_empty()
  })
}

test "when someone leaves or is removed, the others keep their figures and confirm again"
    with test_tabs {
  play(() => {
    (home, di) = (two_are_ready(), joined("Di"))
    (ann, bo) = (home.open(home.ann), home.open(home.bo))
    is_removed = each(true, false)
    if is_removed {
      ann.click("Remove Cy")
      ann.click("Remove")
    } else {
      home.cy.send(Server.housemates.leave(home.id))
    }

    expect di.post_call(Server.housemates.invitation(home.code)).status()
      == if is_removed { 404 } else { 200 }
    expect home.who_has_answered() == ["Ann", "Bo"] and home.who_is_ready().is_empty()
    _ = di.send(Server.housemates.join(code_of(home.ann, home.id)))
    di.send(home.sealing([1700, 700, 600]))
    expect home.seen_by(di).outcome is none

    wait(5s)
    ann.click("Confirm housemates and method")
    wait(5s)
    bo.click("Confirm housemates and method")
    bo.click("Confirm and reveal")
    expect home.rooms_and_rents(di) == [(2, 43_334), (1, 103_333), (0, 153_333)]
  })
}

// When a change of people comes, as Bo confirms.
type Timing = before_press | behind_warning | on_its_way

test "a confirmation doesn't count for a namesake who has just taken a place" with test_tabs {
  play(() => {
    (home, false_cy) = (sealed_early(), joined_as("Cy", mailbox: "ann2"))
    home.cy.send(home.sealing(cy_says))
    home.ann.send(home.confirming())
    (bo, timing) = (home.open(home.bo), each(Timing.before_press, :behind_warning, :on_its_way))
    if timing != :before_press { bo.click("Confirm housemates and method") }
    if timing == :on_its_way {
      bo.set_network(:late_request(5s))
      bo.click("Confirm and reveal")
    }

    home.cy.send(Server.housemates.leave(home.id))
    is_free_place_shown = each(false, true)
    if is_free_place_shown { wait(2s) }
    _ = false_cy.send(Server.housemates.join(home.code))
    false_cy.send(home.sealing(cy_says))
    home.ann.send(home.sealing_by(home.ann, ann_says))
    wait(2s)
    match timing {
      // The warning goes if the page shows a free place.
      :behind_warning if not is_free_place_shown => bo.click("Confirm and reveal")
      :behind_warning | :before_press => bo.click("Confirm housemates and method")
      :on_its_way => {}
    }

    expect becomes_true(
      10s,
      () => bo.has_text(css("body"), "The people in the house have changed."),
    )
    expect home.seen_by(home.ann).outcome is none and home.who_is_ready() == ["Ann", "Cy"]

    // Once he has been told, he can agree to the newcomer.
    bo.set_network(:ok)
    wait(10s)
    bo.click("Confirm housemates and method")
    bo.click("Confirm and reveal")
    expect home.rooms_and_rents(home.bo) == their_result
  })
}

test "a confirmation outlasts a new name or link, but not its figures or a housemate's leaving" {
  play(() => {
    home = two_are_ready()
    renamed = Details { ..elm_street(), name: "Oak Lane" }
    _ = home.ann.send(Server.houses.update(home.id, Edit.of(elm_street(), renamed)))
    home.ann.send(Server.housemates.replace_link(home.id))
    expect home.who_is_ready() == ["Ann", "Bo"]
    home.bo.send(home.taking_back(home.bo))
    expect home.who_is_ready() == ["Ann"]
    home.cy.send(Server.housemates.leave(home.id))
    _ = home.cy.send(Server.housemates.join(code_of(home.ann, home.id)))
    expect home.who_has_answered() == ["Ann"] and home.who_is_ready().is_empty()
  })
}

test "a late confirmation counts if the same people are back, in another order" {
  play(() => {
    home = sealed_early()
    late = home.confirming()
    home.bo.send(Server.housemates.leave(home.id))
    expect home.ann.send(late) fails e and e.message.contains("people in the house have changed")
    _ = home.bo.send(Server.housemates.join(home.code))
    home.ann.send(late)
    expect home.names() == ["Ann", "Cy", "Bo"] and home.who_is_ready() == ["Ann"]
  })
}

test "the last two confirm at once, and a leaver either stops the reveal or is too late" {
  play(() => {
    home = sealed_early()
    home.cy.send(home.sealing(cy_says))
    racers = [
      (home.ann, home.confirming()),
      (home.bo, home.confirming()),
      (home.cy, Server.housemates.leave(home.id)),
    ]
    simulate(only: [], () => {
      replies = tasks.map_index(3, i => racers[i].0.post_call(racers[i].1))
      if replies[2].status() == 200 {
        expect home.seen_by(home.ann).outcome is none and home.who_is_ready().is_empty()
      } else {
        expect replies[2].status() == 403 and home.rooms_and_rents(home.cy) == their_result
      }
    })
  })
}

test "the last confirmation can be sent again if the server crashes or its disk fails" {
  play(() => {
    home = sealed_early()
    home.cy.send(home.sealing(cy_says))
    confirmation = home.confirming()
    home.bo.send(confirmation)
    same_call = home.ann.with_header("idempotency-key", "last-confirmation")
    _ = simulate(() => same_call.post_call(confirmation))
    same_call.send(confirmation)
    expect home.rooms_and_rents(home.bo) == their_result
  })
}

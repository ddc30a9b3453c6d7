// Who is shown whose email address.
import test_tabs { css }
import server/scenarios { TestClient, anonymous }
import ./account { joined, joined_as }
import ./household { Household, anns_figures, bos_figures, cys_figures, ids_in }
import ./housemates
import ./houses
import ./main { play }

with scenarios

// Whether any query about the house sends `person` that text.
fn is_sent(home: Household, person: TestClient, text: Str) -> Bool {
  person.post_call(Server.houses.one(home.id)).contains(text)
    or person.post_call(Server.houses.mine()).contains(text)
    or person.post_call(Server.housemates.invitation(home.code)).contains(text)
}

test "people are sent each other's addresses only while they're in a house together" {
  play(() => {
    home = Household.without_cy()
    for person in [home.cy, anonymous()] { expect not is_sent(home, person, "@example.com") }
    expect not home.bo.post_call(Server.housemates.invitation(home.code)).contains("@")

    _ = home.cy.send(Server.housemates.join(home.code))
    for person in [home.ann, home.bo, home.cy] {
      expect home.seen_by(person).housemates.filter_map(it => it.address)
        == ["ann@example.com", "bo@example.com", "cy@example.com"]
      expect is_sent(home, person, "cy@example.com")
    }

    if each(false, true) {
      home.ann.send(Server.housemates.remove(home.id, ids_in(home.ann, home.id)[2]))
    } else {
      home.cy.send(Server.housemates.leave(home.id))
    }

    expect not is_sent(home, home.cy, "@example.com")
    for person in [home.ann, home.bo] { expect not is_sent(home, person, "cy@example.com") }
  })
}

test "people are told that their address will be shown, before they set up or join" with test_tabs {
  play(() => {
    home = Household.without_cy()
    expect home.cy.open_tab("/join/{home.code}").screen().contains("will see your email address")
    expect home.cy.open_tab("/new").screen().contains("will see your email address")
    expect home.bo.open_tab("/houses/{home.id}/again")
      .screen()
      .contains("will see your email address")
  })
}

test "addresses are in the list, the form and the warning" with test_tabs {
  play(() => {
    home = Household.awaiting_cy()
    cy = home.open(home.cy)
    addresses: List<Text> = ["ann@example.com", "bo@example.com", "cy@example.com"]
    expect cy.texts(css(".housemates .address")) == addresses
    expect cy.texts(css("form .address")) == addresses
    cy.click("Seal my figures")
    expect cy.has_text(
      css("dialog"),
      "Yours are shown to Ann (ann@example.com) and Bo (bo@example.com).",
    )
  })
}

test "a long address wraps on a phone" with test_tabs {
  play(() => {
    (home, mailbox) = (Household.without_cy(), "w".repeat(64))
    home.bo.send(home.sealing(bos_figures))
    cy = joined_as("Cy", mailbox)
    _ = cy.send(Server.housemates.join(home.code))
    cy.send(home.sealing(cys_figures))
    home.ann.send(home.sealing(anns_figures))
    bo = home.open(home.bo)
    bo.resize(360, 740)
    for list in [".housemates", ".to-confirm"] {
      expect bo.texts(css("{list} .address"))[2] == "{mailbox}@example.com"
      boxes = bo.bounding_boxes(css("{list} .address"))
      expect boxes[2].height > 2 * boxes[0].height and boxes[2].x + boxes[2].width <= 360
    }

    bo.click("Confirm housemates and method")
    warning = bo.bounding_boxes(css("dialog p"))[0]
    expect warning.x + warning.width <= 360 and warning.height > 120
  })
}

import tasks
import test_tabs { css, open_tab }
import server/scenarios { anonymous, becomes_true }
import ./account { join_by_form, joined }
import ./household { Household, code_of, elm_street }
import ./main { play }
import ./houses

with scenarios

test "a link lets people in once each, until the house is full" {
  play(() => {
    home = Household.without_cy()
    expect anonymous().send(Server.housemates.invitation(home.code)).host_name == "Ann"
    expect anonymous().send(Server.housemates.join(home.code)) fails e and e.kind is :signed_out
    for person in [home.bo, home.cy, home.cy] { _ = person.send(Server.housemates.join(home.code)) }
    expect home.names() == ["Ann", "Bo", "Cy"]

    full = "That house is full. If you've already joined it, sign in to see it."
    expect joined("Di").send(Server.housemates.join(home.code)) fails e and e.message == full
    expect anonymous().send(Server.housemates.invitation(home.code)) fails e and e.message == full
  })
}

test "someone who is in 200 houses can use them all, and can join another once they leave one" {
  play(() => {
    home = Household.without_cy()
    for _ in 1..200 { _ = home.bo.send(Server.houses.create(elm_street())) }
    other_id = home.cy.send(Server.houses.create(elm_street()))
    join_other = Server.housemates.join(code_of(home.cy, other_id))
    expect home.bo.send(join_other) fails e and e.message == "You can't be in more than 200 houses."

    expect home.bo.send(Server.houses.mine()).size == 200
    expect home.bo.send(Server.housemates.join(home.code)) == home.id
    home.bo.send(home.sealing([1000, 1000, 1000]))
    home.bo.send(Server.housemates.leave(home.id))
    expect home.bo.send(join_other) == other_id
  })
}

test "three people race for the last place, and one gets it" {
  play(() => {
    home = Household.without_cy()
    racers = [copy home.cy, joined("Di"), joined("Ed")]
    simulate(only: [], () => {
      replies = tasks.map_index(3, i => racers[i].post_call(Server.housemates.join(home.code)))
      expect replies.map(reply => reply.status()).sorted() == [200, 403, 403]
    })

    expect home.names().size == 3
  })
}

test "someone who leaves loses sight of the house, but the host can't leave" {
  play(() => {
    home = Household.full()
    home.bo.send(Server.housemates.leave(home.id))
    expect home.names() == ["Ann", "Cy"] and home.bo.send(Server.houses.mine()).is_empty()
    expect home.seen_by(home.bo) fails e and e.kind is :not_found

    ann_id = home.seen_by(home.ann).housemates[0].id
    expect home.ann.send(Server.housemates.leave(home.id)) fails e and e.kind is :forbidden
    expect home.ann.send(Server.housemates.remove(home.id, ann_id)) fails e and e.kind is :invalid
  })
}

test "someone who is removed can't come back by the old link" {
  play(() => {
    home = Household.full()
    removal = Server.housemates.remove(home.id, home.seen_by(home.ann).housemates[1].id)
    home.ann.send(removal)
    expect home.ann.send(removal) fails e and e.message == "They've already left the house."
    expect home.bo.send(Server.housemates.join(home.code)) fails e
      and e.message.contains("no longer works")
    expect home.bo.send(Server.housemates.invitation(home.code)) fails e and e.kind is :not_found
    _ = home.bo.send(Server.housemates.join(code_of(home.ann, home.id)))
    expect home.names() == ["Ann", "Cy", "Bo"]
  })
}

test "only the host sees the link, replaces it or removes someone" {
  play(() => {
    home = Household.full()
    shown = home.seen_by(home.bo)
    expect shown.invitation_code is none and not shown.may_manage and shown.may_leave
    call = each(
      Server.housemates.replace_link(home.id),
      Server.housemates.remove(home.id, shown.housemates[2].id),
    )
    expect home.bo.send(call) fails e and e.message == "Only the host can do that."
  })
}

// ## Through the page

test "a newcomer follows the host's link, makes an account and joins" with test_tabs {
  play(() => {
    home = Household.without_cy()
    host = home.open(home.ann)
    expect host.texts(css(".housemates .name")) == ["Ann (you)", "Bo", "Not joined yet"]
    host.click("Copy link")
    expect host.copied() is some(link)
      and link.starts_with("http")
      and link.ends_with("/join/{home.code}")

    guest = open_tab("/join/{home.code}")
    expect guest.is_visible("Ann has invited you to Elm Street")
    expect guest.texts(css(".floor")) == ["Attic", "Garden", "Box"]
    join_by_form(guest, "Di")
    guest.click("Join the house")
    expect guest.texts(css(".housemates .name")) == ["Ann (host)", "Bo", "Di (you)"]
    expect not guest.is_visible("Remove Bo") and not guest.is_visible("Edit house")
    expect becomes_true(2s, () => host.is_visible("Remove Di") and not host.is_visible("Copy link"))

    guest.visit("/join/{home.code}")
    guest.click("Open the house")
    expect guest.address() == "/houses/{home.id}"
  })
}

test "one housemate leaves, and another is removed while they watch" with test_tabs {
  play(() => {
    home = Household.full()
    (ann, bo, cy) = (home.open(home.ann), home.open(home.bo), home.open(home.cy))
    ann.click("Remove Cy")
    ann.click("Remove")
    expect becomes_true(
      5s,
      () => cy.is_visible("You aren't in that house, or it has been deleted."),
    )
    bo.click("Leave house")
    bo.click("Leave")
    expect bo.address() == "/" and home.names() == ["Ann"]
  })
}

test "a link that has been replaced says so" with test_tabs {
  play(() => {
    home = Household.without_cy()
    (ann, cy) = (home.open(home.ann), home.cy.open_tab("/join/{home.code}"))
    ann.click("Replace link")
    ann.click("Replace")
    expect ann.value("Invitation link").ends_with(code_of(home.ann, home.id))
    cy.click("Join the house")
    expect cy.has_text(css("body"), "That link no longer works. Ask your host for a new one.")
  })
}

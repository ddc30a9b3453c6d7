import test_tabs { css }
import server/scenarios { anonymous, becomes_true }
import ./account { joined }
import ./household { Household, cys_figures, elm_street }
import ./main { play }

with scenarios

test "each person's list has just their own houses, newest first" with test_tabs {
  play(() => {
    ann = joined("Ann")
    _ = ann.send(Server.houses.create(elm_street()))
    _ = ann.send(Server.houses.create(Details { ..elm_street(), name: "Oak Lane" }))
    expect ann.open_tab("/").texts(css("li h2")) == ["Oak Lane", "Elm Street"]
    expect joined("Bo").send(Server.houses.mine()).is_empty()
    expect anonymous().send(Server.houses.mine()) fails e and e.kind is :signed_out
  })
}

test "the list says where each house has got to" with test_tabs {
  play(() => {
    home = Household.awaiting_cy()
    (bo, cy) = (home.bo.open_tab("/"), home.cy.open_tab("/"))
    expect bo.texts(css(".progress > *")) == ["Sealed", "Waiting for Cy"]
    expect cy.texts(css(".progress > *")) == ["Your turn", "2 of 3 answered"]
    home.cy.send(home.sealing(cys_figures))
    expect becomes_true(
      2s,
      () => bo.texts(css(".progress > *")) == ["Decided", "You have Box, and pay $700"],
    )
  })
}

test "a host enters the rent and the bedrooms" with test_tabs {
  play(() => {
    ann = joined("Ann")
    tab = ann.open_tab("/")
    tab.click("Set up a house")
    tab.type("Name of the house", "Oak Lane")
    tab.type("Total rent", "2450.50")
    tab.type("Currency", "Euros")
    expect tab.is_disabled("Remove room 1")
    for _ in 0..3 { tab.click("Add a bedroom") }
    expect tab.is_disabled("Add a bedroom")
    for i, name in ["Front", "Back", "Shed", "Loft", "Den"] {
      tab.type("Name of room {i + 1}", name)
    }

    tab.click("Remove room 3")
    tab.click("Create house")

    expect tab.is_visible("Oak Lane") and tab.is_visible("€2,450.50 for 4 bedrooms")
    saved = ann.send(Server.houses.mine())
    expect saved[0].details.terms.rooms.map(room => room.name) == ["Front", "Back", "Loft", "Den"]
  })
}

test "a host's mistakes are explained, and what they typed stays" with test_tabs {
  play(() => {
    tab = joined("Ann").open_tab("/new")
    tab.type("Name of the house", "Oak Lane")
    tab.type("Total rent", "0")
    tab.type("Name of room 1", "Loft")
    tab.type("Name of room 2", " loft")
    tab.click("Create house")
    expect tab.is_visible("Enter a rent from 0.01 to 10,000,000.")
    tab.type("Total rent", "900")
    tab.click("Create house")
    expect tab.texts(css(".room-1 .field-error")) == ["That room is already listed."]
    expect tab.value("Name of the house") == "Oak Lane"
  })
}

test "a stranger can't tell a house from one that doesn't exist" {
  play(() => {
    id = joined("Ann").send(Server.houses.create(elm_street()))
    expect joined("Mal").send(Server.houses.one(each(id, "nothing"))) fails e
      and e.message == "You aren't in that house, or it has been deleted."
  })
}

test "one account can set up 200 houses and no more, so it can't fill the store" {
  play(() => {
    mal = joined("Mal")
    for _ in 0..200 { _ = mal.send(Server.houses.create(elm_street())) }
    expect mal.send(Server.houses.create(elm_street())) fails e and e.kind is :forbidden
    _ = joined("Ann").send(Server.houses.create(elm_street()))
  })
}

// ## Telling names apart

expect numbered(["Sam", "Bo", "sam", "Sam"]) == ["Sam", "Bo", "sam (2)", "Sam (3)"]
expect numbered(["Sam", "Sam (2)", "Sam"]) == ["Sam", "Sam (2)", "Sam (3)"]
expect numbered(["Sam Lee", "Sam  Lee"]) == ["Sam Lee", "Sam  Lee (2)"]

test "a doubled space doesn't make a different room" {
  rooms = [Room { id: 1, name: "Back room" }, Room { id: 2, name: "Back  room" }]
  expect check_rooms_differ(rooms) fails e and e.message == "That room is already listed."
}

// Names are built from a few pieces, so that they often look alike.
table Gap      | text: Str {
  space        | " "
  two_spaces   | "  "
  no_break     | "\u{a0}"
  line_break   | "\n"
  nothing      | ""
  zero_width   | "\u{200b}"
  soft_hyphen  | "\u{ad}"
  split_spaces | " \u{200e} "
}

table Ending | text: Str {
  bare       | ""
  lee        | "Lee"
  loud_lee   | "LEE"
  two        | "(2)"
  three      | "(3)"
}

data DrawnName { gap: Gap, ending: Ending }

fn DrawnName.typed(self) -> Text { "Sam{@gap.text}{@ending.text}" }

// What a reader makes of those pieces on a page.
fn as_read(name: Str) -> Text {
  visible = name.replace("\u{200b}", "").replace("\u{ad}", "").replace("\u{200e}", "")
  visible.replace("\u{a0}", " ").lower_ascii().words().list().join(" ")
}

test "housemates all read differently, and only a namesake is numbered" (drawn: [DrawnName; 5]) {
  typed = drawn.map(name => name.typed())
  shown = numbered(typed)
  for position, name in typed {
    earlier = shown[..position].map(other => as_read(other))
    expect not earlier.has(as_read(shown[position]))
    expect (shown[position] != name) == earlier.has(as_read(name))
  }
}

test "rooms are refused just when two of them read the same" (drawn: [DrawnName; 3]) {
  rooms = List.filled_by(drawn.size, id => Room { id, name: drawn[id].typed() })
  if Set.of(rooms.map(room => as_read(room.name))).size == rooms.size {
    check_rooms_differ(rooms)
  } else {
    expect check_rooms_differ(rooms) fails _
  }
}

// ## Editing and deleting

test "changing the rent or the rooms clears everyone's figures, but renaming the house doesn't" {
  play(() => {
    home = Household.awaiting_cy()
    renamed = Details { ..elm_street(), name: "Oak Lane" }
    _ = home.ann.send(Server.houses.update(home.id, Edit.of(elm_street(), renamed)))
    expect home.who_has_answered() == ["Ann", "Bo"]

    var changed = copy renamed
    match each(0..4) {
      0 => changed.terms.total = 3100
      1 => changed.terms.currency = :gbp
      2 => changed.terms.rooms.swap(0, 2)
      else => changed.terms.rooms[0].note = "No window"
    }

    _ = home.ann.send(Server.houses.update(home.id, Edit.of(renamed, changed)))
    expect home.who_has_answered().is_empty()
    expect home.cy.send(home.sealing([1000, 1000, 1000])) fails e
      and e.message.contains("The host has changed the rent or the rooms.")
  })
}

test "a house is only edited or deleted by its host, and only before the reveal" {
  play(() => {
    is_revealed = each(false, true)
    home = if is_revealed { Household.revealed() } else { Household.full() }
    person = if is_revealed { home.ann } else { home.bo }
    change = Edit.of(elm_street(), Details { ..elm_street(), name: "Mine" })
    expect person.send(Server.houses.update(home.id, change)) fails e and e.kind is :forbidden
    expect person.send(Server.houses.delete(home.id)) fails e and e.kind is :forbidden
  })
}

test "the host can't take away a room that a housemate needs" with test_tabs {
  play(() => {
    home = Household.full()
    tab = home.open(home.ann)
    tab.click("Edit house")
    tab.click("Remove room 2")
    tab.click("Save")
    expect tab.has_text(css("form"), "3 people have joined. Remove one before you remove a room.")
  })
}

test "an answer that crosses with a change of rent is refused, and the form starts over"
    with test_tabs {
  play(() => {
    home = Household.full()
    home.cy.send(home.sealing([1000, 1000, 1000]))
    (ann, bo) = (home.open(home.ann), home.open(home.bo))
    ann.click("Edit house")
    ann.type("Total rent", "3300")
    expect ann.has_text(css(".alert"), "clears everyone's figures")
    bo.type("Your figure for Attic", "2000")
    bo.set_network(:late_request(2s))
    bo.click("Seal my figures")
    ann.click("Save")
    expect becomes_true(
      10s,
      () => bo.has_text(css("body"), "The host has changed the rent or the rooms."),
    )
    expect becomes_true(
      10s,
      () => bo.texts(css(".floor .amount")) == ["$1,100", "$1,100", "$1,100"],
    )
    expect home.who_has_answered().is_empty()
    expect home.open(home.cy).has_text(css(".alert"), "That cleared any earlier figures.")
  })
}

test "the host deletes a house, for everyone" with test_tabs {
  play(() => {
    home = Household.awaiting_cy()
    tab = home.open(home.ann)
    tab.click("Edit house")
    tab.click("Delete house")
    tab.click("Delete")
    expect tab.address() == "/" and tab.has_text(css(".empty"), "You aren't in a house yet.")
    expect home.bo.send(Server.houses.mine()).is_empty()
  })
}

test "after the reveal, any housemate can start again from the same rooms" with test_tabs {
  play(() => {
    home = Household.revealed()
    tab = home.open(home.bo)
    tab.click("Start a new round")
    tab.type("Total rent", "3150")
    tab.click("Create house")
    expect tab.texts(css(".floor")) == ["Attic $1,050", "Garden $1,050", "Box $1,050"]
    expect home.bo.send(Server.houses.mine()).map(house => house.outcome is none) == [true, false]
  })
}

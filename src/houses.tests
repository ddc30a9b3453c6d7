import test_tabs { css }
import server/scenarios { anonymous }
import ./account { joined }
import ./household { elm_street }
import ./main { play }

with scenarios

test "each person's list has just their own houses, newest first" with test_tabs {
  play(() => {
    ann = joined("Ann")
    _ = ann.send(Server.houses.create(elm_street()))
    _ = ann.send(Server.houses.create(Details { ..elm_street(), name: "Oak Lane" }))
    expect ann.open_tab("/").texts(css("li h2")) == ["Oak Lane", "Elm Street"]
    expect joined("Bo").send(Server.houses.mine()).is_empty()
    expect anonymous().send(Server.houses.mine()) fails e and e.kind is :signed_out
  })
}

test "a host enters the rent and the bedrooms" with test_tabs {
  play(() => {
    ann = joined("Ann")
    tab = ann.open_tab("/")
    tab.click("Set up a house")
    tab.type("Name of the house", "Oak Lane")
    tab.type("Total rent", "2450.50")
    tab.type("Currency", "Euros")
    expect tab.is_disabled("Remove room 1")
    for _ in 0..3 { tab.click("Add a bedroom") }
    expect tab.is_disabled("Add a bedroom")
    for i, name in ["Front", "Back", "Shed", "Loft", "Den"] {
      tab.type("Name of room {i + 1}", name)
    }

    tab.click("Remove room 3")
    tab.click("Create house")

    expect tab.is_visible("Oak Lane") and tab.is_visible("€2,450.50 for 4 bedrooms")
    saved = ann.send(Server.houses.mine())
    expect saved[0].details.terms.rooms.map(room => room.name) == ["Front", "Back", "Loft", "Den"]
  })
}

test "a host's mistakes are explained, and what they typed stays" with test_tabs {
  play(() => {
    tab = joined("Ann").open_tab("/new")
    tab.type("Name of the house", "Oak Lane")
    tab.type("Total rent", "0")
    tab.type("Name of room 1", "Loft")
    tab.type("Name of room 2", " loft")
    tab.click("Create house")
    expect tab.is_visible("Enter a rent from 0.01 to 10,000,000.")
    tab.type("Total rent", "900")
    tab.click("Create house")
    expect tab.texts(css(".room-1 .field-error")) == ["That room is already listed."]
    expect tab.value("Name of the house") == "Oak Lane"
  })
}

test "a stranger can't tell a house from one that doesn't exist" {
  play(() => {
    id = joined("Ann").send(Server.houses.create(elm_street()))
    expect joined("Mal").send(Server.houses.one(each(id, "nothing"))) fails e
      and e.message == "You aren't in that house, or it has been deleted."
  })
}

expect numbered(["Sam", "Bo", "sam", "Sam"]) == ["Sam", "Bo", "sam (2)", "Sam (3)"]

import test_tabs { css }
import server/scenarios { anonymous }
import ./account { joined }
import ./main { play }

with scenarios

// The house that most tests use.
pub fn elm_street() -> Details {
  Details {
    name: "Elm Street",
    terms: terms.Terms {
      total: 3000,
      rooms: [
        Room { id: 1, name: "Attic", note: "Skylight and its own shower" },
        Room { id: 2, name: "Garden" },
        Room { id: 3, name: "Box" },
      ],
    },
  }
}

test "each person's list has just their own houses, newest first" with test_tabs {
  play(() => {
    ann = joined("Ann")
    _ = ann.send(Server.houses.create(elm_street()))
    _ = ann.send(Server.houses.create(Details { ..elm_street(), name: "Oak Lane" }))
    expect ann.open_tab("/").texts(css("li h2")) == ["Oak Lane", "Elm Street"]
    expect joined("Bo").send(Server.houses.mine()).is_empty()
    expect anonymous().send(Server.houses.mine()) fails e and e.kind is :signed_out
  })
}

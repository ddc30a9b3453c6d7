// Houses of two, four and five at the reveal, since the other scenes all have three people. Each
// amount here was worked out by hand.
import test_tabs { css }
import server/scenarios { TestClient }
import ../share/terms { Cents, Details, Method, Money, Rent, Room, Terms }
import ./account { joined }
import ./household { code_of, seal_in }
import ./housemates
import ./houses
import ./main { play }

with scenarios

// In the order that they join, which isn't that of their names or of their accounts.
const names: List<Text> = ["Ed", "Bo", "Di", "Ann", "Cy"]
const room_names: List<Text> = ["Attic", "Garden", "Box", "Study", "Porch"]

// What one housemate says, and the room and the rent that they should get.
data Part { says: List<Cents>, room: Int, rent: Int }

const house_of_two: List<Part> = [
  Part { says: [100_000, 100_000], room: 1, rent: 90_000 },
  Part { says: [120_001, 79_999], room: 0, rent: 110_000 },
]

// The surplus is 900.03, so the last three get an odd cent.
const house_of_four: List<Part> = [
  Part { says: [110_000, 100_000, 90_000, 100_000], room: 2, rent: 67_500 },
  Part { says: [110_000, 100_000, 60_000, 130_000], room: 3, rent: 107_499 },
  Part { says: [115_000, 125_000, 60_000, 100_000], room: 1, rent: 102_499 },
  Part { says: [145_003, 95_000, 59_997, 100_000], room: 0, rent: 122_502 },
]

// The surplus is 1,250.02, so the last two get an odd cent.
const house_of_five: List<Part> = [
  Part { says: [110_000, 100_000, 90_000, 105_000, 95_000], room: 2, rent: 65_000 },
  Part { says: [120_000, 100_000, 60_000, 100_000, 120_000], room: 4, rent: 95_000 },
  Part { says: [120_000, 95_000, 60_000, 135_000, 90_000], room: 3, rent: 110_000 },
  Part { says: [120_000, 130_000, 60_000, 100_000, 90_000], room: 1, rent: 104_999 },
  Part { says: [150_002, 100_000, 60_000, 100_000, 89_998], room: 0, rent: 125_001 },
]

// Takes a house to the reveal, and returns its id and its people. They answer in the opposite
// order to the one they joined in.
fn settle(parts: [Part], method: Method = :equal_gain) -> (Text, List<TestClient>) {
  people = names[..parts.size].reversed().map(name => joined(name)).reversed()
  agreed = Terms {
    total: Rent(Money.units(parts[0].says.sum())),
    rooms: List.filled_by(parts.size, room => Room { id: room, name: room_names[room] }),
  }

  id = people[0].send(Server.houses.create(Details { name: "Oak Lane", terms: agreed, method }))
  for person in people[1..] {
    _ = person.send(Server.housemates.join(code_of(people[0], id)))
  }

  for position, person in reverse people {
    expect person.send(Server.houses.one(id)).outcome is none
    seal_in(person, id, parts[position].says)
  }

  (id, people)
}

test "every housemate is sent every share, each beside the right person" {
  play(() => {
    parts = each(house_of_two, house_of_four, house_of_five)
    (id, people) = settle(parts)
    for position, person in people {
      house = person.send(Server.houses.one(id))
      shares = house.outcome?.shares else []
      expect shares.map(it => Part { says: it.figures, room: it.room, rent: it.rent }) == parts
      expect shares.map(share => share.person.name) == names[..parts.size]
      expect shares.filter(share => share.person.is_you) == [shares[position]]
      expect person.send(Server.houses.mine()) == [house]
    }
  })
}

test "each of five housemates sees their own room and rent, and the whole house" with test_tabs {
  play(() => {
    (id, people) = settle(house_of_five)
    own: List<List<Text>> = [
      ["Box", "$650"],
      ["Porch", "$950"],
      ["Study", "$1,100"],
      ["Garden", "$1,049.99"],
      ["Attic", "$1,250.01"],
    ]
    for position, person in people {
      tab = person.open_tab("/houses/{id}")
      expect tab.texts(css(".own-share dd")) == own[position]
      expect tab.texts(css(".floor")) == [
        "Attic Cy $1,250.01",
        "Garden Ann $1,049.99",
        "Box Ed $650",
        "Study Di $1,100",
        "Porch Bo $950",
      ]
      expect tab.is_visible("Together, $5,000")
      tab.visit("/")
      expect tab.is_visible("You have {own[position][0]}, and pay {own[position][1]}")
    }
  })
}

test "the working and the copied result have all five housemates" with test_tabs {
  play(() => {
    (id, people) = settle(house_of_five)
    tab = people[4].open_tab("/houses/{id}")
    expect tab.has_text(css("#figures"), "The marked figures come to $6,250.02,")
    expect tab.texts(css("#figures tr")) == [
      "Housemate Attic Garden Box Study Porch",
      "Ed $1,100 $1,000 $900 $1,050 $950",
      "Bo $1,200 $1,000 $600 $1,000 $1,200",
      "Di $1,200 $950 $600 $1,350 $900",
      "Ann $1,200 $1,300 $600 $1,000 $900",
      "Cy $1,500.02 $1,000 $600 $1,000 $899.98",
    ]
    expect tab.texts(css(".chosen")) == ["$900", "$1,200", "$1,350", "$1,300", "$1,500.02"]
    tab.click("What if I swapped with someone?")
    expect tab.texts(css("details li")) == [
      "Taking Box from Ed would lower the combined value by $700.02.",
      "Taking Porch from Bo would lower the combined value by $600.04.",
      "Taking Study from Di would lower the combined value by $650.02.",
      "Taking Garden from Ann would lower the combined value by $600.02.",
    ]

    expect tab.has_text(css("#rents"), "those who joined last get a cent more")
    expect tab.texts(css("#rents tbody tr")) == [
      "Ed Box $900 $250 $650",
      "Bo Porch $1,200 $250 $950",
      "Di Study $1,350 $250 $1,100",
      "Ann Garden $1,300 $250.01 $1,049.99",
      "Cy Attic $1,500.02 $250.01 $1,250.01",
      "Together All rooms $6,250.02 $1,250.02 $5,000",
    ]

    tab.click("Copy the result")
    expect (tab.copied() else "").lines() == [
      "Oak Lane",
      "Attic: Cy pays $1,250.01",
      "Garden: Ann pays $1,049.99",
      "Box: Ed pays $650",
      "Study: Di pays $1,100",
      "Porch: Bo pays $950",
      "Total: $5,000",
      "Method: Equal gain",
    ]
  })
}

test "the page shows the result for a house of four" with test_tabs {
  play(() => {
    (id, people) = settle(house_of_four)
    tab = people[3].open_tab("/houses/{id}")
    expect tab.texts(css(".own-share dd")) == ["Attic", "$1,225.02"]
    expect tab.texts(css(".floor"))
      == ["Attic Ann $1,225.02", "Garden Di $1,024.99", "Box Ed $675", "Study Bo $1,074.99"]
    expect tab.texts(css("#rents tbody tr")) == [
      "Ed Box $900 $225 $675",
      "Bo Study $1,300 $225.01 $1,074.99",
      "Di Garden $1,250 $225.01 $1,024.99",
      "Ann Attic $1,450.03 $225.01 $1,225.02",
      "Together All rooms $4,900.03 $900.03 $4,000",
    ]
  })
}

// Each but the last is tempted by the next one's room. 700.02 is left after the sweeteners.
const chain_of_five: List<Part> = [
  Part { says: [59_998, 70_000, 80_000, 140_000, 150_002], room: 4, rent: 117_002 },
  Part { says: [70_000, 90_000, 125_000, 135_000, 80_000], room: 3, rent: 107_000 },
  Part { says: [80_000, 115_000, 120_000, 92_500, 92_500], room: 2, rent: 97_000 },
  Part { says: [105_000, 110_000, 95_000, 95_000, 95_000], room: 1, rent: 91_999 },
  Part { says: [101_000, 99_000, 100_000, 100_000, 100_000], room: 0, rent: 86_999 },
]

test "four of five can need a sweetener, and an odd cent doesn't make a room better"
    with test_tabs {
  play(() => {
    (id, people) = settle(chain_of_five, method: :no_envy)
    shares = people[0].send(Server.houses.one(id)).outcome?.shares else []
    expect shares.map(it => Part { says: it.figures, room: it.room, rent: it.rent })
      == chain_of_five

    tab = people[2].open_tab("/houses/{id}")
    expect tab.has_text(css("#rents"), "the other $700.02 off. It doesn't divide evenly")
    expect tab.texts(css("#rents li")) == [
      "Ed's sweetener is $190. With a cent less, they'd prefer Study.",
      "Bo's sweetener is $140. With a cent less, they'd prefer Box.",
      "Di's sweetener is $90. With a cent less, they'd prefer Garden.",
      "Ann's sweetener is $40. With a cent less, they'd prefer Attic.",
    ]
    expect tab.texts(css("#gains tbody tr")) == [
      "Attic $800 $869.99 -$69.99",
      "Garden $1,150 $919.99 $230.01",
      "Box Yours $1,200 $970 $230",
      "Study $925 $1,070 -$145",
      "Porch $925 $1,170.02 -$245.02",
    ]
    expect tab.is_visible("No other room beats yours by more than a cent.")
  })
}

// The result's tables have to fit, however long its names and amounts are.
import test_tabs { BrowserTab, css }
import server/scenarios
import ../share/terms { Cents, Details, Money, Rent, Room, Terms }
import ./account { joined_as }
import ./household { code_of, seal_in }
import ./housemates
import ./houses
import ./main { play }

with scenarios, test_tabs

// The people and the rooms are named so, with a number.
data Sample {
  person: Text,
  room: Text,
  figures: List<List<Cents>>,
  currency: terms.Currency,
  is_rounded: Bool = false,
}

// Each person's figures are the previous one's, moved along by a room.
fn in_turn(first: List<Cents>) -> List<List<Cents>> {
  List.filled_by(first.size, i => first[i..] + first[..i])
}

const wordy = Sample {
  person: "Alexandra ",
  room: "Garden room by the kitchen ",
  figures: in_turn([150_002, 100_000, 60_000, 100_000, 89_998]),
  currency: :usd,
}

const widest = Sample {
  person: "W".repeat(39),
  room: "W".repeat(29),
  figures: in_turn([999_999_995, 1, 1, 1, 1]),
  currency: :chf,
}

// A phone puts three rooms side by side. There's a sweetener here too, and a rent below zero.
const widest_of_three = Sample {
  ..widest,
  figures: [[999_999_997, 1, 1], [966_666_665, 33_333_333, 1], [1, 433_333_333, 566_666_665]],
}

// There are sweeteners here too.
const widest_rounded = Sample {
  ..widest,
  figures: [
    [999_999_996, 1, 1, 1, 1],
    [966_666_664, 33_333_333, 1, 1, 1],
    [1, 433_333_333, 566_666_664, 1, 1],
    [1, 1, 233_333_333, 766_666_664, 1],
    [1, 1, 1, 133_333_333, 866_666_664],
  ],
  is_rounded: true,
}

const wordy_rounded = Sample {
  ..wordy,
  figures: [[150_002, 100_000, 60_000, 100_000, 89_998]]
    + in_turn([160_000, 100_000, 60_000, 90_000, 90_000])[1..],
  is_rounded: true,
}

// Short amounts get the largest type.
const cheap_rounded = Sample { ..wordy, figures: in_turn([400, 200, 200]), is_rounded: true }

// No envy has the most columns.
fn open_result(sample: Sample) -> BrowserTab {
  people =
    List.filled_by(sample.figures.size, i => joined_as("{sample.person}{i}", mailbox: "person{i}"))
  agreed = Terms {
    total: Rent(Money.units(sample.figures[0].sum())),
    currency: sample.currency,
    rooms: List.filled_by(people.size, room => Room { id: room, name: "{sample.room}{room}" }),
  }

  id = people[0].send(Server.houses.create(Details {
    name: "Oak Lane",
    terms: agreed,
    method: :no_envy,
    is_rounded: sample.is_rounded,
  }))

  for person in people {
    _ = person.send(Server.housemates.join(code_of(people[0], id)))
  }

  for i, person in people { seal_in(person, id, sample.figures[i]) }

  people[1].open_tab("/houses/{id}")
}

test "every table in the result fits a phone, a small window and a sheet of paper" {
  set_time_limit(2m)
  play(() => {
    sample = each(wordy, widest, widest_of_three, wordy_rounded, widest_rounded, cheap_rounded)
    tab = open_result(sample)
    expect tab.has_text(css("#rents thead"), "Rounding") == sample.is_rounded

    // 769 is the narrowest screen on which the rows aren't cards.
    for (width, is_printing) in [(320, false), (769, false), (900, false), (680, true)] {
      tab.resize(width, 800)
      tab.set_printing(is_printing)
      expect not tab.overflows_horizontally(css("main, .card, :has(> table), td, th"))
    }
  })
}

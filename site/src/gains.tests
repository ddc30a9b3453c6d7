import ../../share/terms { Cents }
import ../../src/houses { Housemate }

const someone = Housemate {
  id: "",
  name: "",
  address: none,
  is_host: false,
  is_you: false,
  has_answered: true,
  has_confirmed: true,
}

// Four rooms at 100 each, with no sweeteners. The first to have joined has the last room, and so
// on.
fn shares_with(figures: List<Cents>) -> List<Share> {
  [3, 2, 1, 0].map(room => Share {
    person: someone,
    figures,
    room,
    sweetener: 0,
    rounding: 0,
    rent: 100,
  })
}

fn better_than_last(figures: List<Cents>) -> Int? {
  shares = shares_with(figures)
  better_share(shares[0], shares)?.room
}

test "a room is only better if it's so by more than a cent" {
  expect better_than_last([99, 101, 100, 100]) is none
  expect better_than_last([98, 102, 100, 100]) == 1
}

test "the best of the better rooms is named, and in a tie the earliest listed" {
  expect better_than_last([105, 120, 110, 65]) == 1
  expect better_than_last([105, 115, 115, 65]) == 1
}

test "a sweetener is for the earliest listed of the rooms that it just makes up for" {
  var shares = shares_with([100, 100, 100, 100])
  expect tempting_room(shares[0], shares) is none
  shares[0].figures = [60, 110, 110, 120]
  shares[0].sweetener = 10
  expect tempting_room(shares[0], shares) == 1
}

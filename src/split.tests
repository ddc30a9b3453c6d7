import random

test "each pays their own figure, less a third of the surplus" {
  // The best rooms are worth 1,400 + 1,200 + 850 = 3,450, which is 450 over.
  figures: List<List<Cents>> = [[1100, 1200, 700], [1150, 1000, 850], [1400, 1000, 600]]
  expect fair_split(figures, 3000, :equal_gain)
    == Split { rooms: [1, 2, 0], rents: [1050, 700, 1250] }
}

test "if everyone agrees, each pays just what they said" {
  expect fair_split([[70, 30], [70, 30]], 100, :equal_gain).rents == [70, 30]
}

test "odd cents come off the rents of those who joined last" {
  expect fair_split([[100, 0, 0], [0, 100, 0], [0, 0, 100]], 100, :equal_gain).rents == [34, 33, 33]
  expect fair_split([[1, 0], [0, 1]], 1, :equal_gain).rents == [1, 0]
}

test "someone can be paid to take a room that nobody wants" {
  expect fair_split([[90, 0, 0], [0, 90, 0], [45, 45, 0]], 90, :equal_gain).rents == [60, 60, -30]
}

test "five people can each put the highest rent on a different room" {
  most = 1_000_000_000
  figures = List.filled_by(
    5,
    person => List.filled_by(5, room => Cents(if room == 4 - person { most } else { 0 })),
  )
  expect fair_split(figures, most, :equal_gain)
    == Split { rooms: [4, 3, 2, 1, 0], rents: List.filled(5, most / 5) }
}

test "an odd cent doesn't decide a room" {
  // The first and the third could swap. The lowest rent would then be a cent higher, but the lowest
  // figure wouldn't, so the order of joining settles it.
  figures: List<List<Cents>> = [
    [120_000, 100_000, 80_000],
    [115_000, 110_000, 75_000],
    [120_000, 100_000, 80_000],
  ]
  expect fair_split(figures, 300_000, :equal_gain)
    == Split { rooms: [0, 1, 2], rents: [116_667, 106_667, 76_666] }
}

// ## No envy

test "one person's sweetener can make another need one" {
  expect fair_split([[1200, 900, 900], [1300, 1200, 500], [800, 1150, 1050]], 3000, :no_envy)
    == Split { rooms: [0, 1, 2], rents: [1100, 1000, 900], sweeteners: [0, 100, 50] }
}

test "a sweetener can be passed along all five people" {
  figures: List<List<Cents>> = [
    [59_998, 70_000, 80_000, 140_000, 150_002],
    [70_000, 90_000, 125_000, 135_000, 80_000],
    [80_000, 115_000, 120_000, 92_500, 92_500],
    [105_000, 110_000, 95_000, 95_000, 95_000],
    [101_000, 99_000, 100_000, 100_000, 100_000],
  ]
  expect fair_split(figures, 500_000, :no_envy) == Split {
    rooms: [4, 3, 2, 1, 0],
    rents: [117_002, 107_000, 97_000, 91_999, 86_999],
    sweeteners: [19_000, 14_000, 9000, 4000, 0],
  }
}

test "sweeteners can use up the whole surplus" {
  expect fair_split([[10, 10, 10], [10, 10, 10], [0, 15, 15]], 30, :no_envy)
    == Split { rooms: [0, 1, 2], rents: [10, 10, 10], sweeteners: [0, 0, 5] }
}

// ## Against a plain model

// The rules in NOTES.md, one after another. It shares no code with `fair_split`.
fn model_split(figures: [List<Cents>], total: Int, method: Method) -> Split {
  people = figures.size

  // Each number of `people` digits, in that base, gives everyone a room.
  var tied = List<List<Int>>()
  for number in 0..people.pow(people) {
    rooms = List.filled_by(people, person => Int(number / people.pow(person) % people))
    if Set.of(rooms).size == people { tied.push(rooms) }
  }

  tied = highest_by(tied, rooms => said_of(figures, rooms).sum())
  tied = highest_by(tied, rooms => said_of(figures, rooms).sorted()[0])
  for person in 0..people { tied = highest_by(tied, rooms => 0 - rooms[person]) }
  [rooms] = tied else panic("the order of joining settles every tie")

  said = said_of(figures, rooms)
  asked = if method == :no_envy { lowered_until_content(figures, rooms) } else { copy said }

  // After the equal parts, what's left over comes off a cent at a time, from the last to join.
  var rents = asked.map(rent => rent - (asked.sum() - total) / people)
  for person in reverse 0..people {
    if rents.sum() > total { rents[person] -= 1 }
  }

  if method == :equal_gain { return Split { rooms, rents } }
  Split { rooms, rents, sweeteners: List.filled_by(people, person => said[person] - asked[person]) }
}

// Whoever would gain more from another room has their rent lowered by just that, until nobody
// would.
fn lowered_until_content(figures: [List<Cents>], rooms: [Int]) -> List<Int> {
  var rents = said_of(figures, rooms), earlier = List<Int>()
  while rents != earlier {
    earlier = rents
    for person, says in figures {
      for other, room in rooms {
        more = (says[room] - rents[other]) - (says[rooms[person]] - rents[person])
        if more > 0 { rents[person] -= more }
      }
    }
  }

  rents
}

fn said_of(figures: [List<Cents>], rooms: [Int]) -> List<Int> {
  List.filled_by(rooms.size, person => Int(figures[person][rooms[person]]))
}

fn highest_by(candidates: [List<Int>], score: fn(List<Int>) -> Int) -> List<List<Int>> {
  highest = candidates.map(score).max()
  candidates.filter(rooms => score(rooms) == highest)
}

test "three people get the model's split, however they divide five cents" {
  method = each(Method.equal_gain, :no_envy)
  var answers = List<List<Cents>>()
  for a in 0..=5 {
    for b in 0..=5 - a { answers.push([Cents(a), Cents(b), Cents(5 - a - b)]) }
  }

  for first in answers {
    for second in answers {
      for third in answers {
        expect fair_split([first, second, third], 5, method)
          == model_split([first, second, third], 5, method)
      }
    }
  }
}

// Everyone puts the same few coins on rooms at random, so that ties are common.
type CoinCount = Int where 1 <= it <= 20
type CoinValue = Int where 1 <= it <= 50_000_000

test "a house of any size gets the model's split" (seed: u32, coins: CoinCount, value: CoinValue) {
  var rng = random.new(seed)
  for people in 2..=5 {
    var figures = List.filled(people, List.filled(people, Cents(0)))
    for edit answer in figures {
      for _ in 0..coins { answer[rng.below(people)] += value }
    }

    for method in Method.all {
      expect fair_split(figures, coins * value, method)
        == model_split(figures, coins * value, method)
    }
  }
}

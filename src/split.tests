import random

test "each pays their own figure, less a third of the surplus" {
  // The best rooms are worth 1,400 + 1,200 + 850 = 3,450, which is 450 over.
  figures: List<List<Cents>> = [[1100, 1200, 700], [1150, 1000, 850], [1400, 1000, 600]]
  expect fair_split(figures, 3000) == Split { rooms: [1, 2, 0], rents: [1050, 700, 1250] }
}

test "if everyone agrees, each pays just what they said" {
  expect fair_split([[70, 30], [70, 30]], 100).rents == [70, 30]
}

test "odd cents come off the rents of those who joined last" {
  expect fair_split([[100, 0, 0], [0, 100, 0], [0, 0, 100]], 100).rents == [34, 33, 33]
  expect fair_split([[1, 0], [0, 1]], 1).rents == [1, 0]
}

test "someone can be paid to take a room that nobody wants" {
  expect fair_split([[90, 0, 0], [0, 90, 0], [45, 45, 0]], 90).rents == [60, 60, -30]
}

test "five people can each put the highest rent on a different room" {
  most = 1_000_000_000
  figures = List.filled_by(
    5,
    person => List.filled_by(5, room => Cents(if room == 4 - person { most } else { 0 })),
  )
  expect fair_split(figures, most)
    == Split { rooms: [4, 3, 2, 1, 0], rents: List.filled(5, most / 5) }
}

test "an odd cent doesn't decide a room" {
  // The first and the third could swap. The lowest rent would then be a cent higher, but the lowest
  // figure wouldn't, so the order of joining settles it.
  figures: List<List<Cents>> = [
    [120_000, 100_000, 80_000],
    [115_000, 110_000, 75_000],
    [120_000, 100_000, 80_000],
  ]
  expect fair_split(figures, 300_000)
    == Split { rooms: [0, 1, 2], rents: [116_667, 106_667, 76_666] }
}

// ## Against a plain model

// The rules in NOTES.md, one after another. It shares no code with `fair_split`.
fn model_split(figures: [List<Cents>], total: Int) -> Split {
  people = figures.size

  // Each number of `people` digits, in that base, gives everyone a room.
  var tied = List<List<Int>>()
  for number in 0..people.pow(people) {
    rooms = List.filled_by(people, person => Int(number / people.pow(person) % people))
    if Set.of(rooms).size == people { tied.push(rooms) }
  }

  tied = highest_by(tied, rooms => said_of(figures, rooms).sum())
  tied = highest_by(tied, rooms => said_of(figures, rooms).sorted()[0])
  for person in 0..people { tied = highest_by(tied, rooms => 0 - rooms[person]) }
  [rooms] = tied else panic("the order of joining settles every tie")

  // After the equal parts, what's left over comes off a cent at a time, from the last to join.
  said = said_of(figures, rooms)
  var rents = said.map(figure => figure - (said.sum() - total) / people)
  for person in reverse 0..people {
    if rents.sum() > total { rents[person] -= 1 }
  }

  Split { rooms, rents }
}

fn said_of(figures: [List<Cents>], rooms: [Int]) -> List<Int> {
  List.filled_by(rooms.size, person => Int(figures[person][rooms[person]]))
}

fn highest_by(candidates: [List<Int>], score: fn(List<Int>) -> Int) -> List<List<Int>> {
  highest = candidates.map(score).max()
  candidates.filter(rooms => score(rooms) == highest)
}

test "three people get the model's split, however they divide five cents" {
  var answers = List<List<Cents>>()
  for a in 0..=5 {
    for b in 0..=5 - a { answers.push([Cents(a), Cents(b), Cents(5 - a - b)]) }
  }

  for first in answers {
    for second in answers {
      for third in answers {
        expect fair_split([first, second, third], 5) == model_split([first, second, third], 5)
      }
    }
  }
}

// Everyone puts the same few coins on rooms at random, so that ties are common.
type CoinCount = Int where 1 <= it <= 20
type CoinValue = Int where 1 <= it <= 50_000_000

test "a house of any size gets the model's split" (seed: u32, coins: CoinCount, value: CoinValue) {
  var rng = random.new(seed)
  for people in 2..=5 {
    var figures = List.filled(people, List.filled(people, Cents(0)))
    for edit answer in figures {
      for _ in 0..coins { answer[rng.below(people)] += value }
    }

    expect fair_split(figures, coins * value) == model_split(figures, coins * value)
  }
}

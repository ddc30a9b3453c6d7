import random
import ./split { fair_split }

fn rounded(figures: [List<Cents>], method: Method = :equal_gain) -> Split {
  round_rents(figures, fair_split(figures, figures[0].sum(), method), method)
}

const usual: List<List<Cents>> = [
  [120_000, 90_000, 90_000],
  [130_000, 120_000, 50_000],
  [80_000, 110_000, 110_000],
]

test "the odd dollars go to the rents that lost the most cents" {
  expect rounded(usual)
    == Split { rooms: [0, 1, 2], rents: [103_400, 103_300, 93_300], roundings: [66, -33, -33] }
  expect rounded(usual, method: :no_envy) == Split {
    rooms: [0, 1, 2],
    rents: [106_700, 96_700, 96_600],
    sweeteners: [0, 10_000, 0],
    roundings: [33, 33, -66],
  }

  last_lost_most: List<List<Cents>> = [
    [120_010, 90_000, 89_990],
    [130_000, 120_020, 49_980],
    [80_000, 115_030, 104_970],
  ]
  expect rounded(last_lost_most)
    == Split { rooms: [0, 1, 2], rents: [105_000, 105_000, 90_000], roundings: [-10, -20, 30] }
}

test "in a tie, whoever joined first pays the dollar" {
  expect rounded([[97_500, 102_500], [120_000, 80_000]])
    == Split { rooms: [1, 0], rents: [91_300, 108_700], roundings: [50, -50] }
}

test "a rent below zero goes down too" {
  expect rounded([[300_000, 0, 0], [290_000, 10_000, 0], [0, 140_000, 160_000]]).rents
    == [243_400, -46_700, 103_300]
}

// ## Where that would break a promise

test "the dollar passes over someone who would pay more than they said" {
  // Before rounding, the rents are 1,000.50 and 999.50.
  expect rounded([[100_099, 99_901], [100_000, 100_000]]).rents == [100_000, 100_000]
}

test "under No envy, it passes over someone who would then prefer another room" {
  // Before rounding they're 883.34, 1,133.33 and 983.33, and the first is as happy with the
  // second's.
  figures: List<List<Cents>> = [
    [80_000, 115_000, 105_000],
    [120_000, 95_000, 85_000],
    [120_000, 105_000, 75_000],
  ]
  expect rounded(figures, method: :no_envy).rents == [88_300, 113_400, 98_300]
}

test "the cents stay if nobody can pay the dollar" {
  expect rounded(
    [[100_050, 99_950], [100_050, 99_950]],
    method: each(Method.equal_gain, :no_envy),
  ).rents == [100_050, 99_950]

  // Whoever paid it would prefer another room.
  figures: List<List<Cents>> = [
    [100_000, 100_000, 100_000],
    [100_000, 100_000, 100_000],
    [0, 140_000, 160_000],
  ]
  expect rounded(figures, method: :no_envy) == fair_split(figures, 300_000, :no_envy)
}

// ## Against a plain model

// The ticket's two steps, for people who can be asked for the dollar in any order.
fn model_rents(exact: [Int], payers: [Int]) -> List<Int> {
  var rents = exact.map(rent => rent - rent.floor_mod(100))
  for person in payers {
    if rents.sum() < exact.sum() { rents[person] += 100 }
  }

  rents
}

fn is_everyone_content(figures: [List<Cents>], rooms: [Int], rents: [Int], method: Method) -> Bool {
  List
    .filled_by(rooms.size, person => {
      gains = List.filled_by(rooms.size, other => figures[person][rooms[other]] - rents[other])
      gains[person] >= 0 and (method == :equal_gain or gains.all(gain => gain - gains[person] <= 1))
    })
    .all(is_content => is_content)
}

// The rules in NOTES.md, one after another. It shares no code with `round_rents`.
fn model_rounding(figures: [List<Cents>], exact: Split, method: Method) -> List<Int> {
  people = List.filled_by(figures.size, person => Int(person))
  lost = exact.rents.map(rent => rent.floor_mod(100))
  by_ticket = model_rents(exact.rents, people.sorted_by(person => 0 - lost[person]))
  if is_everyone_content(figures, exact.rooms, by_ticket, method) { return by_ticket }

  // Each number picks some payers. The first to join is its highest bit, so they win a tie.
  var best = copy exact.rents, most_lost = 0
  for number in 0..Int(2).pow(people.size) {
    payers = people.filter(person => number / Int(2).pow(people.size - 1 - person) % 2 == 1)
    if payers.size * 100 != lost.sum() or payers.any(person => lost[person] == 0) { continue }
    (rents, lost_in_all) = (model_rents(exact.rents, payers), payers.sum(person => lost[person]))
    if lost_in_all >= most_lost and is_everyone_content(figures, exact.rooms, rents, method) {
      best = rents
      most_lost = lost_in_all
    }
  }

  best
}

// Everyone puts the same coins on rooms at random. Small ones leave little surplus, and so little
// room to round up.
type Dollars = Int where 1 <= it <= 20

test "a house of any size gets the model's rents" (seed: u32, dollars: Dollars) {
  var rng = random.new(seed)
  for people in 2..=5 {
    for coin in [1, 5, 25, 50, 100] {
      var figures = List.filled(people, List.filled(people, Cents(0)))
      for edit answer in figures {
        for _ in 0..dollars * 100 / coin { answer[rng.below(people)] += coin }
      }

      for method in Method.all {
        exact = fair_split(figures, dollars * 100, method)
        shares = round_rents(figures, exact, method)
        expect shares.rents == model_rounding(figures, exact, method)
        expect shares.rooms == exact.rooms and shares.sweeteners == exact.sweeteners
        expect List.filled_by(people, person => shares.rents[person] - shares.rounding(person))
          == exact.rents
      }
    }
  }
}

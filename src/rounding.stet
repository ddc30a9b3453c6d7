// Rounds the rents to whole dollars, or whole units of another currency. All amounts are in cents.
import ../share/terms { Cents, Details, Method, dollar, max_rooms }
import ./assignment { comes_before, is_assignment, is_square }
import ./split { Split, fair_split }

// The result for a house, with its rents rounded if it asks for that.
pub fn final_split(figures: [List<Cents>], details: Details) -> Split {
  require is_square(figures) and figures.all(row => row.sum() == details.terms.total.units)

  spec unrounded = fair_split(figures, details.terms.total.units, details.method)
  claim if details.is_rounded {
    result == round_rents(figures, unrounded, details.method)
  } else {
    result == unrounded
  }

  // Rounding never changes who gets which room, and never moves a rent by a dollar or more.
  claim result.rooms == unrounded.rooms and result.sweeteners == unrounded.sweeteners
  claim result.rents.size == figures.size
  claim every person in 0..figures.size {
    result.rents[person] == unrounded.rents[person] + result.rounding(person)
      and -100 < result.rounding(person) < 100
  }

  // It breaks none of the promises that `fair_split` keeps.
  claim result.rents.sum() == details.terms.total.units
  claim is_harmless(figures, result.rooms, result.rents, details.method)

  // There's always an answer.
  claim never panics except ["deep recursion"]

  exact = fair_split(figures, details.terms.total.units, details.method)
  if details.is_rounded { round_rents(figures, exact, details.method) } else { exact }
}

// Rounds each rent down, and adds a dollar each to those that lost the most cents, until they make
// the total again. That could charge someone more than they said, or bring back envy. So this takes
// the nearest rounding that does neither, and leaves the cents if there's none (see NOTES.md).
fn round_rents(figures: [List<Cents>], exact: Split, method: Method) -> Split {
  require is_square(figures) and is_assignment(exact.rooms, figures.size, figures.size)
  require exact.rents.size == figures.size and are_in_range(exact.rents)

  claim result.rooms == exact.rooms and result.sweeteners == exact.sweeteners
  claim result == exact or is_allowed(figures, exact, method, result.rents)
  claim result == exact or every person in 0..figures.size {
    result.rents[person] == exact.rents[person] + result.rounding(person)
  }

  // If there's any way to round them, they're rounded, by the nearest. In a tie, the earlier to
  // join pays.
  claim every other: List<Int> {
    if is_allowed(figures, exact, method, other) {
      is_allowed(figures, exact, method, result.rents)
        and is_preferred(exact.rents, result.rents, other)
    }
  }

  // So the dollars go just by the cents that were lost, unless that would break a promise.
  claim every other: List<Int> {
    if is_allowed(figures, exact, method, other) and goes_in_turn(exact.rents, other) {
      result.rents == other
    }
  }

  rents = nearest_allowed(figures, exact, method) else return exact
  prove rents.size == exact.rents.size and are_in_range(rents)
  prove every other: List<Int> {
    if is_allowed(figures, exact, method, other) and goes_in_turn(exact.rents, other) {
      rents == other
    }
  } by {
    if is_allowed(figures, exact, method, other) and goes_in_turn(exact.rents, other) {
      in_turn_is_nearest(exact.rents, other, rents)
    }
  }

  Split {
    ..exact,
    rents,
    roundings: List.filled_by(rents.size, person => rents[person] - exact.rents[person]),
  }
}

fn nearest_allowed(figures: [List<Cents>], exact: Split, method: Method) -> List<Int>? {
  require is_square(figures) and is_assignment(exact.rooms, figures.size, figures.size)
  require exact.rents.size == figures.size and are_in_range(exact.rents)
  claim if result is some(rents) { is_allowed(figures, exact, method, rents) }
  claim every other: List<Int> {
    if is_allowed(figures, exact, method, other) {
      result is some(rents) and is_preferred(exact.rents, rents, other)
    }
  }

  total = total_of(exact.rents)
  allowed = all_roundings(exact.rents).filter(way => {
    total_of(way) == total and keeps_promises(figures, exact.rooms, way, method)
  })

  prove every way in allowed {
    is_allowed(figures, exact, method, way) and are_in_range(way)
  }

  prove every way: List<Int> {
    if is_allowed(figures, exact, method, way) { allowed.has(way) }
  }

  prove every a: List<Int>, b: List<Int> {
    if a.size == b.size and not (b < a) { a == b or comes_before(a, b) }
  } by {
    order_of_lists(a, b)
  }

  // Of two that are as near, the larger list is the one in which the earlier to join pays.
  allowed.max_by(way => (0 - distance(exact.rents, way), way))
}

// No rent is over the highest total, so none is further below zero than the others' sum.
fn are_in_range(rents: [Int]) -> Bool { rents.all(rent => -4_000_000_000 <= rent <= 1_000_000_000) }

fn total_of(rents: [Int]) -> Int {
  require rents.size <= max_rooms and are_in_range(rents)

  rents.sum()
}

// Every way to take each rent up or down to a whole dollar. Five people have at most 32.
fn all_roundings(rents: [Int]) -> List<List<Int>> {
  require are_in_range(rents)
  claim every way in result { is_rounding(rents, way) and are_in_range(way) }
  claim every way: List<Int> {
    if is_rounding(rents, way) { result.has(way) }
  }

  var found: List<List<Int>> = [[]]
  for done, rent in rents {
    invariant every way in found { is_rounding(rents[..done], way) }
    invariant every way: List<Int> {
      if is_rounding(rents[..done], way) { found.has(way) }
    }

    down = rent.floor_div(dollar) * dollar
    prove every way: List<Int> {
      if is_rounding(rents[..done + 1], way) {
        is_rounding(rents[..done], way[..done])
          and found.has(way[..done])
          and (way == way[..done] + [down]
            or (down != rent and way == way[..done] + [down + dollar]))
      }
    }

    lower = found.map(earlier => earlier + [down])
    found = if down == rent {
      lower
    } else {
      lower + found.map(earlier => earlier + [down + dollar])
    }
  }

  found
}

// This is least when the rents that go up are those that would lose the most cents by going down.
fn distance(exact: [Int], rents: [Int]) -> Int {
  require exact.size == rents.size <= max_rooms and are_in_range(exact) and are_in_range(rents)
  claim result == cents_moved(exact, rents)

  List.filled_by(exact.size, person => (rents[person] - exact[person]).abs()).sum()
}

fn keeps_promises(figures: [List<Cents>], rooms: [Int], rents: [Int], method: Method) -> Bool {
  require is_square(figures) and is_assignment(rooms, figures.size, figures.size)
  require rents.size == figures.size and are_in_range(rents)
  claim result == is_harmless(figures, rooms, rents, method)

  for person, says in figures {
    own_gain = says[rooms[person]] - rents[person]
    if own_gain < 0 { return false }
    for other, room in rooms {
      if method == :no_envy and says[room] - rents[other] > own_gain + 1 { return false }
    }
  }

  true
}

// ## What the claims mean

// Each rent is a whole number of dollars, and less than a dollar from what it was.
spec fn is_rounding(exact: [Int], rents: [Int]) -> Bool {
  rents.size == exact.size and every person in 0..exact.size {
    rents[person].floor_mod(100) == 0 and -100 < rents[person] - exact[person] < 100
  }
}

// Nobody pays more than they said. Under No envy, no other room beats theirs by more than a cent.
spec fn is_harmless(figures: [List<Cents>], rooms: [Int], rents: [Int], method: Method) -> Bool {
  is_square(figures)
    and is_assignment(rooms, figures.size, figures.size)
    and rents.size == figures.size
    and every person, says in figures {
      rents[person] <= says[rooms[person]] and every other in 0..figures.size {
        method != :no_envy
          or says[rooms[other]] - rents[other] <= says[rooms[person]] - rents[person] + 1
      }
    }
}

spec fn is_allowed(figures: [List<Cents>], exact: Split, method: Method, rents: [Int]) -> Bool {
  is_rounding(exact.rents, rents)
    and rents.sum() == exact.rents.sum()
    and is_harmless(figures, exact.rooms, rents, method)
}

spec fn cents_moved(exact: [Int], rents: [Int]) -> Int {
  range_list(0, exact.size)
    .sum(person => ((rents.get(person) else 0) - (exact.get(person) else 0)).abs())
}

spec fn is_preferred(exact: [Int], rents: [Int], other: [Int]) -> Bool {
  (cents, other_cents) = (cents_moved(exact, rents), cents_moved(exact, other))
  cents < other_cents or (cents == other_cents and (rents == other or comes_before(other, rents)))
}

// Whoever's rent goes up would have lost more cents than anyone's that goes down, or as many and
// joined first.
spec fn goes_in_turn(exact: [Int], rents: [Int]) -> Bool {
  rents.size == exact.size and every up in 0..exact.size {
    every down in 0..exact.size {
      if rents[up] > exact[up] and rents[down] < exact[down] {
        (lost, other_lost) = (exact[up].floor_mod(100), exact[down].floor_mod(100))
        lost > other_lost or (lost == other_lost and up < down)
      }
    }
  }
}

// ## Why the nearest rounding is the one that goes in turn

// Any other moves a dollar from someone to someone else who is behind them in line. That moves more
// cents, or as many while a later joiner pays.
proof fn in_turn_is_nearest(exact: [Int], in_turn: [Int], other: [Int]) {
  require exact.size <= max_rooms and is_rounding(exact, in_turn) and is_rounding(exact, other)
  require in_turn.sum() == other.sum() and goes_in_turn(exact, in_turn)
  claim other == in_turn or not is_preferred(exact, other, in_turn)

  people = range_list(0, exact.size)
  shifts = people.map(p => other[p] - in_turn[p])
  costs = people.map(p => (other[p] - exact[p]).abs() - (in_turn[p] - exact[p]).abs())
  prove shifts.sum() == 0
  prove costs.sum() == cents_moved(exact, other) - cents_moved(exact, in_turn)
  prove every p in 0..exact.size {
    (shifts[p] == 0 and costs[p] == 0)
      or (shifts[p] == 100
        and in_turn[p] < exact[p]
        and costs[p] == 100 - 2 * exact[p].floor_mod(100))
      or (shifts[p] == -100
        and in_turn[p] > exact[p]
        and costs[p] == 2 * exact[p].floor_mod(100) - 100)
  }

  trades_cost(shifts, costs)
}

// Dollars are shifted from some people to others, and each such trade has a cost. If it's nothing,
// the dollar goes to a later joiner.
proof fn trades_cost(shifts: [Int], costs: [Int]) {
  require shifts.size == costs.size <= max_rooms and shifts.sum() == 0
  require every p in 0..shifts.size {
    shifts[p] == 100 or shifts[p] == -100 or (shifts[p] == 0 and costs[p] == 0)
  }

  require every from in 0..shifts.size {
    every to in 0..shifts.size {
      if shifts[from] < 0 < shifts[to] {
        costs[from] + costs[to] >= if from < to { 0 } else { 1 }
      }
    }
  }

  claim costs.sum() >= 0
  claim every first in 0..shifts.size {
    if shifts[first] > 0 and every earlier in 0..first { shifts[earlier] == 0 } { costs.sum() > 0 }
  }

  write_out(shifts)
  write_out(costs)
}

// The prover can then try every case.
proof fn write_out(xs: [Int]) {
  require xs.size <= max_rooms
  claim xs.sum()
    == (xs.get(0) else 0)
      + (xs.get(1) else 0)
      + (xs.get(2) else 0)
      + (xs.get(3) else 0)
      + (xs.get(4) else 0)
}

proof fn order_of_lists(a: List<Int>, b: List<Int>) {
  claim if a.size == b.size and not (b < a) { a == b or comes_before(a, b) }
}

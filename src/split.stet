// Turns everyone's figures into rooms and rents. All amounts are in cents.
import ../share/terms { Cents, Method }
import ./assignment { combined_value, is_assignment, is_square, wins_tie }
import ./sweeteners

// Each person's room, and what they pay for it. A rent can be below zero (see NOTES.md).
// `sweeteners` is empty under Equal gain. `roundings` has what rounding added to each rent, and is
// empty if they weren't rounded.
pub data Split {
  rooms: List<Int>,
  rents: List<Int>,
  sweeteners: List<Int> = [],
  roundings: List<Int> = [],
}

pub fn Split.sweetener(self, person: Int) -> Int { @sweeteners.get(person) else 0 }

pub fn Split.rounding(self, person: Int) -> Int { @roundings.get(person) else 0 }

pub fn fair_split(figures: [List<Cents>], total: Cents, method: Method) -> Split {
  require is_square(figures) and figures.all(row => row.sum() == total)

  spec people = figures.size

  // Everyone gets a room of their own, and no other way to do that has a higher combined value.
  claim is_assignment(result.rooms, people, people)
  claim every other: List<Int> {
    if is_assignment(other, people, people) {
      combined_value(figures, other) <= combined_value(figures, result.rooms)
    }
  }

  // Any other that's worth as much loses by the rule for ties.
  claim every other: List<Int> {
    if is_assignment(other, people, people)
        and combined_value(figures, other) == combined_value(figures, result.rooms) {
      other == result.rooms or wins_tie(figures, result.rooms, other)
    }
  }

  // Under No envy, the sweeteners are the smallest that leave nobody preferring another room.
  claim if method == :no_envy {
    sweeteners.are_enough(figures, result.rooms, result.sweeteners)
      and sweeteners.are_needed(figures, result.rooms, result.sweeteners)
  }

  // Each rent is the person's own figure, less their sweetener, less an equal part of what's left
  // of the surplus, to within a cent.
  claim result.sweeteners.size == if method == :no_envy { people } else { 0 }
  claim result.rents.size == people
  claim every person in 0..people {
    left = combined_value(figures, result.rooms) - total - result.sweeteners.sum()
    left - people < equal_part(figures, result, person) * people < left + people
  }

  // Someone who joined later gets as large a part as someone who joined earlier, or one cent more.
  claim every later in 0..people {
    every earlier in 0..later {
      0 <= equal_part(figures, result, later) - equal_part(figures, result, earlier) <= 1
    }
  }

  // The landlord gets exactly the total, and nobody pays more than they said their room was worth.
  claim result.rents.sum() == total
  claim every person in 0..people {
    result.rents[person] <= figures[person][result.rooms[person]]
  }

  // Under No envy, by anyone's own figures, no other room at its rent beats theirs by more than a
  // cent.
  claim if method == :no_envy {
    every person, says in figures {
      own_gain = says[result.rooms[person]] - result.rents[person]
      every other in 0..people {
        says[result.rooms[other]] - result.rents[other] <= own_gain + 1
      }
    }
  }

  // Nothing is rounded yet.
  claim result.roundings.is_empty()

  // There's always an answer.
  claim never panics except ["deep recursion"]

  rooms = assignment.best(figures)
  own = assignment.own_figures(figures, rooms)
  match method {
    :equal_gain => {
      proof some_assignment_covers(figures, total)
      Split { rents: rents_for(own, total), rooms }
    }
    :no_envy => {
      offered = sweeteners.smallest(figures, rooms)
      proof sweeteners.leave_the_total(figures, rooms, offered, total)
      sweetened = List.filled_by(own.size, person => Cents(own[person] - offered[person]))
      Split { rents: rents_for(sweetened, total), rooms, sweeteners: offered }
    }
  }
}

// What comes off someone's own figure, besides their sweetener.
spec fn equal_part(figures: [List<Cents>], shares: Split, person: Int) -> Int {
  require is_square(figures) and is_assignment(shares.rooms, figures.size, figures.size)
  require 0 <= person < figures.size and shares.rents.size == figures.size

  figures[person][shares.rooms[person]] - shares.sweetener(person) - shares.rents[person]
}

// Takes the same off each price, so that they make the total. Any cents that don't divide evenly
// come off the rents of those who are last in the list.
fn rents_for(prices: [Cents], total: Cents) -> List<Int> {
  require 1 <= prices.size <= terms.max_rooms
  proved require prices.sum() >= total
  claim result.size == prices.size and result.sum() == total
  claim every person in 0..result.size {
    excess = (prices[person] - result[person]) * result.size - (prices.sum() - total)
    0 - result.size < excess < result.size
  }

  claim every later in 0..result.size {
    every earlier in 0..later {
      0 <= (prices[later] - result[later]) - (prices[earlier] - result[earlier]) <= 1
    }
  }

  people = prices.size
  surplus = prices.sum() - total
  first_with_odd_cent = people - surplus % people
  var rents = List<Int>()
  for person, price in prices {
    invariant rents.sum()
      == prices[..person].sum() - person * (surplus / people) - max(0, person - first_with_odd_cent)

    odd_cent = if person >= first_with_odd_cent { 1 } else { 0 }
    rents.push(price - surplus / people - odd_cent)
  }

  rents
}

// ## Why the surplus is never below zero

// Imagine that everyone moves along by one room each month. After a full turn, each has had every
// room once, which is worth the total to them. So the average month's combined value is the total,
// and some month's is at least that.
proof fn some_assignment_covers(figures: [List<Cents>], total: Int) {
  require is_square(figures) and figures.all(row => row.sum() == total)
  claim any month in 0..figures.size {
    combined_value(figures, rooms_in(month, figures.size)) >= total
  }

  people = figures.size
  all = range_list(0, people)
  prove every person in all { all.sum(month => value_in(month, figures, person)) == total } by {
    full_turn(figures, person)
  }

  sum_by_rows_or_columns(
    all,
    all,
    (person, month) => value_in(month, figures, person),
    _ => total,
    month => combined_value(figures, rooms_in(month, people)),
  )
}

proof fn full_turn(figures: [List<Cents>], person: Int) {
  require is_square(figures) and 0 <= person < figures.size
  claim range_list(0, figures.size).sum(month => value_in(month, figures, person))
    == figures[person].sum()

  row = figures[person]
  prove range_list(0, figures.size).map(month => value_in(month, figures, person))
    == row[person..] + row[..person]
}

spec fn room_in(month: Int, people: Int, person: Int) -> Int {
  if person + month < people { person + month } else { person + month - people }
}

spec fn rooms_in(month: Int, people: Int) -> List<Int> {
  range_list(0, people).map(person => room_in(month, people, person))
}

spec fn value_in(month: Int, figures: [List<Cents>], person: Int) -> Int {
  figures.get(person)?.get(room_in(month, figures.size, person)) else 0
}

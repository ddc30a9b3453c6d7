// Turns everyone's figures into rooms and rents. All amounts are in cents.
import ../share/terms { Cents }
import ./assignment { combined_value, is_assignment, is_square, wins_tie }

// Each person's room, and what they pay for it. A rent can be below zero (see NOTES.md).
pub data Split { rooms: List<Int>, rents: List<Int> }

pub fn fair_split(figures: [List<Cents>], total: Cents) -> Split {
  require is_square(figures) and figures.all(row => row.sum() == total)

  spec people = figures.size

  // Everyone gets a room of their own, and no other way to do that has a higher combined value.
  claim is_assignment(result.rooms, people, people)
  claim every other: List<Int> {
    if is_assignment(other, people, people) {
      combined_value(figures, other) <= combined_value(figures, result.rooms)
    }
  }

  // Any other that's worth as much loses by the rule for ties.
  claim every other: List<Int> {
    if is_assignment(other, people, people)
        and combined_value(figures, other) == combined_value(figures, result.rooms) {
      other == result.rooms or wins_tie(figures, result.rooms, other)
    }
  }

  // Each rent is the person's own figure less an equal part of the surplus, to within a cent.
  claim result.rents.size == people
  claim every person in 0..people {
    discount = figures[person][result.rooms[person]] - result.rents[person]
    surplus = combined_value(figures, result.rooms) - total
    surplus - people < discount * people < surplus + people
  }

  // Someone who joined later gets as much off as someone who joined earlier, or one cent more.
  claim every later in 0..people {
    every earlier in 0..later {
      laters_discount = figures[later][result.rooms[later]] - result.rents[later]
      earliers_discount = figures[earlier][result.rooms[earlier]] - result.rents[earlier]
      0 <= laters_discount - earliers_discount <= 1
    }
  }

  // The landlord gets exactly the total, and nobody pays more than they said their room was worth.
  claim result.rents.sum() == total
  claim every person in 0..people {
    result.rents[person] <= figures[person][result.rooms[person]]
  }

  // There's always an answer.
  claim never panics except ["deep recursion"]

  rooms = assignment.best(figures)
  proof some_assignment_covers(figures, total)
  Split { rents: rents_for(assignment.own_figures(figures, rooms), total), rooms }
}

// Any cents that don't divide evenly come off the rents of those who are last in the list.
fn rents_for(own_figures: [Cents], total: Cents) -> List<Int> {
  require 1 <= own_figures.size <= terms.max_rooms
  proved require own_figures.sum() >= total
  claim result.size == own_figures.size and result.sum() == total
  claim every person in 0..result.size {
    excess = (own_figures[person] - result[person]) * result.size - (own_figures.sum() - total)
    0 - result.size < excess < result.size
  }

  claim every later in 0..result.size {
    every earlier in 0..later {
      0 <= (own_figures[later] - result[later]) - (own_figures[earlier] - result[earlier]) <= 1
    }
  }

  people = own_figures.size
  surplus = own_figures.sum() - total
  first_with_odd_cent = people - surplus % people
  var rents = List<Int>()
  for person, figure in own_figures {
    invariant rents.sum()
      == own_figures[..person].sum()
        - person * (surplus / people)
        - max(0, person - first_with_odd_cent)

    odd_cent = if person >= first_with_odd_cent { 1 } else { 0 }
    rents.push(figure - surplus / people - odd_cent)
  }

  rents
}

// ## Why the surplus is never below zero

// Imagine that everyone moves along by one room each month. After a full turn, each has had every
// room once, which is worth the total to them. So the average month's combined value is the total,
// and some month's is at least that.
proof fn some_assignment_covers(figures: [List<Cents>], total: Int) {
  require is_square(figures) and figures.all(row => row.sum() == total)
  claim any month in 0..figures.size {
    combined_value(figures, rooms_in(month, figures.size)) >= total
  }

  people = figures.size
  all = range_list(0, people)
  prove every person in all { all.sum(month => value_in(month, figures, person)) == total } by {
    full_turn(figures, person)
  }

  sum_by_rows_or_columns(
    all,
    all,
    (person, month) => value_in(month, figures, person),
    _ => total,
    month => combined_value(figures, rooms_in(month, people)),
  )
}

proof fn full_turn(figures: [List<Cents>], person: Int) {
  require is_square(figures) and 0 <= person < figures.size
  claim range_list(0, figures.size).sum(month => value_in(month, figures, person))
    == figures[person].sum()

  row = figures[person]
  prove range_list(0, figures.size).map(month => value_in(month, figures, person))
    == row[person..] + row[..person]
}

spec fn room_in(month: Int, people: Int, person: Int) -> Int {
  if person + month < people { person + month } else { person + month - people }
}

spec fn rooms_in(month: Int, people: Int) -> List<Int> {
  range_list(0, people).map(person => room_in(month, people, person))
}

spec fn value_in(month: Int, figures: [List<Cents>], person: Int) -> Int {
  figures.get(person)?.get(room_in(month, figures.size, person)) else 0
}

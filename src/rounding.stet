// Rounds the rents to whole dollars, or whole units of another currency. All amounts are in cents.
import ../share/terms { Cents, Details, Method, dollar }
import ./assignment { is_assignment, is_square }
import ./split { Split, fair_split }

// The result for a house, with its rents rounded if it asks for that.
pub fn final_split(figures: [List<Cents>], details: Details) -> Split {
  require is_square(figures) and figures.all(row => row.sum() == details.terms.total.units)

  exact = fair_split(figures, details.terms.total.units, details.method)
  if details.is_rounded { round_rents(figures, exact, details.method) } else { exact }
}

// Rounds each rent down, and adds a dollar each to those that lost the most cents, until they make
// the total again. That could charge someone more than they said, or bring back envy. So this takes
// the nearest rounding that does neither, and leaves the cents if there's none (see NOTES.md).
fn round_rents(figures: [List<Cents>], exact: Split, method: Method) -> Split {
  require is_square(figures) and is_assignment(exact.rooms, figures.size, figures.size)
  require exact.rents.size == figures.size

  // Of two that are as near, the larger list is the one in which the earlier to join pays.
  rents = all_roundings(exact.rents)
      .filter(
        way => way.sum() == exact.rents.sum() and keeps_promises(figures, exact.rooms, way, method)
      )
      .max_by(way => (0 - distance(exact.rents, way), way))
    else return exact

  Split {
    ..exact,
    rents,
    roundings: List.filled_by(rents.size, person => rents[person] - exact.rents[person]),
  }
}

// Every way to take each rent up or down to a whole dollar. Five people have at most 32.
fn all_roundings(rents: [Int]) -> List<List<Int>> {
  var found: List<List<Int>> = [[]]
  for rent in rents {
    down = rent.floor_div(dollar) * dollar
    lower = found.map(earlier => earlier + [down])
    found = if down == rent {
      lower
    } else {
      lower + found.map(earlier => earlier + [down + dollar])
    }
  }

  found
}

// This is least when the rents that go up are those that would lose the most cents by going down.
fn distance(exact: [Int], rents: [Int]) -> Int {
  require exact.size == rents.size

  List.filled_by(exact.size, person => (rents[person] - exact[person]).abs()).sum()
}

fn keeps_promises(figures: [List<Cents>], rooms: [Int], rents: [Int], method: Method) -> Bool {
  require is_square(figures) and is_assignment(rooms, figures.size, figures.size)
  require rents.size == figures.size

  for person, says in figures {
    own_gain = says[rooms[person]] - rents[person]
    if own_gain < 0 { return false }
    for other, room in rooms {
      if method == :no_envy and says[room] - rents[other] > own_gain + 1 { return false }
    }
  }

  true
}

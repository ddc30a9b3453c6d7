// Who gets which room. People and rooms go by their positions, so `figures[person][room]` is what a
// room is worth to someone, in cents, and an assignment lists each person's room.
import ../share/terms { Cents, max_rooms }

// Each of `people` has one of `room_count` rooms, and no two have the same.
pub fn is_assignment(rooms: [Int], people: Int, room_count: Int) -> Bool {
  claim result
    == (rooms.size == people and every a in 0..people {
      0 <= rooms[a] < room_count and every b in 0..a { rooms[a] != rooms[b] }
    })

  if rooms.size != people { return false }
  for person, room in rooms {
    if room < 0 or room >= room_count or rooms[..person].has(room) { return false }
  }

  true
}

// There are as many people as rooms, and each has a figure for every room.
pub fn is_square(figures: [List<Cents>]) -> Bool {
  1 <= figures.size <= max_rooms and figures.all(row => row.size == figures.size)
}

// What the rooms are worth in all to the people who get them.
pub spec fn combined_value(figures: [List<Cents>], rooms: [Int]) -> Int {
  range_list(0, rooms.size).sum(person => figures.get(person)?.get(rooms.get(person) else 0) else 0)
}

// The least that anyone said of the room that they get.
pub spec fn lowest_figure(figures: [List<Cents>], rooms: [Int]) -> Int {
  require is_square(figures) and is_assignment(rooms, figures.size, figures.size)

  own_figures(figures, rooms).min() else 0
}

// Of those whose rooms differ, the first to have joined gets an earlier room in `a` than in `b`.
pub spec fn comes_before(a: [Int], b: [Int]) -> Bool {
  any person in 0..min(a.size, b.size) { a[..person] == b[..person] and a[person] < b[person] }
}

// The higher lowest figure wins a tie, and after that the order of joining settles it.
pub spec fn wins_tie(figures: [List<Cents>], rooms: [Int], other: [Int]) -> Bool {
  require is_square(figures)
  require is_assignment(rooms, figures.size, figures.size)
  require is_assignment(other, figures.size, figures.size)

  (lowest, others_lowest) = (lowest_figure(figures, rooms), lowest_figure(figures, other))
  lowest > others_lowest or (lowest == others_lowest and comes_before(rooms, other))
}

// Each person's figure for their own room.
pub fn own_figures(figures: [List<Cents>], rooms: [Int]) -> List<Cents> {
  require is_square(figures) and is_assignment(rooms, figures.size, figures.size)
  claim result.size == figures.size
  claim every person in 0..result.size { result[person] == figures[person][rooms[person]] }
  claim result.sum() == combined_value(figures, rooms)

  List.filled_by(figures.size, person => figures[person][rooms[person]])
}

// Five people have only 120 assignments, so this tries them all. Of those that tie, it prefers the
// one whose lowest figure is highest, since that's least likely to give a rent below zero.
pub fn best(figures: [List<Cents>]) -> List<Int> {
  require is_square(figures)
  claim is_assignment(result, figures.size, figures.size)
  claim every other: List<Int> {
    if is_assignment(other, figures.size, figures.size) {
      combined_value(figures, other) <= combined_value(figures, result)
    }
  }

  claim every other: List<Int> {
    if is_assignment(other, figures.size, figures.size)
        and combined_value(figures, other) == combined_value(figures, result) {
      other == result or wins_tie(figures, result, other)
    }
  }

  prove is_assignment(range_list(0, figures.size), figures.size, figures.size)
  all_assignments(figures.size, figures.size).max_by(rooms => rank(figures, rooms))
    else panic("there are as many rooms as people")
}

fn rank(figures: [List<Cents>], rooms: [Int]) -> (Int, Int) {
  require is_square(figures) and is_assignment(rooms, figures.size, figures.size)
  claim result.0 == combined_value(figures, rooms) and result.1 == lowest_figure(figures, rooms)

  own = own_figures(figures, rooms)
  (own.sum(), own.min() else panic("there's at least one person"))
}

spec fn is_in_order(assignments: [List<Int>]) -> Bool {
  every later in 0..assignments.size {
    every earlier in 0..later { comes_before(assignments[earlier], assignments[later]) }
  }
}

// Every way to give rooms to `people`, in dictionary order.
fn all_assignments(people: Size, room_count: Size) -> List<List<Int>> {
  claim terminates
  claim every rooms in result { is_assignment(rooms, people, room_count) }
  claim every rooms: List<Int> {
    if is_assignment(rooms, people, room_count) { result.has(rooms) }
  }

  claim is_in_order(result)

  if people == 0 { return [[]] }

  // allow(deep-input): it goes one level deeper for each person, and there are at most five.
  shorter = all_assignments(people - 1, room_count)
  var found = List<List<Int>>()
  for done, earlier in shorter {
    invariant every rooms: List<Int> {
      if is_assignment(rooms, people, room_count) and shorter[..done].has(rooms[..people - 1]) {
        found.has(rooms)
      }
    }

    invariant is_in_order(found)
    invariant every rooms in found {
      every next in done..shorter.size { comes_before(rooms, shorter[next]) }
    }

    prove every rooms: List<Int> {
      if is_assignment(rooms, people, room_count) and rooms[..people - 1] == earlier {
        rooms == earlier + [rooms[people - 1]] and not earlier.has(rooms[people - 1])
      }
    }

    longer = with_each_free_room(earlier, room_count)
    prove every rooms in longer {
      every previous in found { comes_before(previous, rooms) }
    }

    prove every rooms in longer {
      every next in done + 1..shorter.size { comes_before(rooms, shorter[next]) }
    }

    found.append(longer)
  }

  found
}

fn with_each_free_room(taken: List<Int>, room_count: Size) -> List<List<Int>> {
  claim every rooms in result {
    any room in 0..room_count { not taken.has(room) and rooms == taken + [room] }
  }

  claim every room in 0..room_count { taken.has(room) or result.has(taken + [room]) }
  claim is_in_order(result)

  var found = List<List<Int>>()
  for room in 0..room_count {
    invariant every tried in 0..room { taken.has(tried) or found.has(taken + [tried]) }

    if not taken.has(room) { found.push(taken + [room]) }
  }

  found
}

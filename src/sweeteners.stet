// What has to come off each person's own figure, so that nobody would rather have another room.
// People go by their positions, and amounts are in cents.
import ../share/terms { Cents }
import ./assignment { combined_value, is_assignment, is_square }

// No other way to give out the rooms has a higher combined value.
pub spec fn is_best(figures: [List<Cents>], rooms: [Int]) -> Bool {
  is_square(figures)
    and is_assignment(rooms, figures.size, figures.size)
    and every other: List<Int> {
      if is_assignment(other, figures.size, figures.size) {
        combined_value(figures, other) <= combined_value(figures, rooms)
      }
    }
}

// None of these is below zero, and with them nobody would gain more from another room than from
// their own.
pub spec fn are_enough(figures: [List<Cents>], rooms: [Int], offered: [Int]) -> Bool {
  offered.size == rooms.size and every person in 0..rooms.size {
    offered[person] >= 0 and every other in 0..rooms.size {
      others_rent = said(figures, other, rooms[other]) - offered[other]
      said(figures, person, rooms[other]) - others_rent <= offered[person]
    }
  }
}

// Any sweeteners that are enough give each person at least what these do.
pub spec fn are_needed(figures: [List<Cents>], rooms: [Int], offered: [Int]) -> Bool {
  offered.size == rooms.size and every others: List<Int> {
    if are_enough(figures, rooms, others) {
      every person in 0..rooms.size { offered[person] <= others[person] }
    }
  }
}

spec fn said(figures: [List<Cents>], person: Int, room: Int) -> Int {
  figures.get(person)?.get(room) else 0
}

pub fn smallest(figures: [List<Cents>], rooms: [Int]) -> List<Int> {
  proved require is_best(figures, rooms)
  claim are_enough(figures, rooms, result) and are_needed(figures, rooms, result)
  claim never panics

  // One person's sweetener can make another need one. Each round follows that a person further.
  var offered = List.filled(figures.size, 0)
  proof before_any_round(figures, rooms, offered)
  for round in 1..figures.size {
    invariant follows_chains(figures, rooms, offered, round) and are_needed(figures, rooms, offered)
    invariant every amount in offered { 0 <= amount <= round * 1_000_000_000 }

    next = List.filled_by(figures.size, person => best_gain(figures, rooms, offered, person))
    proof after_a_round(figures, rooms, offered, next, round)
    offered = next
  }

  proof after_the_last_round(figures, rooms, offered)
  offered
}

// The most that someone would gain from any room, their own included, at these sweeteners.
fn best_gain(figures: [List<Cents>], rooms: [Int], offered: [Int], person: Int) -> Int {
  claim is_best_gain(figures, rooms, offered, person, result)

  gains = List.filled_by(rooms.size, other => {
    figures[person][rooms[other]] - (figures[other][rooms[other]] - offered[other])
  })

  gains.max() else panic("there's at least one room")
}

spec fn is_best_gain(
  figures: [List<Cents>],
  rooms: [Int],
  offered: [Int],
  person: Int,
  amount: Int,
) -> Bool {
  offered.size >= rooms.size
    and (every other in 0..rooms.size {
      envy(figures, rooms, person, other) + offered[other] <= amount
    })
    and any other in 0..rooms.size {
      envy(figures, rooms, person, other) + offered[other] == amount
    }
}

// What `person` would gain from the other's room, if its rent were the other's figure for it.
spec fn envy(figures: [List<Cents>], rooms: [Int], person: Int, other: Int) -> Int {
  room = rooms.get(other) else 0
  said(figures, person, room) - said(figures, other, room)
}

// ## Why those rounds are enough

// A chain is a line of different people, each of whom looks at the next one's room. A sweetener
// ends up as the most envy along any chain that starts with its owner, and no chain is longer than
// the house.
spec fn is_chain(chain: [Int], people: Int) -> Bool {
  chain.size >= 1 and every a in 0..chain.size {
    0 <= chain[a] < people and every b in 0..a { chain[a] != chain[b] }
  }
}

spec fn envy_along(figures: [List<Cents>], rooms: [Int], chain: [Int]) -> Int {
  if chain.size < 2 { return 0 }
  envy(figures, rooms, chain[0], chain[1]) + envy_along(figures, rooms, chain[1..])
}

spec fn starts_chain_of(figures: [List<Cents>], rooms: [Int], person: Int, amount: Int) -> Bool {
  any chain: List<Int> {
    is_chain(chain, rooms.size)
      and chain[0] == person
      and amount <= envy_along(figures, rooms, chain)
  }
}

// Each amount makes up for its owner's chains of up to `length` people, and is no more than some
// chain has.
spec fn follows_chains(figures: [List<Cents>], rooms: [Int], offered: [Int], length: Int) -> Bool {
  offered.size == rooms.size
    and (every person in 0..rooms.size { starts_chain_of(figures, rooms, person, offered[person]) })
    and every chain: List<Int> {
      if is_chain(chain, rooms.size) and chain.size <= length {
        envy_along(figures, rooms, chain) <= offered[chain[0]]
      }
    }
}

proof fn before_any_round(figures: [List<Cents>], rooms: [Int], offered: [Int]) {
  require offered.size == rooms.size and every amount in offered { amount == 0 }
  claim follows_chains(figures, rooms, offered, 1)

  prove every person in 0..rooms.size { starts_chain_of(figures, rooms, person, 0) } by {
    prove is_chain([person], rooms.size) and envy_along(figures, rooms, [person]) == 0
  }
}

proof fn after_a_round(
  figures: [List<Cents>],
  rooms: [Int],
  offered: [Int],
  next: [Int],
  length: Int,
) {
  require is_best(figures, rooms)
    and follows_chains(figures, rooms, offered, length)
    and length >= 1
  require are_needed(figures, rooms, offered) and next.size == rooms.size
  require every person in 0..rooms.size {
    is_best_gain(figures, rooms, offered, person, next[person])
  }

  claim follows_chains(figures, rooms, next, length + 1) and are_needed(figures, rooms, next)

  prove every person in 0..rooms.size { starts_chain_of(figures, rooms, person, next[person]) } by {
    prove every other in 0..rooms.size {
      starts_chain_of(figures, rooms, person, envy(figures, rooms, person, other) + offered[other])
    } by {
      go_in_front(figures, rooms, person, other, offered[other])
    }
  }
}

proof fn after_the_last_round(figures: [List<Cents>], rooms: [Int], offered: [Int]) {
  require is_best(figures, rooms) and follows_chains(figures, rooms, offered, rooms.size)
  require every amount in offered { amount >= 0 }
  claim are_enough(figures, rooms, offered)

  prove every chain: List<Int> {
    if is_chain(chain, rooms.size) { chain.size <= rooms.size }
  } by {
    pigeonhole_in_range(chain, person => person, 0, rooms.size)
  }

  prove every person in 0..rooms.size {
    every other in 0..rooms.size {
      envy(figures, rooms, person, other) + offered[other] <= offered[person]
    }
  } by {
    go_in_front(figures, rooms, person, other, offered[other])
  }
}

proof fn go_in_front(figures: [List<Cents>], rooms: [Int], person: Int, other: Int, amount: Int) {
  require is_best(figures, rooms) and 0 <= person < rooms.size
  require starts_chain_of(figures, rooms, other, amount)
  claim starts_chain_of(figures, rooms, person, envy(figures, rooms, person, other) + amount)

  prove every chain: List<Int> {
    if is_chain(chain, rooms.size) {
      starts_chain_of(
        figures,
        rooms,
        person,
        envy(figures, rooms, person, chain[0]) + envy_along(figures, rooms, chain),
      )
    }
  } by {
    go_in_front_of(figures, rooms, person, chain)
  }
}

// If they're in the chain already, that closes a ring, which can be left out at no loss.
proof fn go_in_front_of(figures: [List<Cents>], rooms: [Int], person: Int, chain: [Int]) {
  require is_best(figures, rooms) and 0 <= person < rooms.size and is_chain(chain, rooms.size)
  claim starts_chain_of(
    figures,
    rooms,
    person,
    envy(figures, rooms, person, chain[0]) + envy_along(figures, rooms, chain),
  )

  pigeonhole_in_range(chain, it => it, 0, rooms.size)
  if chain.find(person) is some(at) {
    cut_chain(figures, rooms, chain, at)
    trading_adds_the_envy(figures, rooms, chain[..at + 1])
  } else {
    longer = [person] + chain
    prove is_chain(longer, rooms.size) and longer[1..] == chain
  }
}

proof fn cut_chain(figures: [List<Cents>], rooms: [Int], chain: [Int], at: Int) {
  require 0 <= at < chain.size
  claim envy_along(figures, rooms, chain)
    == envy_along(figures, rooms, chain[..at + 1]) + envy_along(figures, rooms, chain[at..])

  if at > 0 { cut_chain(figures, rooms, chain[1..], at - 1) }
}

// Each in the ring takes the next one's room, and the last takes the first's.
spec fn traded(rooms: [Int], ring: [Int]) -> List<Int> {
  require is_chain(ring, rooms.size)
  claim result.size == rooms.size

  if ring.size == 1 { return rooms }
  traded(rooms, ring[1..])
    .with_item_at(ring[0], rooms[ring[1]])
    .with_item_at(ring[ring.size - 1], rooms[ring[0]])
}

// So under the best assignment, the envy around a ring never adds up to more than zero.
proof fn trading_adds_the_envy(figures: [List<Cents>], rooms: [Int], ring: [Int]) {
  require is_assignment(rooms, rooms.size, rooms.size) and is_chain(ring, rooms.size)

  spec after = traded(rooms, ring)
  spec last = ring[ring.size - 1]
  claim is_assignment(after, rooms.size, rooms.size) and after[last] == rooms[ring[0]]
  claim every person in 0..rooms.size { ring.has(person) or after[person] == rooms[person] }
  claim combined_value(figures, after) - combined_value(figures, rooms)
    == envy_along(figures, rooms, ring) + envy(figures, rooms, last, ring[0])

  if ring.size > 1 {
    trading_adds_the_envy(figures, rooms, ring[1..])
    rest = traded(rooms, ring[1..])

    // The first joins the others' ring by swapping with the last, which is two moves.
    one_moves(figures, rest, ring[0], rooms[ring[1]])
    one_moves(figures, rest.with_item_at(ring[0], rooms[ring[1]]), last, rooms[ring[0]])
  }
}

proof fn one_moves(figures: [List<Cents>], rooms: [Int], person: Int, room: Int) {
  require 0 <= person < rooms.size
  claim combined_value(figures, rooms.with_item_at(person, room)) - combined_value(figures, rooms)
    == said(figures, person, room) - said(figures, person, rooms[person])
}

// ## Why they fit in the surplus

// Someone has no sweetener, or everyone could do with a cent less. That person gains nothing, and
// envies nobody. So each room's rent is still at least their figure for it, and their figures make
// the total.
pub proof fn leave_the_total(figures: [List<Cents>], rooms: [Int], offered: [Int], total: Int) {
  require is_best(figures, rooms) and figures.all(row => row.sum() == total)
  require are_enough(figures, rooms, offered) and are_needed(figures, rooms, offered)
  claim every person in 0..rooms.size { offered[person] <= figures[person][rooms[person]] }
  claim combined_value(figures, rooms) - offered.sum() >= total

  less = offered.map(amount => amount - 1)
  prove less[0] < offered[0] and not are_enough(figures, rooms, less)
  prove offered.has(0)

  content = offered.find(0) else return
  everyone = range_list(0, rooms.size)
  each_room_once(figures[content], rooms)
  sum_le(
    everyone,
    person => figures[content][rooms[person]] + offered[person],
    person => said(figures, person, rooms[person]),
  )
  prove everyone.map(person => offered[person]) == offered
}

proof fn each_room_once(row: [Cents], rooms: [Int]) {
  require is_assignment(rooms, row.size, row.size)
  claim range_list(0, rooms.size).sum(person => row[rooms[person]]) == row.sum()

  pigeonhole_in_range(rooms, room => room, 0, rooms.size)
  in_order_of_rooms(row, rooms)
  all = range_list(0, rooms.size)
  prove all.map(room => if rooms.has(room) { row[room] } else { 0 }) == row
}

proof fn in_order_of_rooms(row: [Cents], taken: [Int]) {
  require is_assignment(taken, taken.size, row.size)
  claim taken.sum(room => row[room])
    == range_list(0, row.size).sum(room => if taken.has(room) { row[room] } else { 0 })

  first = taken.first() else return
  in_order_of_rooms(row, taken[1..])
  sum_differs_at(
    range_list(0, row.size),
    first,
    room => if taken.has(room) { row[room] } else { 0 },
    room => if taken[1..].has(room) { row[room] } else { 0 },
  )
}

// What has to come off each person's own figure, so that nobody would rather have another room.
// People go by their positions, and amounts are in cents.
import ../share/terms { Cents }
import ./assignment { is_assignment, is_square }

// `rooms` has to have the highest combined value, or no sweeteners would do.
pub fn smallest(figures: [List<Cents>], rooms: [Int]) -> List<Int> {
  require is_square(figures) and is_assignment(rooms, figures.size, figures.size)

  // One person's sweetener can make another need one. Each round follows that a person further.
  var offered = List.filled(figures.size, 0)
  for _ in 1..figures.size {
    offered = List.filled_by(figures.size, person => best_gain(figures, rooms, offered, person))
  }

  offered
}

// The most that someone would gain from any room, their own included, at these sweeteners.
fn best_gain(figures: [List<Cents>], rooms: [Int], offered: [Int], person: Int) -> Int {
  gains = List.filled_by(rooms.size, other => envy(figures, rooms, person, other) + offered[other])
  gains.max() else panic("there's at least one room")
}

// What `person` would gain from the other's room, if its rent were the other's figure for it.
fn envy(figures: [List<Cents>], rooms: [Int], person: Int, other: Int) -> Int {
  figures[person][rooms[other]] - figures[other][rooms[other]]
}

test "each pays their own figure, less a third of the surplus" {
  // The best rooms are worth 1,400 + 1,200 + 850 = 3,450, which is 450 over.
  figures: List<List<Cents>> = [[1100, 1200, 700], [1150, 1000, 850], [1400, 1000, 600]]
  expect fair_split(figures, 3000) == Split { rooms: [1, 2, 0], rents: [1050, 700, 1250] }
}

test "if everyone agrees, each pays just what they said" {
  expect fair_split([[70, 30], [70, 30]], 100).rents == [70, 30]
}

test "odd cents come off the rents of those who joined last" {
  expect fair_split([[100, 0, 0], [0, 100, 0], [0, 0, 100]], 100).rents == [34, 33, 33]
  expect fair_split([[1, 0], [0, 1]], 1).rents == [1, 0]
}

test "someone can be paid to take a room that nobody wants" {
  expect fair_split([[90, 0, 0], [0, 90, 0], [45, 45, 0]], 90).rents == [60, 60, -30]
}

test "five people can each put the highest rent on a different room" {
  most = 1_000_000_000
  figures = List.filled_by(
    5,
    person => List.filled_by(5, room => Cents(if room == 4 - person { most } else { 0 })),
  )
  expect fair_split(figures, most)
    == Split { rooms: [4, 3, 2, 1, 0], rents: List.filled(5, most / 5) }
}

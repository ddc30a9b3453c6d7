test "there's one assignment for each order of the rooms" {
  expect all_assignments(3, 3) == [[0, 1, 2], [0, 2, 1], [1, 0, 2], [1, 2, 0], [2, 0, 1], [2, 1, 0]]
  expect all_assignments(5, 5).size == 120
}

test "the highest figure for a room doesn't always win it" {
  // The first person values room 0 most, but the house gains more from their having room 1.
  expect best([[51, 49, 0], [50, 20, 30], [30, 30, 40]]) == [1, 0, 2]
}

test "a tie goes to the assignment whose lowest figure is highest" {
  // 70 + 60 + 10 and 70 + 30 + 40 both make 140.
  expect best([[70, 20, 10], [10, 60, 30], [50, 40, 10]]) == [0, 2, 1]
}

test "if everyone agrees, they get the rooms in the order that they joined" {
  expect best([[20, 50, 30], [20, 50, 30], [20, 50, 30]]) == [0, 1, 2]
}

test "openings go in the middle, then beside each other, then wherever" {
  var wall = Wall { width: 2860, height: 2400 }
  for _ in 0..4 { add_opening(edit wall, :door) }
  expect wall.openings.map(opening => opening.left) == [1000, 100, 1900, 0]
  expect wall.misfit(2) is none and wall.misfit(3) == :overlapping
}

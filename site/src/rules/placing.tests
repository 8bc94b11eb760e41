import ./samples { exact_mm }

test "openings go in the middle, then beside each other, then wherever" {
  var wall = Wall { width: 2860 * mm, height: 2400 * mm }
  for _ in 0..4 { add_opening(edit wall, :door) }
  expect wall.openings.map(opening => exact_mm(opening.left)) == [1000, 100, 1900, 0]
  expect wall.misfit(2) is none and wall.misfit(3) == :overlapping
}

test "an opening stops at either corner, and at the left one if it's wider than its wall" {
  (width, distance, left) = each((2860, -5000, 0), (2860, 5000, 2000), (800, 10, 0))
  var wall = Wall {
    width: width * mm,
    height: 2400 * mm,
    openings: [Opening { ..usual(:door), left: 1000 * mm }],
  }

  slide(edit wall, 0, distance * mm)
  expect wall.openings[0].left == left * mm
}

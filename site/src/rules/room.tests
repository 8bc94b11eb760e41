const door = Opening { kind: :door, left: 200, width: 800, height: 2000 }

fn wall_with(take openings: Openings) -> Wall { Wall { width: 3000, height: 2400, openings } }

test "walls are laid side by side, and openings move along with them" {
  room = unfold([Wall { width: 4000, height: 2600 }, wall_with([door])])
  expect (room.width(), room.height()) == (7000, 2600)
  expect room.openings == [Rect { left: 4200, right: 5000, bottom: 0, top: 2000 }]
  expect room.area() == 10_400_000 + 7_200_000 - 1_600_000
}

test "a stretch that only touches a taller wall isn't raised by it" {
  room = unfold([Wall { width: 4000, height: 2600 }, wall_with([])])
  expect room.height_between(4000, 4500) == 2400
  expect room.height_between(3999, 4500) == 2600
}

test "an opening may touch a corner, the ceiling or another opening" {
  expect wall_with([Opening { ..door, left: 2200, height: 2400 }]).misfit(0) is none
  expect wall_with([door, Opening { ..door, left: 1000 }]).misfit(1) is none
  expect wall_with([door, Opening { ..door, sill: 2000, height: 300 }]).misfit(1) is none
}

test "an opening that's a millimeter out doesn't fit" {
  expect wall_with([Opening { ..door, left: 2201 }]).misfit(0) == :past_corner
  expect wall_with([Opening { ..door, sill: 401 }]).misfit(0) == :above_ceiling
  expect wall_with([door, Opening { ..door, left: 999 }]).misfit(1) == :overlapping
}

test "an opening that doesn't fit is counted as wall" {
  room = unfold([wall_with([door, door, Opening { ..door, left: 2900 }])])
  expect room.area() == 7_200_000 - 1_600_000
}

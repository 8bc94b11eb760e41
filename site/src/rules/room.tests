const door = Opening { kind: :door, left: 200 * mm, width: 800 * mm, height: 2000 * mm }

fn wall_with(take openings: Openings) -> Wall {
  Wall { width: 3000 * mm, height: 2400 * mm, openings }
}

test "walls are laid side by side, and openings move along with them" {
  room = unfold([Wall { width: 4000 * mm, height: 2600 * mm }, wall_with([door])])
  expect (room.width(), room.height()) == (7000 * mm, 2600 * mm)
  expect room.openings == [Rect { left: 4200 * mm, right: 5000 * mm, bottom: 0, top: 2000 * mm }]
  expect room.area() == (10_400_000 + 7_200_000 - 1_600_000) * mm * mm
}

test "a stretch that only touches a taller wall isn't raised by it" {
  room = unfold([Wall { width: 4000 * mm, height: 2600 * mm }, wall_with([])])
  expect room.height_between(4000 * mm, 4500 * mm) == 2400 * mm
  expect room.height_between(3999 * mm, 4500 * mm) == 2600 * mm
}

test "an opening may touch a corner, the ceiling or another opening" {
  expect wall_with([Opening { ..door, left: 2200 * mm, height: 2400 * mm }]).misfit(0) is none
  expect wall_with([door, Opening { ..door, left: 1000 * mm }]).misfit(1) is none
  expect wall_with([door, Opening { ..door, sill: 2000 * mm, height: 300 * mm }]).misfit(1) is none
}

test "an opening that's a millimeter out doesn't fit" {
  expect wall_with([Opening { ..door, left: 2201 * mm }]).misfit(0) == :past_corner
  expect wall_with([Opening { ..door, sill: 401 * mm }]).misfit(0) == :above_ceiling
  expect wall_with([door, Opening { ..door, left: 999 * mm }]).misfit(1) == :overlapping
}

test "an opening that doesn't fit is counted as wall" {
  room = unfold([wall_with([door, door, Opening { ..door, left: 2900 * mm }])])
  expect room.area() == (7_200_000 - 1_600_000) * mm * mm
}

import ./centering
import ./paper { Hanging }
import ./room { Wall, unfold }
import ./samples { exact_mm }
import ./units { mm }

fn uncentered(room: Room, roll_width: RollWidth, hanging: Hanging) -> List<Strip> {
  lay_out(room, roll_width, hanging.corners, centering.narrowing(none, room, roll_width, hanging))
}

fn edges(hanging: Hanging) -> List<(Int, Int, Int)> {
  two_walls = unfold([
    Wall { width: 1200 * mm, height: 2400 * mm },
    Wall { width: 800 * mm, height: 2700 * mm },
  ])
  uncentered(two_walls, 500 * mm, hanging)
    .map(strip => (exact_mm(strip.left), exact_mm(strip.right), exact_mm(strip.height)))
}

test "a strip that goes round a corner is as tall as the taller wall" {
  expect edges(Hanging {})
    == [(0, 500, 2400), (500, 1000, 2400), (1000, 1500, 2700), (1500, 2000, 2700)]
}

test "each wall can start with a fresh strip" {
  expect edges(Hanging { corners: :fresh_strip })[2..]
    == [(1000, 1200, 2400), (1200, 1700, 2700), (1700, 2000, 2700)]
}

test "a narrower first strip moves the seams" {
  expect edges(Hanging { first_strip_percent: 40 }).map(edge => edge.1)
    == [200, 700, 1200, 1700, 2000]
}

test "one more millimeter of wall takes one more strip" {
  expect uncentered(
    unfold([Wall { width: 1060 * mm, height: 2400 * mm }]),
    530 * mm,
    Hanging {},
  ).size == 2
  expect uncentered(
    unfold([Wall { width: 1061 * mm, height: 2400 * mm }]),
    530 * mm,
    Hanging {},
  ).size == 3
}

test "a narrowed first strip that a corner cuts short is slit on both sides" {
  nook = unfold([
    Wall { width: 150 * mm, height: 2400 * mm },
    Wall { width: 600 * mm, height: 2400 * mm },
  ])
  strips = uncentered(nook, 500 * mm, Hanging { corners: :fresh_strip, first_strip_percent: 40 })
  expect strips.map(strip => (exact_mm(strip.inset), exact_mm(strip.width())))
    == [(300, 150), (0, 500), (0, 100)]
}

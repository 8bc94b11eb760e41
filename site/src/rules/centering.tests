import ./estimate { Estimate }
import ./plumb { Mark }
import ./project { Project }
import ./samples { bare_room, exact_mm, window_room }
import ./units { mm }

fn centered(project: Project, wall: WallIndex, anchor: Anchor) -> Estimate {
  Estimate(Project { ..project, centering: Centering { target: Target { wall }, anchor } })
}

fn widths(plan: Estimate) -> List<Int> { plan.strips.map(strip => exact_mm(strip.width())) }

fn short_pieces(plan: Estimate) -> List<(Text, Int)> {
  plan.pieces.filter(it => it.is_short()).map(it => (it.label(), exact_mm(it.length)))
}

fn line_of(plan: Estimate) -> (Int, Mark, Int)? {
  plumb.line(plan).map(line => (line.strip.number, line.mark, exact_mm(line.from_corner)))
}

test "a seam is centered on a window, allowing for the lap before it" {
  plan = Estimate(window_room)
  expect widths(plan) == [240] + List.filled(9, 530) + [10] and plan.rolls.size == 3
  expect plan.slit_parts(plan.strips[4]).map(part => exact_mm(part.width())) == [190, 340]
  expect short_pieces(plan) == [("7a", 400), ("7b", 1000), ("8a", 400), ("8b", 1000)]
  expect line_of(plan) == some((8, :seam, 1400))
}

test "a centered strip's plumb line is at its left edge" {
  centering = Centering { target: Target { wall: 1, opening: 0 }, anchor: :strip }
  plan = Estimate(Project { ..window_room, centering })
  expect (plan.strips.size, widths(plan)[0]) == (10, 505)
  expect short_pieces(plan) == [("7a", 400), ("7b", 1000)]
  expect line_of(plan) == some((7, :left_edge, 1135))
}

test "with fresh strips, only that wall's first strip is narrowed, whatever the slider says" {
  hanging = Hanging { ..window_room.hanging, corners: :fresh_strip, first_strip_percent: 50 }
  plan = Estimate(Project { ..window_room, hanging })
  expect widths(plan) == [530, 530, 530, 410, 340, 530, 530, 530, 530, 530, 10]
  expect plan.strips.filter(it => it.inset > 0).map(it => (it.number, it.inset)) == [(5, 190 * mm)]
}

test "a room that's centered already keeps its full first strip" {
  expect widths(centered(bare_room([2120]), 0, :seam)) == List.filled(4, 530)
  expect widths(centered(bare_room([1590]), 0, :strip)) == List.filled(3, 530)
}

test "if the strip's left edge is off the wall, the plumb line is at its middle" {
  nook = centered(bare_room([400]), 0, :strip)
  expect (nook.strips[0].inset, widths(nook)) == (65 * mm, [400])
  expect line_of(nook) == some((1, :middle, 200))

  // The edge is at the corner, then in the lap, and then on the wall before.
  (width, mark, line) =
    each((530, Mark.left_edge, 0), (520, Mark.middle, 260), (300, Mark.middle, 150))
  room = Project { ..bare_room([1000, width]), hanging: Hanging { overlap: 20 * mm } }
  expect line_of(centered(room, 1, :strip)) == some((3, mark, line))
}

test "while the opening doesn't fit, the slider's width is used" {
  var room = window_room
  room.hanging.first_strip_percent = 50
  room.walls[1].openings[0].left = 2000 * mm
  expect widths(Estimate(room))[0] == 265 and line_of(Estimate(room)) is none
}

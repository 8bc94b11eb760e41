import ./estimate { Estimate }
import ./ledger
import ./paper { Hanging, Paper }
import ./project { Project }
import ./room { Opening, Wall }
import ./samples { bare_room, exact_mm }
import ./units { mm }

const narrow_roll = Paper { width: 500 * mm, length: 10_050 * mm }

fn widths(plan: Estimate, number: Int) -> List<Int> {
  plan.slit_parts(plan.strips[number - 1]).map(part => exact_mm(part.width()))
}

fn lengths(plan: Estimate) -> List<Int> { plan.pieces.map(piece => exact_mm(piece.length)) }

fn counts(plan: Estimate) -> (Int, Int, Int) {
  (plan.strips.size, plan.rolls.size, ledger.rolls_by_area(plan))
}

test "an overlap of 2.5 cm can take another roll, and the count by area stays" {
  room = bare_room([3450, 2900, 3450, 2900])
  expect counts(Estimate(room)) == (24, 6, 6) and widths(Estimate(room), 7) == [530]

  plan = Estimate(Project { ..room, hanging: Hanging { overlap: 25 * mm } })
  expect counts(plan) == (25, 7, 6)
  expect [7, 13, 19, 25].map(number => widths(plan, number))
    == [[295, 235], [40, 490], [335, 195], [55]]
}

test "fresh strips have no overlap" {
  hanging = Hanging { corners: :fresh_strip, overlap: each(0, 25, 40) * mm }
  plan = Estimate(Project { ..bare_room([3450, 2900, 3450, 2900]), hanging })
  expect counts(plan) == (26, 7, 6) and widths(plan, 7) == [270]
}

test "a door at the corner doesn't span a strip that has the lap" {
  var room = Project { ..bare_room([1000, 980]), paper: narrow_roll }
  room.walls[1].openings.push(Opening { kind: :door, left: 0, width: 600 * mm, height: 2000 * mm })
  expect lengths(Estimate(room)) == [2500, 2500, 500, 2500]

  room.hanging.overlap = 20 * mm
  expect lengths(Estimate(room)) == [2500, 2500, 2500, 2500]
  expect widths(Estimate(room), 3) == [20, 480]
}

test "a strip with any of a lap is as tall as the next wall, and the next strip finishes the lap" {
  walls = [Wall { width: 990 * mm, height: 2000 * mm }, Wall { width: 980 * mm, height: 2600 * mm }]
  plan = Estimate(Project { walls, paper: narrow_roll, hanging: Hanging { overlap: 20 * mm } })
  expect lengths(plan) == [2100, 2700, 2700, 2700]
  expect [2, 3, 4].map(number => widths(plan, number)) == [[500], [10, 490], [490]]
}

test "a strip that only finishes the lap is no taller than the wall that it lies on" {
  walls = [Wall { width: 990 * mm, height: 2600 * mm }, Wall { width: 980 * mm, height: 2000 * mm }]
  plan = Estimate(Project { walls, paper: narrow_roll, hanging: Hanging { overlap: 20 * mm } })
  expect lengths(plan) == [2700, 2700, 2100, 2100]
}

test "a strip that ends with the lap isn't slit, and one that turns two corners is slit twice" {
  hanging = Hanging { overlap: 40 * mm }
  plan = Estimate(Project { ..bare_room([490, 50, 100, 900]), hanging })
  expect [1, 2].map(number => widths(plan, number)) == [[530], [90, 140, 300]]
}

import ./paper { Hanging }
import ./project { Project }
import ./room { Opening }
import ./samples { bare_room, exact_mm }

// Each sliver's strip, and its width in millimeters.
fn found(project: Project, overlap: Int = 0) -> List<(Int, Int)> {
  plan = Estimate(Project { ..project, hanging: Hanging { overlap: overlap * mm } })
  of(plan).map(sliver => (sliver.strip.number, exact_mm(sliver.part.width())))
}

test "a strip, or a part of one, is a sliver if it's under 10 cm wide" {
  expect found(bare_room([629])) == [(2, 99)]
  expect found(bare_room([630])) == []
  expect found(bare_room([3450, 2900, 3450, 2900])) == [(12, 10)]
  expect found(bare_room([3450, 2900, 3450, 2900]), overlap: 25) == [(13, 40), (25, 55)]
}

test "a lap counts with the part before it" {
  expect found(bare_room([610, 1200]), overlap: 19) == [(2, 99)]
  expect found(bare_room([610, 1200]), overlap: 20) == []
}

test "the end of a lap is a sliver if it's all that a strip has before its slit" {
  expect found(bare_room([520, 1200]), overlap: 20) == [(2, 10)]
  expect found(bare_room([510, 1200]), overlap: 20) == []
}

test "a strip can have two slivers" {
  expect found(bare_room([580, 450, 560])) == [(2, 50), (2, 30)]
}

test "a narrow strip is one sliver however many pieces it's in, and none if it has no paper" {
  (sill, height, slivers) = each((900, 1200, 1), (0, 2400, 0))
  var room = bare_room([600])
  room.walls[0].openings.push(Opening {
    kind: :window,
    left: 500 * mm,
    sill: sill * mm,
    width: 100 * mm,
    height: height * mm,
  })

  expect found(room).size == slivers
}

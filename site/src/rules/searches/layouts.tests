import ../samples { from_top }
import ../units { mm }

// A longer roll would have too many orders of cuts for the slow model to try.
const short_roll = Paper { ..from_top, length: 5000 * mm }

// A slow model, which unrolls the paper 100 mm at a time until it matches.
fn unrolled_for(shape: Shape, from: Int) -> Int {
  var start = from
  while start % short_roll.repeat != shape.phase { start += 100 * mm }
  start + shape.length
}

// Tries every order of cuts.
fn most_worth(shapes: [Shape], worths: [F64], from: Int) -> F64 {
  var most = 0.0
  for index, shape in shapes {
    end = unrolled_for(shape, from)
    if end <= short_roll.length {
      most = max(most, worths[index] + most_worth(shapes, worths, end))
    }
  }

  most
}

type Decimeters = Int where 6 <= it <= 30
type Eighths = Int where 0 <= it <= 7
type FewShapes = List<(Decimeters, Eighths, i8)> where it.size <= 4

test "a layout fits its roll and its limits, and with no limits, no other is worth more" (
  drawn: FewShapes,
) {
  shapes = drawn.map(it => Shape { length: it.0 * 100 * mm, phase: it.1 * 100 * mm })
  (worths, limit) = (drawn.map(it => F64(it.2)), each(0, 1, 2, 99))
  paper = Paper { ..short_roll, spoiled: each(0, 300 * mm) }
  var steps_left = 100_000, end: Int = paper.spoiled
  layout = best(shapes, worths, shapes.map(_ => limit), paper, 0, edit steps_left)
  for shape in layout {
    end = unrolled_for(shapes[shape], end)
    expect end <= short_roll.length and layout.count(other => other == shape) <= limit
  }

  if limit == 99 {
    expect layout.sum(shape => worths[shape]) == most_worth(shapes, worths, paper.spoiled)
  }
}

test "the search for a layout stops when its steps run out" {
  var steps_left = 100
  plain = Paper { width: 500 * mm, length: 100_000 * mm }
  layout = best([Shape { length: mm, phase: 0 }], [1.0], [100_000], plain, 0, edit steps_left)
  expect 0 < layout.size < 100 and steps_left <= 0
}

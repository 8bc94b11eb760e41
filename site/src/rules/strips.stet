// Divides the run into strips, from left to right. That's the unfolded room, with its laps
// (room.stet).
import ./paper { Corners, RollWidth }
import ./room { Rect, Room }

// `right - left` is the width as hung, which is less than the roll's if the strip is slit to fit.
// `inset` is how much is slit off the paper's left edge.
pub data Strip { number: Int, left: Int, right: Int, height: Int, inset: Int = 0 }

pub fn Strip.width(self) -> Int { @right - @left }

// The strip that starts at `left` is slit on its left, to this width. That moves the seams after
// it.
pub data Narrowing { left: Int, width: Int } where width > 0

// Whether the strips run edge to edge from 0 to `end`, and reach every ceiling that they're
// under.
pub spec fn line_walls(strips: [Strip], run: Room, roll_width: Int, end: Int) -> Bool {
  strips.size > 0
    and strips[0].left == 0
    and strips[strips.size - 1].right == end
    and (every i in 1..strips.size { strips[i].left == strips[i - 1].right })
    and (every i, strip in strips { strip.number == i + 1 })
    and (every strip in strips { 0 < strip.right - strip.left <= roll_width })
    and (every strip in strips { reaches_ceilings(strip, run) })
}

spec fn reaches_ceilings(strip: Strip, run: Room) -> Bool {
  every wall in run.walls {
    if wall.left < strip.right and strip.left < wall.right { strip.height >= wall.top }
  }
}

// Whether the strip is as wide as the choices allow, is slit on the side that meets no other strip,
// and is no taller than it has to be. With `line_walls`, this allows only one layout.
pub spec fn is_as_chosen(
  strip: Strip,
  run: Room,
  roll_width: Int,
  corners: Corners,
  narrowing: Narrowing,
) -> Bool {
  full = if strip.left == narrowing.left { narrowing.width } else { roll_width }
  width = strip.right - strip.left
  (width == full or (width < full and is_stop(strip.right, run, corners)))
    and (corners is :wrap or not has_corner_between(run, strip.left, strip.right))
    and strip.inset == roll_width - full
    and strip.height == run.height_between(strip.left, strip.right)
}

// Whether a strip has to stop at this point, however much of its width is left.
spec fn is_stop(point: Int, run: Room, corners: Corners) -> Bool {
  match corners {
    :wrap => point == run.width()
    :fresh_strip => any wall in run.walls { wall.right == point }
  }
}

spec fn has_corner_between(run: Room, left: Int, right: Int) -> Bool {
  any wall in run.walls { left < wall.right < right }
}

pub fn lay_out(
  run: Room,
  roll_width: RollWidth,
  corners: Corners,
  narrowing: Narrowing,
) -> List<Strip> {
  require narrowing.width <= roll_width
  claim line_walls(result, run, roll_width, run.width())
  claim every strip in result { is_as_chosen(strip, run, roll_width, corners, narrowing) }

  var strips = List<Strip>(), left = 0
  while left < run.width() {
    invariant if strips.is_empty() { left == 0 } else { line_walls(strips, run, roll_width, left) }

    width = if left == narrowing.left { narrowing.width } else { roll_width }
    right = min(left + width, next_stop(run, left, corners))
    height = run.height_between(left, right)
    strips.push(Strip { number: strips.size + 1, left, right, height, inset: roll_width - width })
    left = right
  }

  strips
}

// The point that a strip which starts at `left` may not pass.
fn next_stop(run: Room, left: Int, corners: Corners) -> Int {
  require left < run.width()
  claim left < result <= run.width()
  claim any wall in run.walls { wall.right == result }
  claim is_stop(result, run, corners)
  claim corners is :wrap or not has_corner_between(run, left, result)

  var stop = run.width()
  for wall in run.walls {
    if corners is :fresh_strip and wall.right > left { stop = min(stop, wall.right) }
  }

  stop
}

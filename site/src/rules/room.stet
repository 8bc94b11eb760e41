// The room as it's measured, and as it looks with its walls laid side by side.
// Here, and in all the rules, a length is a whole number of ticks (units.stet).
import ./paper { Overlap }
import ./units { mm }

// These limits are far beyond any home, and keep a slip of the finger from freezing the page.
pub const max_walls = 12
pub const max_openings = 8
pub const min_extent = 50 * mm
pub const max_extent = 20_000 * mm

pub type Extent = Int where min_extent <= it <= max_extent
pub type Offset = Int where 0 <= it <= max_extent

pub table OpeningKind | label: Str {
  door                | "Door"
  window              | "Window"
}

// `left` is measured from the wall's left corner, and `sill` from the floor.
pub data Opening {
  kind: OpeningKind,
  left: Offset,
  sill: Offset = 0,
  width: Extent,
  height: Extent,
}

pub type Openings = List<Opening> where it.size <= max_openings
pub data Wall { width: Extent, height: Extent, openings: Openings = [] }
pub type Walls = List<Wall> where 1 <= it.size <= max_walls

// `bottom` and `top` are heights above the floor.
pub data Rect { left: Int, right: Int, bottom: Int, top: Int }

pub fn Rect.width(self) -> Int { @right - @left }
pub fn Rect.height(self) -> Int { @top - @bottom }
pub fn Rect.area(self) -> Int { @width() * @height() }

pub fn Rect.intersection(self, other: Rect) -> Rect? {
  shared = Rect {
    left: max(@left, other.left),
    right: min(@right, other.right),
    bottom: max(@bottom, other.bottom),
    top: min(@top, other.top),
  }

  if shared.width() > 0 and shared.height() > 0 { shared } else { none }
}

// Where the opening is, on a wall whose left corner is at `corner`.
pub fn Opening.rect(self, corner: Int = 0) -> Rect {
  Rect { left: corner + @left, right: corner + @left + @width, bottom: @sill, top: @sill + @height }
}

// "Door", or "Door 2" for the wall's second one.
pub fn Wall.opening_name(self, index: Size) -> Text {
  kind = @openings[index].kind
  earlier = @openings[..index].count(opening => opening.kind == kind)
  if earlier == 0 { kind.label } else { "{kind.label} {earlier + 1}" }
}

pub type Misfit = past_corner | above_ceiling | overlapping

// Whether the opening is within its wall, and clear of all those that were entered before it.
pub spec fn Wall.has_room_for(self, index: Size) -> Bool {
  require index < @openings.size

  opening = @openings[index]
  opening.left + opening.width <= @width
    and opening.sill + opening.height <= @height
    and every earlier in @openings[..index] { are_apart(earlier, opening) }
}

spec fn are_apart(a: Opening, b: Opening) -> Bool {
  a.left + a.width <= b.left
    or b.left + b.width <= a.left
    or a.sill + a.height <= b.sill
    or b.sill + b.height <= a.sill
}

// Says why an opening can't be where it was put. Of two that overlap, the later one is at fault.
pub fn Wall.misfit(self, index: Size) -> Misfit? {
  require index < @openings.size
  claim (result is none) == @has_room_for(index)

  rect = @openings[index].rect()
  if rect.right > @width { return :past_corner }
  if rect.top > @height { return :above_ceiling }
  if @openings[..index].any(earlier => earlier.rect().intersection(rect) is not none) {
    return :overlapping
  }

  none
}

// The unfolded room. Its walls follow one another from 0, with no gaps.
pub type Room { pub readonly walls: List<Rect>, pub readonly openings: List<Rect> }
  claim @walls.size > 0 and @walls[0].left == 0
  claim every i in 1..@walls.size { @walls[i].left == @walls[i - 1].right }
  claim every wall in @walls { 0 <= wall.left < wall.right and wall.bottom == 0 < wall.top }
  claim none_overlap(@openings)

spec fn none_overlap(rects: [Rect]) -> Bool {
  every later in 0..rects.size {
    every earlier in 0..later { not overlap(rects[earlier], rects[later]) }
  }
}

spec fn overlap(a: Rect, b: Rect) -> Bool {
  a.left < b.right and b.left < a.right and a.bottom < b.top and b.bottom < a.top
}

spec fn is_place_of(rect: Rect, opening: Opening, corner: Int) -> Bool {
  rect.left == corner + opening.left
    and rect.right == rect.left + opening.width
    and rect.bottom == opening.sill
    and rect.top == rect.bottom + opening.height
}

pub spec fn is_opening_of(rect: Rect, wall: Wall, corner: Int) -> Bool {
  any index, opening in wall.openings {
    wall.has_room_for(index) and is_place_of(rect, opening, corner)
  }
}

spec fn has_openings_of(rects: [Rect], wall: Wall, corner: Int) -> Bool {
  every index, opening in wall.openings {
    if wall.has_room_for(index) {
      any rect in rects { is_place_of(rect, opening, corner) }
    }
  }
}

// An opening that doesn't fit is left out, so that a mistake is counted as solid wall.
//
// With a `lap`, this is the run: all that the paper has to cover, laid side by side. A lap lies on
// the wall after its corner, so there each wall but the first begins with that much solid wall.
pub fn unfold(walls: Walls, lap: Overlap = 0) -> Room {
  claim result.walls.size == walls.size
  claim every i, wall in walls {
    result.walls[i].right - result.walls[i].left == wall.width + (if i == 0 { 0 } else { lap })
      and result.walls[i].top == wall.height
  }

  // The openings that fit are counted, where they were put, and no others are.
  claim every i, wall in walls {
    has_openings_of(result.openings, wall, result.walls[i].right - wall.width)
  }

  claim every rect in result.openings {
    any i, wall in walls {
      is_opening_of(rect, wall, result.walls[i].right - wall.width)
    }
  }

  var rects = List<Rect>(), openings = List<Rect>(), corner = 0
  for wall in walls {
    invariant none_overlap(openings) and every rect in openings { rect.right <= corner }

    past_lap = if rects.is_empty() { corner } else { corner + lap }
    rects.push(Rect { left: corner, right: past_lap + wall.width, bottom: 0, top: wall.height })
    openings.append(wall.fitting_openings(past_lap))
    corner = past_lap + wall.width
  }

  Room { walls: rects, openings }
}

fn Wall.fitting_openings(self, corner: Int) -> List<Rect> {
  claim none_overlap(result) and has_openings_of(result, self, corner)
  claim every rect in result { is_opening_of(rect, self, corner) }
  claim every rect in result { corner <= rect.left and rect.right <= corner + @width }

  var rects = List<Rect>()
  for index, opening in @openings {
    invariant every rect in rects {
      any earlier in 0..index { is_place_of(rect, @openings[earlier], corner) }
    }

    if @misfit(index) is none { rects.push(opening.rect(corner)) }
  }

  rects
}

pub fn Room.width(self) -> Int {
  claim any wall in @walls { wall.right == result }
  claim every wall in @walls { wall.right <= result }

  @walls[@walls.size - 1].right
}

pub fn Room.height(self) -> Int {
  claim any wall in @walls { wall.top == result }
  claim every wall in @walls { wall.top <= result }

  @height_between(0, @width())
}

// The height of the tallest wall that has any part between these two points.
pub fn Room.height_between(self, left: Int, right: Int) -> Int {
  claim result == 0 or any wall in @walls {
    wall.left < right and left < wall.right and result == wall.top
  }

  claim every wall in @walls {
    if wall.left < right and left < wall.right { result >= wall.top }
  }

  var height = 0
  for wall in @walls {
    if wall.left < right and left < wall.right { height = max(height, wall.top) }
  }

  height
}

// The area to cover, in square ticks.
pub fn Room.area(self) -> Int {
  claim result
    == @walls.sum(wall => (wall.right - wall.left) * wall.top)
      - @openings.sum(rect => (rect.right - rect.left) * (rect.top - rect.bottom))

  @walls.sum(wall => wall.area()) - @openings.sum(opening => opening.area())
}

// Steps toward promises.stet. They take what's known of the run back to the room as it was entered.
import ./centering { Center }
import ./estimate { Estimate }
import ./parts { Part, is_part_of }
import ./pieces { Piece }
import ./room { Rect, Room }
import ./strips { Strip }

// The run has each wall further along than the room does, by the laps before it.
pub proof fn wall_is_set_back(plan: Estimate, index: Size) {
  require index < plan.walls.size

  spec wall = plan.room.walls[index]
  spec lap = plan.hanging.lap()
  claim plan.run.walls[index].right == wall.right + index * lap
  claim plan.run.walls[index].top == wall.top and wall.right - wall.left > lap

  if index > 0 { wall_is_set_back(plan, index - 1) }
}

pub proof fn walls_are_in_order(room: Room, lap: Size, earlier: Size, later: Size) {
  require earlier < later < room.walls.size
  claim room.walls[earlier].right <= room.walls[later].left and earlier * lap + lap <= later * lap

  if earlier + 1 < later { walls_are_in_order(room, lap, earlier, later - 1) }
}

// Whether the room has this opening of the run's, on the wall with that index.
pub spec fn is_on_wall(plan: Estimate, rect: Rect, index: Size) -> Bool {
  setback = index * plan.hanging.lap()
  index < plan.room.walls.size
    and plan.room.walls[index].left + setback <= rect.left
    and rect.right <= plan.room.walls[index].right + setback
    and any opening in plan.room.openings {
      opening.left + setback == rect.left
        and opening.right + setback == rect.right
        and opening.bottom == rect.bottom
        and opening.top == rect.top
    }
}

pub proof fn opening_is_on_a_wall(plan: Estimate, rect: Rect) {
  require plan.run.openings.has(rect)
  claim any index in 0..plan.walls.size { is_on_wall(plan, rect, index) }

  prove every index, wall in plan.walls {
    if room.is_opening_of(rect, wall, plan.run.walls[index].right - wall.width) {
      is_on_wall(plan, rect, index)
    }
  } by {
    wall_is_set_back(plan, index)
  }
}

// Where the paper for a wall or its lap meets an opening, that's one of the wall's own.
pub proof fn opening_is_on_this_wall(plan: Estimate, rect: Rect, index: Size, x: Int) {
  require plan.run.openings.has(rect) and index < plan.walls.size
  require plan.room.walls[index].left <= x < plan.room.walls[index].right + plan.hanging.lap()
  require rect.left <= x + index * plan.hanging.lap() < rect.right
  claim is_on_wall(plan, rect, index)

  opening_is_on_a_wall(plan, rect)
  prove every other in 0..plan.walls.size {
    other == index or not is_on_wall(plan, rect, other)
  } by {
    if other < index {
      walls_are_in_order(plan.room, plan.hanging.lap(), other, index)
    }

    if other > index {
      walls_are_in_order(plan.room, plan.hanging.lap(), index, other)
    }
  }
}

pub proof fn some_strip_is_over(strips: [Strip], point: Int) {
  require strips.size > 0 and strips[0].left <= point < strips[strips.size - 1].right
  require every i in 1..strips.size { strips[i].left == strips[i - 1].right }
  claim any strip in strips { strip.left <= point < strip.right }
}

// The strip that's over a point of the run has a part over that point of the room.
pub proof fn some_part_is_over(plan: Estimate, strip: Strip, index: Size, x: Int) {
  require index < plan.room.walls.size
  require plan.room.walls[index].left <= x < plan.room.walls[index].right + plan.hanging.lap()
  require strip.left <= x + index * plan.hanging.lap() < strip.right
  require plan.parts(strip) returns _
  claim any part in plan.parts(strip) { part.wall == index and part.left <= x < part.right }
}

pub proof fn part_is_placed(plan: Estimate, strip: Strip, part: Part) {
  require plan.parts(strip).has(part)
  claim is_part_of(part, strip, plan.room, plan.hanging.lap())
}

pub proof fn one_piece_reaches_the_floor(all: [Piece], number: Int) {
  require pieces.are_in_hanging_order(all)
  require every piece in all {
    if piece.strip.number == number { piece.span.bottom == 0 < piece.span.top }
  }

  claim all.count(piece => piece.strip.number == number) <= 1

  if all.size > 0 { one_piece_reaches_the_floor(all[..all.size - 1], number) }
}

proof fn no_corner_is_within(room: Room, index: Size, x: Int) {
  require index < room.walls.size and room.walls[index].left < x < room.walls[index].right
  claim every wall in room.walls { wall.right != x }
}

// From the narrowed strip to the center, each strip's paper begins a roll's width after the last's.
pub proof fn whole_widths_lead_to(plan: Estimate, center: Center, index: Size) {
  require plan.center == center and index < plan.strips.size

  spec strip = plan.strips[index]
  spec first = plan.narrowing

  require first.left < strip.right and strip.left < plan.run.walls[center.wall].right

  claim first.left <= strip.left
  claim (strip.left - strip.inset - first.left - first.width).floor_mod(plan.paper.width) == 0

  prove strips.is_as_chosen(strip, plan.run, plan.paper.width, plan.hanging.corners, first)
  if first.left < strip.left {
    whole_widths_lead_to(plan, center, index - 1)
    if plan.hanging.corners is :fresh_strip {
      no_corner_is_within(plan.run, center.wall, strip.left)
    }
  }
}

pub proof fn keeps_remainder(whole: Int, rest: Int, width: Int) {
  require 0 <= rest < width and whole.floor_mod(width) == 0
  claim (whole + rest).floor_mod(width) == rest
}

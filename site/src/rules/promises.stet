// What a homeowner would check as she cuts and hangs the paper, proved of every Estimate. These are
// worded without the rules' own definitions, so a loophole in one of those is refused here.
import ./centering { Center }
import ./estimate { Estimate }
import ./parts { Part }
import ./pieces { Piece, neighbors_match, shows }
import ./plumb { PlumbLine }
import ./room { Rect }
import ./roll { Cut, Roll }
import ./run_lemmas {
  opening_is_on_this_wall, part_is_placed, some_part_is_over, some_strip_is_over, wall_is_set_back,
  walls_are_in_order, whole_widths_lead_to,
}
import ./strips { Strip }
import ./units { mm }

// Like every claim, these are about calls that finish.
spec fn has_parts(plan: Estimate) -> Bool {
  every strip in plan.strips { plan.parts(strip) returns _ }
}

pub proof fn a_strip_comes_in_one_piece(plan: Estimate, strip: Strip) {
  require has_parts(plan)
  require plan.strips.has(strip)
  require every opening in plan.room.openings {
    any part in plan.parts(strip) { opening.left > part.left or opening.right < part.right }
  }

  claim is_one_cut(plan, strip)

  prove every rect in plan.run.openings { rect.left > strip.left or rect.right < strip.right } by {
    if rect.left <= strip.left and strip.right <= rect.right { spans_every_part(plan, strip, rect) }
  }

  is_one_cut_unless_spanned(plan, strip)
}

proof fn spans_every_part(plan: Estimate, strip: Strip, rect: Rect) {
  require plan.parts(strip) returns _
  require plan.run.openings.has(rect) and rect.left <= strip.left < strip.right <= rect.right
  claim any opening in plan.room.openings {
    every part in plan.parts(strip) { opening.left <= part.left and part.right <= opening.right }
  }

  run_lemmas.opening_is_on_a_wall(plan, rect)
  prove every part in plan.parts(strip) { run_lemmas.is_on_wall(plan, rect, part.wall) } by {
    opening_is_on_this_wall(plan, rect, part.wall, part.left)
  }

  prove every index in 0..plan.walls.size {
    if run_lemmas.is_on_wall(plan, rect, index) {
      every part in plan.parts(strip) { part.wall == index }
    }
  } by {
    prove every other in 0..plan.walls.size {
      other == index
        or not (run_lemmas.is_on_wall(plan, rect, index)
          and run_lemmas.is_on_wall(plan, rect, other))
    } by {
      if other < index {
        walls_are_in_order(plan.room, plan.hanging.lap(), other, index)
      }

      if other > index {
        walls_are_in_order(plan.room, plan.hanging.lap(), index, other)
      }
    }
  }
}

proof fn is_one_cut_unless_spanned(plan: Estimate, strip: Strip) {
  require plan.strips.has(strip)
  require every rect in plan.run.openings { rect.left > strip.left or rect.right < strip.right }
  claim is_one_cut(plan, strip)

  prove every piece in plan.pieces {
    if piece.strip.number == strip.number { piece.strip == strip }
  }

  prove every piece in plan.pieces {
    if piece.strip == strip {
      piece.span.bottom == 0 < piece.span.top and piece.span.top == strip.height
    }
  }

  prove strip.height > 0 and pieces.is_papered(plan.run, strip, plan.hanging.trim, plan.pieces)
  prove plan.pieces.any(piece => piece.strip == strip and piece.span.has(0))

  run_lemmas.one_piece_reaches_the_floor(plan.pieces, strip.number)
}

spec fn is_one_cut(plan: Estimate, strip: Strip) -> Bool {
  plan.pieces.count(piece => piece.strip.number == strip.number) == 1
    and every piece in plan.pieces {
      if piece.strip.number == strip.number { piece.length == strip.height + 2 * plan.hanging.trim }
    }
}

pub proof fn a_strip_with_a_lap_is_whole_and_tall_enough(plan: Estimate, strip: Strip, part: Part) {
  require plan.strips.has(strip) and plan.parts(strip).has(part)
  require part.right > plan.room.walls[part.wall].right
  claim part.wall + 1 < plan.walls.size and strip.height >= plan.walls[part.wall + 1].height
  claim is_one_cut(plan, strip)

  part_is_placed(plan, strip, part)
  wall_is_set_back(plan, part.wall)
  prove strip.right <= plan.run.walls[plan.walls.size - 1].right
  prove every rect in plan.run.openings { rect.left > strip.left or rect.right < strip.right } by {
    if rect.left <= strip.left and strip.right <= rect.right {
      opening_is_on_this_wall(plan, rect, part.wall, part.right - 1)
    }
  }

  is_one_cut_unless_spanned(plan, strip)
}

// Whether this part of a piece is over that point of the room.
spec fn is_over(plan: Estimate, piece: Piece, part: Part, x: Int, y: Int) -> Bool {
  plan.pieces.has(piece)
    and plan.parts(piece.strip).has(part)
    and part.left <= x < part.right
    and piece.span.bottom <= y < piece.span.top
}

// Whether the paper for the wall with this index, or its lap, is over that point.
spec fn has_paper(plan: Estimate, wall: Int, x: Int, y: Int) -> Bool {
  any piece in plan.pieces {
    any part in plan.parts(piece.strip) { part.wall == wall and is_over(plan, piece, part, x, y) }
  }
}

pub proof fn no_wall_is_left_bare(plan: Estimate, index: Size, x: Int, y: Int) {
  require has_parts(plan)
  require index < plan.room.walls.size
  require plan.room.walls[index].left <= x < plan.room.walls[index].right
  require 0 <= y < plan.room.walls[index].top
  require every opening in plan.room.openings {
    not (opening.left <= x < opening.right and opening.bottom <= y < opening.top)
  }

  claim has_paper(plan, index, x, y)

  spec point = x + index * plan.hanging.lap()
  wall_is_set_back(plan, index)
  prove every rect in plan.run.openings {
    not (rect.left <= point < rect.right and rect.bottom <= y < rect.top)
  } by {
    if rect.left <= point < rect.right { opening_is_on_this_wall(plan, rect, index, x) }
  }

  solid_run_is_papered(plan, index, index, x, y)
}

// A point of the run that's in no opening has paper, which is for the wall `index` and lies on
// `on`.
proof fn solid_run_is_papered(plan: Estimate, index: Size, on: Size, x: Int, y: Int) {
  require has_parts(plan)
  require index < plan.room.walls.size and on < plan.run.walls.size
  require plan.room.walls[index].left <= x < plan.room.walls[index].right + plan.hanging.lap()

  spec point = x + index * plan.hanging.lap()

  require plan.run.walls[on].left <= point < plan.run.walls[on].right
    and 0 <= y < plan.run.walls[on].top
  require every rect in plan.run.openings {
    not (rect.left <= point < rect.right and rect.bottom <= y < rect.top)
  }

  claim has_paper(plan, index, x, y)

  some_strip_is_over(plan.strips, point)
  prove every strip in plan.strips {
    if strip.left <= point < strip.right {
      plan.pieces.any(piece => piece.strip == strip and piece.span.has(y))
    }
  } by {
    prove pieces.is_papered(plan.run, strip, plan.hanging.trim, plan.pieces)
    prove if strip.left <= point < strip.right { y < strip.height }
  }

  prove every piece in plan.pieces {
    if piece.strip.left <= point < piece.strip.right and piece.span.bottom <= y < piece.span.top {
      any part in plan.parts(piece.strip) {
        part.wall == index and is_over(plan, piece, part, x, y)
      }
    }
  } by {
    if piece.strip.left <= point < piece.strip.right {
      some_part_is_over(plan, piece.strip, index, x)
    }
  }
}

// The paper from the wall before runs the whole overlap past the corner, from floor to ceiling.
pub proof fn every_corner_has_its_lap(plan: Estimate, index: Size, x: Int, y: Int) {
  require has_parts(plan)
  require plan.hanging.corners is :wrap and 0 < index < plan.room.walls.size
  require 0 <= x - plan.room.walls[index].left < plan.hanging.overlap
  require 0 <= y < plan.room.walls[index].top
  claim has_paper(plan, index - 1, x, y)

  spec point = x + (index - 1) * plan.hanging.lap()
  wall_is_set_back(plan, index - 1)
  prove every rect in plan.run.openings { not (rect.left <= point < rect.right) } by {
    if rect.left <= point < rect.right { opening_is_on_this_wall(plan, rect, index - 1, x) }
  }

  solid_run_is_papered(plan, index - 1, index, x, y)
}

// Two layers are always from neighboring walls, so there's never a third.
pub proof fn only_the_laps_are_papered_twice(
  plan: Estimate,
  first: Piece,
  under: Part,
  second: Piece,
  over: Part,
  x: Int,
  y: Int,
) {
  require is_over(plan, first, under, x, y) and is_over(plan, second, over, x, y)
  require (first != second or under != over) and under.wall <= over.wall
  claim plan.hanging.corners is :wrap and over.wall == under.wall + 1
  claim 0 <= x - plan.room.walls[over.wall].left < plan.hanging.overlap

  part_is_placed(plan, first.strip, under)
  part_is_placed(plan, second.strip, over)
  if first != second { pieces_are_apart(plan, first, second) }
  prove under.wall < over.wall
  wall_is_set_back(plan, under.wall + 1)
  if under.wall + 1 < over.wall {
    walls_are_in_order(plan.room, plan.hanging.lap(), under.wall + 1, over.wall)
  }
}

pub proof fn no_piece_is_hung_twice(plan: Estimate, earlier: Size, later: Size) {
  require earlier < later < plan.pieces.size

  spec a = plan.pieces[earlier]
  spec b = plan.pieces[later]
  claim a.strip.right <= b.strip.left or a.span.bottom > b.span.top
}

proof fn pieces_are_apart(plan: Estimate, a: Piece, b: Piece) {
  require plan.pieces.has(a) and plan.pieces.has(b) and a != b
  claim a.strip.right <= b.strip.left
    or b.strip.right <= a.strip.left
    or a.span.bottom > b.span.top
    or b.span.bottom > a.span.top

  spec i = plan.pieces.find(a) else 0
  spec j = plan.pieces.find(b) else 0
  if i < j { no_piece_is_hung_twice(plan, i, j) } else { no_piece_is_hung_twice(plan, j, i) }
}

pub proof fn no_paper_passes_the_rooms_ends(plan: Estimate, strip: Strip, part: Part) {
  require plan.strips.has(strip) and plan.parts(strip).has(part)
  claim 0 <= part.left and part.right <= plan.room.width()

  part_is_placed(plan, strip, part)
  wall_is_set_back(plan, part.wall)
  if part.wall + 1 < plan.walls.size { wall_is_set_back(plan, part.wall + 1) }
}

// Measured on the wall, the middle of some strip's paper, or its uncut left edge, is at the center.
pub proof fn what_she_centers_is_centered(plan: Estimate, center: Center) {
  require has_parts(plan)
  require plan.center == center

  claim any strip in plan.strips { is_centered(plan, strip, center) }

  spec point =
    plan.room.walls[center.wall].left + center.wall * plan.hanging.lap() + center.from_corner
  wall_is_set_back(plan, center.wall)
  some_strip_is_over(plan.strips, point)
  prove every index, strip in plan.strips {
    if strip.left <= point < strip.right { is_centered(plan, strip, center) }
  } by {
    if strip.left <= point < strip.right {
      the_strip_over_the_center_is_centered(plan, center, index)
    }
  }
}

// The strip that the page names is the one that's centered, and the line is where its mark falls.
pub proof fn the_plumb_line_centers_its_strip(plan: Estimate, center: Center, line: PlumbLine) {
  require has_parts(plan) and plan.center == center and plumb.line(plan) == line
  require line.mark is not :nearest_edge
  claim is_centered(plan, line.strip, center) and line.wall == center.wall
  claim 0 <= line.from_corner < plan.walls[center.wall].width
  claim (line.mark is :seam) == (center.anchor is :seam)
  claim center.from_corner - line.from_corner
    == if line.mark is :left_edge { plan.paper.width / 2 } else { 0 }

  the_strip_over_the_center_is_centered(plan, center, line.strip.number - 1)
}

// A line that stands in for that one is between the same wall's corners, at its strip's uncut edge.
pub proof fn a_moved_plumb_line_is_at_its_strip(plan: Estimate, center: Center, line: PlumbLine) {
  require plan.center == center and plumb.line(plan) == line and line.mark is :nearest_edge
  claim line.wall == center.wall and 0 < line.from_corner < plan.walls[center.wall].width
  claim plan.strips.has(line.strip) and any part in plan.parts(line.strip) {
    part.wall == center.wall
      and part.inset == 0
      and part.left == plan.room.walls[center.wall].left + line.from_corner
  }
}

// The note for a seam also names the strip before it. An opening's very edge counts as wall.
pub proof fn the_plumb_note_can_be_followed(plan: Estimate, line: PlumbLine) {
  require plumb.line(plan) == line

  spec wall = plan.room.walls[line.wall]
  spec x = wall.left + line.from_corner
  claim any piece in plan.pieces { piece.strip.number == line.strip.number }
  claim if line.mark is :seam {
    any piece in plan.pieces { piece.strip.number == line.strip.number - 1 }
  }

  claim any y in 0..wall.top {
    every opening in plan.room.openings {
      not (opening.left < x < opening.right and opening.bottom <= y < opening.top)
    }
  }
}

spec fn is_centered(plan: Estimate, strip: Strip, center: Center) -> Bool {
  x = plan.room.walls[center.wall].left + center.from_corner
  any part in plan.parts(strip) {
    part.wall == center.wall and part.left <= x < part.right and match center.anchor {
      :seam => part.left == x and part.inset == 0
      :strip => 0 <= plan.paper.width - 2 * (part.inset + x - part.left) <= 1
    }
  }
}

proof fn the_strip_over_the_center_is_centered(plan: Estimate, center: Center, index: Size) {
  require has_parts(plan)
  require plan.center == center and index < plan.strips.size

  spec strip = plan.strips[index]
  spec x = plan.room.walls[center.wall].left + center.from_corner
  spec point = x + center.wall * plan.hanging.lap()

  require strip.left <= point < strip.right

  claim is_centered(plan, strip, center)

  wall_is_set_back(plan, center.wall)
  whole_widths_lead_to(plan, center, index)
  spec into_paper = point - strip.left + strip.inset
  run_lemmas.keeps_remainder(
    strip.left - strip.inset - plan.narrowing.left - plan.narrowing.width,
    into_paper,
    plan.paper.width,
  )

  // The center is the same distance into its strip as the narrowing left it past a seam.
  prove into_paper == if center.anchor is :seam { 0 } else { plan.paper.width / 2 }
  some_part_is_over(plan, strip, center.wall, x)
}

pub proof fn each_piece_is_cut_once(plan: Estimate, piece: Piece) {
  claim plan.rolls.sum(roll => roll.cuts.count(cut => cut.piece == piece))
    == if plan.pieces.has(piece) { 1 } else { 0 }
}

// A piece's paper runs from the top of its upper trim to the bottom of its lower one.
pub proof fn no_piece_has_spoiled_paper(plan: Estimate, roll: Roll, cut: Cut, height: Int) {
  require plan.rolls.has(roll) and roll.cuts.has(cut)

  spec trim = plan.hanging.trim

  require cut.piece.span.bottom - trim <= height <= cut.piece.span.top + trim

  spec along_roll = cut.start + trim + cut.piece.span.top - height
  claim plan.paper.spoiled <= along_roll <= plan.paper.length

  only_planned_pieces_are_cut(plan, roll, cut)
}

// The point of the pattern that ends up at this height, going by where the cut is on its roll.
spec fn printed_at(plan: Estimate, roll: Roll, cut: Cut, height: Int) -> Int {
  along_roll = cut.start + plan.hanging.trim + cut.piece.span.top - height
  (roll.phase + along_roll).floor_mod(max(plan.paper.repeat, 1))
}

pub proof fn seams_match_as_cut(
  plan: Estimate,
  left_roll: Roll,
  left: Cut,
  right_roll: Roll,
  right: Cut,
  height: Int,
) {
  require plan.rolls.has(left_roll) and left_roll.cuts.has(left)
  require plan.rolls.has(right_roll) and right_roll.cuts.has(right)
  require right.piece.strip.number == left.piece.strip.number + 1

  spec seen = printed_at(plan, left_roll, left, height)
  spec half = plan.paper.repeat / 2
  claim match plan.paper.matching {
    :straight => seen == printed_at(plan, right_roll, right, height)
    :half_drop => half + half == plan.paper.repeat
      and seen == printed_at(plan, right_roll, right, height - half)
  }

  spec paper = plan.paper
  only_planned_pieces_are_cut(plan, left_roll, left)
  only_planned_pieces_are_cut(plan, right_roll, right)

  // At each height that's compared, a cut shows what its piece was planned to, and those match.
  prints_what_was_planned(plan, left_roll, left, height)
  prints_what_was_planned(plan, right_roll, right, height)

  // A half drop is compared lower down.
  prints_what_was_planned(plan, right_roll, right, height - half)
  neighbors_match(left.piece, right.piece, plan.room.height(), paper, plan.hanging.trim, height)
}

proof fn prints_what_was_planned(plan: Estimate, roll: Roll, cut: Cut, height: Int) {
  require plan.rolls.has(roll) and roll.cuts.has(cut)
  claim printed_at(plan, roll, cut, height)
    == shows(cut.piece, height, plan.paper, plan.hanging.trim)
}

proof fn only_planned_pieces_are_cut(plan: Estimate, roll: Roll, cut: Cut) {
  require plan.rolls.has(roll) and roll.cuts.has(cut)
  claim plan.pieces.has(cut.piece)
}

// The pattern only matches sideways where both strips still have the edge that they were made with.
pub proof fn no_seam_has_a_slit_edge(plan: Estimate, seam: Size) {
  require seam + 1 < plan.strips.size
  require plan.hanging.corners is :wrap
    or every wall in plan.room.walls { wall.right != plan.strips[seam].right }

  spec before = plan.strips[seam]
  claim before.inset + before.right - before.left == plan.paper.width
  claim plan.strips[seam + 1].inset == 0
}

pub proof fn a_slit_strip_fits_across_its_roll(plan: Estimate) {
  claim every strip in plan.strips {
    strip.inset >= 0 and strip.inset + strip.right - strip.left <= plan.paper.width
  }
}

// What's slit off its left is the share that she chose, to a hundredth of a millimeter.
pub proof fn the_first_strip_is_narrowed_as_chosen(plan: Estimate) {
  require plan.center is none

  spec hundredfold = plan.paper.width * (100 - plan.hanging.first_strip_percent)
  claim hundredfold - mm < 100 * plan.strips[0].inset < hundredfold + mm
}

// Only the room's first strip is narrowed, or with fresh strips, the first on the centered wall.
pub proof fn only_a_first_strip_is_narrowed(plan: Estimate, strip: Strip) {
  require plan.strips.has(strip) and strip.inset > 0
  claim if plan.hanging.corners is :fresh_strip and plan.center is some(center) {
    strip.left == plan.room.walls[center.wall].left
  } else {
    strip.number == 1
  }
}

pub proof fn a_fresh_strip_starts_every_wall(plan: Estimate, index: Size) {
  require plan.hanging.corners is :fresh_strip and index < plan.room.walls.size

  spec corner = plan.room.walls[index].left
  claim any strip in plan.strips { strip.left == corner }

  // The strips leave no gap, so it's enough that none goes round the corner.
  prove every strip in plan.strips { not (strip.left < corner < strip.right) }
}

// What a homeowner would check as she cuts and hangs the paper, proved of every Estimate. These are
// worded without the rules' own definitions, so a loophole in one of those is refused here.
import ./estimate { Estimate }
import ./pieces { Piece, neighbors_match, shows }
import ./roll { Cut, Roll }
import ./strips { Strip }
import ./units { mm }

pub proof fn a_strip_comes_in_one_piece(plan: Estimate, strip: Strip) {
  require plan.strips.has(strip)
  require every opening in plan.room.openings {
    opening.left > strip.left or opening.right < strip.right
  }

  claim plan.pieces.count(piece => piece.strip.number == strip.number) == 1
  claim every piece in plan.pieces {
    if piece.strip.number == strip.number { piece.length == strip.height + 2 * plan.hanging.trim }
  }
}

pub proof fn no_wall_is_left_bare(plan: Estimate, x: Int, y: Int) {
  require any wall in plan.room.walls { wall.left <= x < wall.right and 0 <= y < wall.top }
  require every opening in plan.room.openings {
    not (opening.left <= x < opening.right and opening.bottom <= y < opening.top)
  }

  claim any piece in plan.pieces {
    piece.strip.left <= x < piece.strip.right and piece.span.bottom <= y < piece.span.top
  }

  some_strip_is_over(plan.strips, x)
}

pub proof fn no_wall_is_papered_twice(plan: Estimate, earlier: Size, later: Size) {
  require earlier < later < plan.pieces.size

  spec a = plan.pieces[earlier]
  spec b = plan.pieces[later]
  claim a.strip.right <= b.strip.left or a.span.bottom > b.span.top
}

pub proof fn each_piece_is_cut_once(plan: Estimate, piece: Piece) {
  claim plan.rolls.sum(roll => roll.cuts.count(cut => cut.piece == piece))
    == if plan.pieces.has(piece) { 1 } else { 0 }
}

// The point of the pattern that ends up at this height, going by where the cut is on its roll.
spec fn printed_at(plan: Estimate, roll: Roll, cut: Cut, height: Int) -> Int {
  along_roll = cut.start + plan.hanging.trim + cut.piece.span.top - height
  (roll.phase + along_roll).floor_mod(max(plan.paper.repeat, 1))
}

pub proof fn seams_match_as_cut(
  plan: Estimate,
  left_roll: Roll,
  left: Cut,
  right_roll: Roll,
  right: Cut,
  height: Int,
) {
  require plan.rolls.has(left_roll) and left_roll.cuts.has(left)
  require plan.rolls.has(right_roll) and right_roll.cuts.has(right)
  require right.piece.strip.number == left.piece.strip.number + 1

  spec seen = printed_at(plan, left_roll, left, height)
  spec half = plan.paper.repeat / 2
  claim match plan.paper.matching {
    :straight => seen == printed_at(plan, right_roll, right, height)
    :half_drop => half + half == plan.paper.repeat
      and seen == printed_at(plan, right_roll, right, height - half)
  }

  spec paper = plan.paper
  only_planned_pieces_are_cut(plan, left_roll, left)
  only_planned_pieces_are_cut(plan, right_roll, right)

  // At each height that's compared, a cut shows what its piece was planned to, and those match.
  prints_what_was_planned(plan, left_roll, left, height)
  prints_what_was_planned(plan, right_roll, right, height)
  prints_what_was_planned(plan, right_roll, right, height - half)
  neighbors_match(left.piece, right.piece, plan.room.height(), paper, plan.hanging.trim, height)
}

proof fn prints_what_was_planned(plan: Estimate, roll: Roll, cut: Cut, height: Int) {
  require plan.rolls.has(roll) and roll.cuts.has(cut)
  claim printed_at(plan, roll, cut, height)
    == shows(cut.piece, height, plan.paper, plan.hanging.trim)
}

proof fn only_planned_pieces_are_cut(plan: Estimate, roll: Roll, cut: Cut) {
  require plan.rolls.has(roll) and roll.cuts.has(cut)
  claim plan.pieces.has(cut.piece)
}

// The pattern only matches sideways where both strips still have the edge that they were made with.
pub proof fn no_seam_has_a_slit_edge(plan: Estimate, seam: Size) {
  require seam + 1 < plan.strips.size
  require plan.hanging.corners is :wrap
    or every wall in plan.room.walls { wall.right != plan.strips[seam].right }

  spec before = plan.strips[seam]
  claim before.inset + before.right - before.left == plan.paper.width
  claim plan.strips[seam + 1].inset == 0
}

pub proof fn a_slit_strip_fits_across_its_roll(plan: Estimate) {
  claim every strip in plan.strips {
    strip.inset >= 0 and strip.inset + strip.right - strip.left <= plan.paper.width
  }
}

// What's slit off its left is the share that she chose, to a hundredth of a millimeter.
pub proof fn the_first_strip_is_narrowed_as_chosen(plan: Estimate) {
  spec hundredfold = plan.paper.width * (100 - plan.hanging.first_strip_percent)
  claim hundredfold - mm < 100 * plan.strips[0].inset < hundredfold + mm
}

pub proof fn a_fresh_strip_starts_every_wall(plan: Estimate, index: Size) {
  require plan.hanging.corners is :fresh_strip and index < plan.room.walls.size

  spec corner = plan.room.walls[index].left
  claim any strip in plan.strips { strip.left == corner }

  // The strips leave no gap, so it's enough that none goes round the corner.
  prove every strip in plan.strips { not (strip.left < corner < strip.right) }
}

proof fn some_strip_is_over(strips: [Strip], point: Int) {
  require strips.size > 0 and strips[0].left <= point < strips[strips.size - 1].right
  require every i in 1..strips.size { strips[i].left == strips[i - 1].right }
  claim any strip in strips { strip.left <= point < strip.right }
}

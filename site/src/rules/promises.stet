// What a homeowner would check as she cuts and hangs the paper, proved of every Estimate. These are
// worded without the rules' own definitions, so a loophole in one of those is refused here.
import ./estimate { Estimate }
import ./pieces { Piece }
import ./strips { Strip }

pub proof fn a_strip_comes_in_one_piece(plan: Estimate, strip: Strip) {
  require plan.strips.has(strip)
  require every opening in plan.room.openings {
    opening.left > strip.left or opening.right < strip.right
  }

  claim plan.pieces.count(piece => piece.strip.number == strip.number) == 1
  claim every piece in plan.pieces {
    if piece.strip.number == strip.number { piece.length == strip.height + 2 * plan.hanging.trim }
  }
}

pub proof fn no_wall_is_papered_twice(plan: Estimate, earlier: Size, later: Size) {
  require earlier < later < plan.pieces.size

  spec a = plan.pieces[earlier]
  spec b = plan.pieces[later]
  claim a.strip.right <= b.strip.left or a.span.bottom > b.span.top
}

pub proof fn each_piece_is_cut_once(plan: Estimate, piece: Piece) {
  claim plan.rolls.sum(roll => roll.cuts.count(cut => cut.piece == piece))
    == if plan.pieces.has(piece) { 1 } else { 0 }
}

// The pattern only matches sideways where both strips still have the edge that they were made with.
pub proof fn no_seam_has_a_slit_edge(plan: Estimate, seam: Size) {
  require seam + 1 < plan.strips.size
  require plan.hanging.corners is :wrap
    or every wall in plan.room.walls { wall.right != plan.strips[seam].right }

  spec before = plan.strips[seam]
  claim before.inset + before.right - before.left == plan.paper.width
  claim plan.strips[seam + 1].inset == 0
}

pub proof fn a_slit_strip_fits_across_its_roll(plan: Estimate) {
  claim every strip in plan.strips {
    strip.inset >= 0 and strip.inset + strip.right - strip.left <= plan.paper.width
  }
}

pub proof fn a_fresh_strip_starts_every_wall(plan: Estimate, index: Size) {
  require plan.hanging.corners is :fresh_strip and index < plan.room.walls.size

  spec corner = plan.room.walls[index].left
  claim any strip in plan.strips { strip.left == corner }

  prove index == 0 or plan.room.walls[index - 1].right == corner
  prove every strip in plan.strips { strip.left >= 0 }
  prove every strip in plan.strips { not (strip.left < corner < strip.right) }
  some_strip_is_over(plan.strips, corner)
}

proof fn some_strip_is_over(strips: [Strip], point: Int) {
  require strips.size > 0 and strips[0].left <= point < strips[strips.size - 1].right
  require every i in 1..strips.size { strips[i].left == strips[i - 1].right }
  claim any strip in strips { strip.left <= point < strip.right }
}

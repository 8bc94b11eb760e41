// What a homeowner would check as she cuts and hangs the paper, proved of every Estimate. These are
// worded without the rules' own definitions, so a loophole in one of those is refused here.
import ./estimate { Estimate }
import ./pieces { Piece }
import ./strips { Strip }

pub proof fn a_strip_comes_in_one_piece(plan: Estimate, strip: Strip) {
  require plan.strips.has(strip)
  require every opening in plan.room.openings {
    opening.left > strip.left or opening.right < strip.right
  }

  claim plan.pieces.count(piece => piece.strip.number == strip.number) == 1
  claim every piece in plan.pieces {
    if piece.strip.number == strip.number { piece.length == strip.height + 2 * plan.trim }
  }
}

pub proof fn no_wall_is_papered_twice(plan: Estimate, earlier: Size, later: Size) {
  require earlier < later < plan.pieces.size

  spec a = plan.pieces[earlier]
  spec b = plan.pieces[later]
  claim a.strip.right <= b.strip.left or a.span.bottom > b.span.top
}

pub proof fn each_piece_is_cut_once(plan: Estimate, piece: Piece) {
  claim plan.rolls.sum(roll => roll.cuts.count(cut => cut.piece == piece))
    == if plan.pieces.has(piece) { 1 } else { 0 }
}

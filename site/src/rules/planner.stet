// Looks for the plan with the fewest rolls. The first plan cuts the longest pieces first, in the
// order that they're hung, and three searches try to beat it:
// - If the room has few shapes of piece, the exact search finds the fewest there can be.
// - Otherwise the swap search, which is quick, trades pieces at random.
// - Then the mix search, which nearly always finds the fewest, tries to beat that.
//
// Each one's `propose` is told the most rolls that would be a saving. It returns an order to cut
// the pieces in, or none if it found nothing better. A proposal needs no proof but that it has the
// same pieces, since `keep_better` counts its rolls, and cutting.stet keeps the rules for any
// order.
import ./cutting { are_short_enough, cut_in_order, fills_rolls_in_turn, is_cutting_plan, settle }
import ./offcuts
import ./paper { Paper }
import ./pieces { Piece }
import ./roll { Roll, TooShort, is_true_refusal }
import ./searches/exact_search
import ./searches/mix_search
import ./searches/swap_search

pub fn plan(pieces: [Piece], paper: Paper) -> List<Roll> {
  claim if succeeds { is_cutting_plan(result, pieces, paper) }
  claim if succeeds {
    offcuts.are_used(result, pieces) and fills_rolls_in_turn(result, pieces)
  }

  claim if are_short_enough(pieces, paper) { succeeds }
  claim if fails TooShort(refusal) {
    pieces.has(refusal.piece) and is_true_refusal(refusal, paper)
  }

  plain = pieces.sorted_by(piece => -piece.length)
  var best = cut_in_order(plain, paper)
  if exact_search.can_search(plain, paper) {
    _ = keep_better(edit best, exact_search.propose(plain, paper, best.size - 1), paper)
    return settle(best, pieces, paper)
  }

  // With a half drop, some lengths waste less if odd and even strips take turns, and others if
  // each kind has its own rolls. So the swaps start from both.
  grouped = pieces.sorted_by(piece => (-piece.length, piece.phase))
  for start in [plain, grouped] {
    _ = keep_better(edit best, swap_search.propose(start, paper, best.size - 1), paper)
  }

  // Settling can save a roll too, so it comes before the search that has to beat this plan.
  best = settle(best, pieces, paper)
  is_beaten = keep_better(edit best, mix_search.propose(plain, paper, best.size - 1), paper)
  if is_beaten { settle(best, pieces, paper) } else { best }
}

// A proposal takes the place of the best plan only if it saves a whole roll. Returns whether it
// did.
fn keep_better(edit best: List<Roll>, proposal: List<Piece>?, paper: Paper) -> Bool {
  order = proposal else return false
  rolls = cut_in_order(order, paper)
  if rolls.size >= best.size { return false }
  best = rolls
  true
}

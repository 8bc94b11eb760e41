// Swaps pieces at random, and keeps each swap that does no harm. The seed is fixed, so that a room
// always gets the same plan.
import random

import ../cutting { are_short_enough, cut_in_order }
import ../paper { Paper }
import ../pieces { Piece }
import ../roll { Roll, TooShort, is_true_refusal }
import ./shapes { tidy }

// One try takes about as many steps as there are pairs of pieces, so a huge room gets fewer tries.
const max_steps = 600_000
const max_tries = 400

// The swaps start from the order that the pieces are in. If there's no time for even one try, that
// order is proposed untried.
pub fn propose(pieces: [Piece], paper: Paper, max_rolls: Int) -> List<Piece>? {
  claim if succeeds and result is some(order) { is_permutation(order, pieces) }
  claim if are_short_enough(pieces, paper) { succeeds }
  claim if fails TooShort(refusal) {
    pieces.has(refusal.piece) and is_true_refusal(refusal, paper)
  }

  var order = copy pieces
  tries = if order.size < 2 { 0 } else { min(max_steps / order.size / order.size, max_tries) }
  if tries == 0 { return order }

  var dice = random.new(1), best = cost(cut_in_order(order, paper))
  for _ in 0..tries {
    (a, b) = (dice.below(order.size), dice.below(order.size))
    order.swap(a, b)
    tried = cost(cut_in_order(order, paper))
    if tried <= best { best = tried } else { order.swap(a, b) }
  }

  (rolls, _) = best
  if rolls <= max_rolls { tidy(order) } else { none }
}

// Of two plans with as many rolls, the one with the emptier last roll is closer to dropping it.
fn cost(rolls: [Roll]) -> (Int, Int) {
  last = rolls.last() else return (0, 0)
  (rolls.size, last.cuts.sum(cut => cut.piece.length))
}

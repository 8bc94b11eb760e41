// Shares the pieces out among rolls. A search proposes orders to cut them in, and needs no proof of
// its own, since `cut_in_order` keeps the rules for any order.
import random

import ./fewest
import ./paper { Paper }
import ./pieces { Piece }
import ./roll { Roll, TooShort, is_true_refusal }

// One try takes about as many steps as there are pairs of pieces, so a huge room gets fewer tries.
const search_steps = 600_000
const max_tries = 400

// Every piece is cut exactly once, and never from a roll if an earlier one's waste could give it.
pub spec fn is_cutting_plan(rolls: [Roll], pieces: [Piece], paper: Paper) -> Bool {
  (every roll in rolls { roll.paper == paper })
    and (every piece: Piece {
      times_cut(rolls, piece) == pieces.count(other => other == piece)
    })
    and uses_offcuts(rolls)
}

spec fn times_cut(rolls: [Roll], piece: Piece) -> Int {
  rolls.sum(roll => roll.pieces().count(other => other == piece))
}

pub spec fn all_cut(rolls: [Roll]) -> [Piece] {
  rolls.flat_map(roll => roll.cuts.map(cut => cut.piece))
}

pub proof fn cuts_are_the_pieces(rolls: [Roll], pieces: [Piece], paper: Paper) {
  require is_cutting_plan(rolls, pieces, paper)
  claim is_permutation(all_cut(rolls), pieces)

  prove every piece: Piece { all_cut(rolls).count_of(piece) == pieces.count_of(piece) } by {
    counts_cuts(rolls, piece)
  }
}

proof fn counts_cuts(rolls: [Roll], piece: Piece) {
  claim all_cut(rolls).count_of(piece) == times_cut(rolls, piece)

  if rolls.size > 0 { counts_cuts(rolls[..rolls.size - 1], piece) }
}

spec fn uses_offcuts(rolls: [Roll]) -> Bool {
  every later in 0..rolls.size {
    every earlier in 0..later {
      every piece in rolls[later].pieces() { rolls[earlier].is_too_full(piece) }
    }
  }
}

spec fn are_short_enough(pieces: [Piece], paper: Paper) -> Bool {
  every piece in pieces { piece.length + paper.repeat <= paper.length }
}

// Returns the plan with the fewest rolls that the search finds. Unless another order saves a whole
// roll, the longest pieces are cut first, in the order that they're hung.
pub fn plan(pieces: [Piece], paper: Paper) -> List<Roll> {
  claim if succeeds { is_cutting_plan(result, pieces, paper) }
  claim if are_short_enough(pieces, paper) { succeeds }
  claim if fails TooShort(refusal) {
    pieces.has(refusal.piece) and is_true_refusal(refusal, paper)
  }

  plain = pieces.sorted_by(piece => -piece.length)
  var best = cut_in_order(plain, paper)
  if fewest.best_order(plain, paper) is some(order) {
    rolls = cut_in_order(tidy(order), paper)
    return if rolls.size < best.size { rolls } else { best }
  }

  // With a half drop, some lengths waste less if odd and even strips take turns, and others if
  // each kind has its own rolls.
  grouped = pieces.sorted_by(piece => (-piece.length, piece.phase))
  for order in [plain, grouped] {
    rolls = cut_in_order(tidy(improve(order, paper)), paper)
    if rolls.size < best.size { best = rolls }
  }

  best
}

// Swaps pieces at random, and keeps each swap that does no harm. The seed is fixed, so that a room
// always gets the same plan.
fn improve(take order: List<Piece>, paper: Paper) -> List<Piece> {
  claim if succeeds { is_permutation(result, old order) }
  claim if are_short_enough(old order, paper) { succeeds }
  claim if fails TooShort(refusal) {
    (old order).has(refusal.piece) and is_true_refusal(refusal, paper)
  }

  var dice = random.new(1), best = cost(cut_in_order(order, paper))
  tries = if order.size < 2 { 0 } else { min(search_steps / order.size / order.size, max_tries) }
  for _ in 0..tries {
    (a, b) = (dice.below(order.size), dice.below(order.size))
    order.swap(a, b)
    tried = cost(cut_in_order(order, paper))
    if tried <= best { best = tried } else { order.swap(a, b) }
  }

  order
}

// Pieces of the same length and phase can trade places for free, so this undoes as much of the
// search's shuffling as it can.
fn tidy(take order: List<Piece>) -> List<Piece> {
  claim is_permutation(result, old order)

  for a in 0..order.size {
    for b in a + 1..order.size {
      are_alike = order[a].length == order[b].length and order[a].phase == order[b].phase
      if are_alike and order[b].strip.number < order[a].strip.number { order.swap(a, b) }
    }
  }

  order
}

// Of two plans with as many rolls, the one with the emptier last roll is closer to dropping it.
fn cost(rolls: [Roll]) -> (Int, Int) {
  last = rolls.last() else return (0, 0)
  (rolls.size, last.cuts.sum(cut => cut.piece.length))
}

fn cut_in_order(pieces: [Piece], paper: Paper) -> List<Roll> {
  claim if succeeds { is_cutting_plan(result, pieces, paper) }
  claim if are_short_enough(pieces, paper) { succeeds }
  claim if fails TooShort(refusal) {
    pieces.has(refusal.piece) and is_true_refusal(refusal, paper)
  }

  var rolls = List<Roll>()
  for piece in pieces { cut_from_first_with_room(edit rolls, piece, paper) }

  rolls
}

fn cut_from_first_with_room(edit rolls: List<Roll>, piece: Piece, paper: Paper) {
  proved require uses_offcuts(rolls) and every roll in rolls { roll.paper == paper }
  claim uses_offcuts(rolls) and every roll in rolls { roll.paper == paper }
  claim if piece.length + paper.repeat <= paper.length { succeeds }
  claim if fails TooShort(refusal) { refusal.piece == piece and is_true_refusal(refusal, paper) }
  claim if succeeds {
    every other: Piece {
      times_cut(rolls, other) == times_cut(old rolls, other) + if other == piece { 1 } else { 0 }
    }
  }

  for index in 0..rolls.size {
    invariant identical(rolls, old rolls)

    // This is why no offcut is passed over.
    invariant every earlier in 0..index { rolls[earlier].is_too_full(piece) }

    if rolls[index].cut(piece) { return }
  }

  rolls.push(Roll(paper, piece))
}

// Shares the pieces out among rolls. A search proposes orders to cut them in, and needs no proof of
// its own, since `cut_in_order` and `settle` keep the rules for any order.
import random

import ./offcuts
import ./paper { Paper }
import ./pieces { Piece }
import ./roll { Cut, Roll, TooShort, is_true_refusal }
import ./searches/exact_search
import ./searches/mix_search

// One try takes about as many steps as there are pairs of pieces, so a huge room gets fewer tries.
const search_steps = 600_000
const max_tries = 400

// Every piece is cut exactly once, and nothing else is.
pub spec fn is_cutting_plan(rolls: [Roll], pieces: [Piece], paper: Paper) -> Bool {
  (every roll in rolls { roll.paper == paper })
    and (every piece: Piece {
      times_cut(rolls, piece) == pieces.count(other => other == piece)
    })
}

spec fn times_cut(rolls: [Roll], piece: Piece) -> Int {
  rolls.sum(roll => roll.pieces().count(other => other == piece))
}

pub spec fn all_cut(rolls: [Roll]) -> [Piece] {
  rolls.flat_map(roll => roll.cuts.map(cut => cut.piece))
}

pub proof fn cuts_are_the_pieces(rolls: [Roll], pieces: [Piece], paper: Paper) {
  require is_cutting_plan(rolls, pieces, paper)
  claim is_permutation(all_cut(rolls), pieces)

  prove every piece: Piece { all_cut(rolls).count_of(piece) == pieces.count_of(piece) } by {
    counts_cuts(rolls, piece)
  }
}

proof fn counts_cuts(rolls: [Roll], piece: Piece) {
  claim all_cut(rolls).count_of(piece) == times_cut(rolls, piece)

  if rolls.size > 0 { counts_cuts(rolls[..rolls.size - 1], piece) }
}

// Unless it comes from an offcut, no piece is cut from a roll if an earlier one's waste has it.
pub spec fn fills_rolls_in_turn(rolls: [Roll], pieces: [Piece]) -> Bool {
  every later, roll in rolls {
    every cut in roll.cuts {
      offcuts.is_from_offcut(roll, cut, pieces)
        or every earlier in 0..later { rolls[earlier].is_too_full(cut.piece) }
    }
  }
}

spec fn are_short_enough(pieces: [Piece], paper: Paper) -> Bool {
  every piece in pieces { paper.spoiled + piece.length + paper.repeat <= paper.length }
}

// Returns the plan with the fewest rolls that the searches find. Unless another order saves a whole
// roll, the longest pieces are cut first, in the order that they're hung.
pub fn plan(pieces: [Piece], paper: Paper) -> List<Roll> {
  claim if succeeds { is_cutting_plan(result, pieces, paper) }
  claim if succeeds {
    offcuts.are_used(result, pieces) and fills_rolls_in_turn(result, pieces)
  }

  claim if are_short_enough(pieces, paper) { succeeds }
  claim if fails TooShort(refusal) {
    pieces.has(refusal.piece) and is_true_refusal(refusal, paper)
  }

  plain = pieces.sorted_by(piece => -piece.length)
  var best = cut_in_order(plain, paper)
  if exact_search.best_order(plain, paper, best.size - 1) is some(order) {
    rolls = cut_in_order(tidy(order), paper)
    return settle(if rolls.size < best.size { rolls } else { best }, pieces, paper)
  }

  // With a half drop, some lengths waste less if odd and even strips take turns, and others if
  // each kind has its own rolls.
  grouped = pieces.sorted_by(piece => (-piece.length, piece.phase))
  for order in [plain, grouped] {
    rolls = cut_in_order(improve(order, paper), paper)
    if rolls.size < best.size { best = rolls }
  }

  // Settling can save a roll too, so it comes before the search that has to beat this plan.
  best = settle(best, pieces, paper)
  order = mix_search.better_order(plain, paper, best.size - 1) else return best
  rolls = cut_in_order(tidy(order), paper)
  if rolls.size < best.size { settle(rolls, pieces, paper) } else { best }
}

// Swaps pieces at random, and keeps each swap that does no harm. The seed is fixed, so that a room
// always gets the same plan.
fn improve(take order: List<Piece>, paper: Paper) -> List<Piece> {
  claim if succeeds { is_permutation(result, old order) }
  claim if are_short_enough(old order, paper) { succeeds }
  claim if fails TooShort(refusal) {
    (old order).has(refusal.piece) and is_true_refusal(refusal, paper)
  }

  tries = if order.size < 2 { 0 } else { min(search_steps / order.size / order.size, max_tries) }
  if tries == 0 { return order }

  var dice = random.new(1), best = cost(cut_in_order(order, paper))
  for _ in 0..tries {
    (a, b) = (dice.below(order.size), dice.below(order.size))
    order.swap(a, b)
    tried = cost(cut_in_order(order, paper))
    if tried <= best { best = tried } else { order.swap(a, b) }
  }

  tidy(order)
}

// Pieces of the same length and phase can trade places for free, so this undoes as much of the
// search's shuffling as it can.
fn tidy(take order: List<Piece>) -> List<Piece> {
  claim is_permutation(result, old order)

  for a in 0..order.size {
    for b in a + 1..order.size {
      are_alike = order[a].length == order[b].length and order[a].phase == order[b].phase
      if are_alike and order[b].strip.number < order[a].strip.number { order.swap(a, b) }
    }
  }

  order
}

// Of two plans with as many rolls, the one with the emptier last roll is closer to dropping it.
fn cost(rolls: [Roll]) -> (Int, Int) {
  last = rolls.last() else return (0, 0)
  (rolls.size, last.cuts.sum(cut => cut.piece.length))
}

fn cut_in_order(pieces: [Piece], paper: Paper) -> List<Roll> {
  claim if succeeds { is_cutting_plan(result, pieces, paper) }
  claim if are_short_enough(pieces, paper) { succeeds }
  claim if fails TooShort(refusal) {
    pieces.has(refusal.piece) and is_true_refusal(refusal, paper)
  }

  var rolls = List<Roll>()
  for piece in pieces { cut_from_first_with_room(edit rolls, piece, paper) }

  rolls
}

fn cut_from_first_with_room(edit rolls: List<Roll>, piece: Piece, paper: Paper) {
  proved require every roll in rolls { roll.paper == paper }
  claim every roll in rolls { roll.paper == paper }
  claim if paper.spoiled + piece.length + paper.repeat <= paper.length { succeeds }
  claim if fails TooShort(refusal) { refusal.piece == piece and is_true_refusal(refusal, paper) }
  claim if succeeds {
    every other: Piece {
      times_cut(rolls, other) == times_cut(old rolls, other) + if other == piece { 1 } else { 0 }
    }
  }

  for index in 0..rolls.size {
    invariant identical(rolls, old rolls)

    if rolls[index].cut(piece) { return }
  }

  rolls.push(Roll(paper, piece))
}

// A piece is cut from the first roll with room, before the later rolls have left their offcuts. So
// this moves pieces until none has a better place, which never takes another roll.
//
// It ends, since a whole strip only ever moves toward the start of the first roll. While those stay
// put, so do the offcuts, and a short piece can only go into one for good, or to an earlier roll.
fn settle(take rolls: List<Roll>, pieces: [Piece], paper: Paper) -> List<Roll> {
  proved require is_cutting_plan(rolls, pieces, paper)
  claim is_cutting_plan(result, pieces, paper) and result.size <= (old rolls).size
  claim offcuts.are_used(result, pieces) and fills_rolls_in_turn(result, pieces)

  loop {
    var at = 0, has_moved = false
    while at < rolls.size {
      invariant has_moved or every done in 0..at { is_settled(rolls, done, pieces) }

      if next_move(rolls, at, pieces) is some(move) {
        make(move, edit rolls, pieces, paper)
        has_moved = true
      } else {
        at += 1
      }
    }

    if not has_moved { return rolls }
  }
}

spec fn is_settled(rolls: [Roll], at: Int, pieces: [Piece]) -> Bool {
  0 <= at < rolls.size and every cut in rolls[at].cuts {
    offcuts.is_from_offcut(rolls[at], cut, pieces)
      or has_no_better_place(cut.piece, rolls, at, pieces)
  }
}

spec fn has_no_better_place(piece: Piece, rolls: [Roll], at: Int, pieces: [Piece]) -> Bool {
  every index, roll in rolls {
    (index >= at or roll.is_too_full(piece))
      and (not piece.is_short() or offcuts.has_no_offcut_for(piece, roll, pieces))
  }
}

data Move { cut: Cut, from_roll: Size, to_roll: Size, gap: Size }

fn next_move(rolls: [Roll], at: Size, pieces: [Piece]) -> Move? {
  require at < rolls.size
  claim if result is none { is_settled(rolls, at, pieces) }

  for cut in rolls[at].cuts {
    if offcuts.is_from_offcut(rolls[at], cut, pieces) { continue }
    if better_place(cut.piece, rolls, at, pieces) is some((to_roll, gap)) {
      return Move { cut, from_roll: at, to_roll, gap }
    }
  }

  none
}

// Returns a roll and a gap, for a piece that's now on the roll `at`.
fn better_place(piece: Piece, rolls: [Roll], at: Size, pieces: [Piece]) -> (Size, Size)? {
  require at < rolls.size
  claim if result is none { has_no_better_place(piece, rolls, at, pieces) }

  if piece.is_short() {
    for index, roll in rolls {
      if offcuts.first_for(piece, roll, pieces) is some(gap) { return (index, gap) }
    }
  }

  for index in 0..at {
    if rolls[index].first_gap_for(piece) is some(gap) { return (index, gap) }
  }

  none
}

fn make(move: Move, edit rolls: List<Roll>, pieces: [Piece], paper: Paper) {
  proved require is_cutting_plan(rolls, pieces, paper)
  claim is_cutting_plan(rolls, pieces, paper) and rolls.size <= (old rolls).size

  rolls[move.to_roll].cut_in_gap(move.cut.piece, move.gap)
  source = rolls[move.from_roll]
  index =
    source.cuts.find(move.cut) else panic("cutting a piece leaves the other cuts where they are")
  if source.cuts.size == 1 {
    _ = rolls.remove(move.from_roll)
  } else {
    rolls[move.from_roll] = source.without(index)
  }
}

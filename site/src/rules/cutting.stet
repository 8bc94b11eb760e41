// Shares the pieces out among rolls. `cut_in_order` and `settle` keep the rules, whatever order the
// pieces come in.
import ./offcuts
import ./paper { Paper }
import ./pieces { Piece }
import ./roll { Cut, Roll, TooShort, is_true_refusal }

// Every piece is cut exactly once, and nothing else is.
pub spec fn is_cutting_plan(rolls: [Roll], pieces: [Piece], paper: Paper) -> Bool {
  (every roll in rolls { roll.paper == paper })
    and (every piece: Piece {
      times_cut(rolls, piece) == pieces.count(other => other == piece)
    })
}

spec fn times_cut(rolls: [Roll], piece: Piece) -> Int {
  rolls.sum(roll => roll.pieces().count(other => other == piece))
}

pub spec fn all_cut(rolls: [Roll]) -> [Piece] {
  rolls.flat_map(roll => roll.cuts.map(cut => cut.piece))
}

pub proof fn cuts_are_the_pieces(rolls: [Roll], pieces: [Piece], paper: Paper) {
  require is_cutting_plan(rolls, pieces, paper)
  claim is_permutation(all_cut(rolls), pieces)

  prove every piece: Piece { all_cut(rolls).count_of(piece) == pieces.count_of(piece) } by {
    counts_cuts(rolls, piece)
  }
}

proof fn counts_cuts(rolls: [Roll], piece: Piece) {
  claim all_cut(rolls).count_of(piece) == times_cut(rolls, piece)

  if rolls.size > 0 { counts_cuts(rolls[..rolls.size - 1], piece) }
}

// Unless it comes from an offcut, no piece is cut from a roll if an earlier one's waste has it.
pub spec fn fills_rolls_in_turn(rolls: [Roll], pieces: [Piece]) -> Bool {
  every later, roll in rolls {
    every cut in roll.cuts {
      offcuts.is_from_offcut(roll, cut, pieces)
        or every earlier in 0..later { rolls[earlier].is_too_full(cut.piece) }
    }
  }
}

pub spec fn are_short_enough(pieces: [Piece], paper: Paper) -> Bool {
  every piece in pieces { paper.spoiled + piece.length + paper.repeat <= paper.length }
}

// Cuts each piece from the first roll that has room for it.
pub fn cut_in_order(pieces: [Piece], paper: Paper) -> List<Roll> {
  claim if succeeds { is_cutting_plan(result, pieces, paper) }
  claim if are_short_enough(pieces, paper) { succeeds }
  claim if fails TooShort(refusal) {
    pieces.has(refusal.piece) and is_true_refusal(refusal, paper)
  }

  var rolls = List<Roll>()
  for piece in pieces { cut_from_first_with_room(edit rolls, piece, paper) }

  rolls
}

fn cut_from_first_with_room(edit rolls: List<Roll>, piece: Piece, paper: Paper) {
  proved require every roll in rolls { roll.paper == paper }
  claim every roll in rolls { roll.paper == paper }
  claim if paper.spoiled + piece.length + paper.repeat <= paper.length { succeeds }
  claim if fails TooShort(refusal) { refusal.piece == piece and is_true_refusal(refusal, paper) }
  claim if succeeds {
    every other: Piece {
      times_cut(rolls, other) == times_cut(old rolls, other) + if other == piece { 1 } else { 0 }
    }
  }

  for index in 0..rolls.size {
    invariant identical(rolls, old rolls)

    if rolls[index].cut(piece) { return }
  }

  rolls.push(Roll(paper, piece))
}

// A piece is cut from the first roll with room, before the later rolls have left their offcuts. So
// this moves pieces until none has a better place, which never takes another roll.
//
// It ends, since a whole strip only ever moves toward the start of the first roll. While those stay
// put, so do the offcuts, and a short piece can only go into one for good, or to an earlier roll.
pub fn settle(take rolls: List<Roll>, pieces: [Piece], paper: Paper) -> List<Roll> {
  proved require is_cutting_plan(rolls, pieces, paper)
  claim is_cutting_plan(result, pieces, paper) and result.size <= (old rolls).size
  claim offcuts.are_used(result, pieces) and fills_rolls_in_turn(result, pieces)

  loop {
    var at = 0, has_moved = false
    while at < rolls.size {
      invariant has_moved or every done in 0..at { is_settled(rolls, done, pieces) }

      if next_move(rolls, at, pieces) is some(move) {
        make(move, edit rolls, pieces, paper)
        has_moved = true
      } else {
        at += 1
      }
    }

    if not has_moved { return rolls }
  }
}

spec fn is_settled(rolls: [Roll], at: Int, pieces: [Piece]) -> Bool {
  0 <= at < rolls.size and every cut in rolls[at].cuts {
    offcuts.is_from_offcut(rolls[at], cut, pieces)
      or has_no_better_place(cut.piece, rolls, at, pieces)
  }
}

spec fn has_no_better_place(piece: Piece, rolls: [Roll], at: Int, pieces: [Piece]) -> Bool {
  every index, roll in rolls {
    (index >= at or roll.is_too_full(piece))
      and (not piece.is_short() or offcuts.has_no_offcut_for(piece, roll, pieces))
  }
}

data Move { cut: Cut, from_roll: Size, to_roll: Size, gap: Size }

fn next_move(rolls: [Roll], at: Size, pieces: [Piece]) -> Move? {
  require at < rolls.size
  claim if result is none { is_settled(rolls, at, pieces) }

  for cut in rolls[at].cuts {
    if offcuts.is_from_offcut(rolls[at], cut, pieces) { continue }
    if better_place(cut.piece, rolls, at, pieces) is some((to_roll, gap)) {
      return Move { cut, from_roll: at, to_roll, gap }
    }
  }

  none
}

// Returns a roll and a gap, for a piece that's now on the roll `at`.
fn better_place(piece: Piece, rolls: [Roll], at: Size, pieces: [Piece]) -> (Size, Size)? {
  require at < rolls.size
  claim if result is none { has_no_better_place(piece, rolls, at, pieces) }

  if piece.is_short() {
    for index, roll in rolls {
      if offcuts.first_for(piece, roll, pieces) is some(gap) { return (index, gap) }
    }
  }

  for index in 0..at {
    if rolls[index].first_gap_for(piece) is some(gap) { return (index, gap) }
  }

  none
}

fn make(move: Move, edit rolls: List<Roll>, pieces: [Piece], paper: Paper) {
  proved require is_cutting_plan(rolls, pieces, paper)
  claim is_cutting_plan(rolls, pieces, paper) and rolls.size <= (old rolls).size

  rolls[move.to_roll].cut_in_gap(move.cut.piece, move.gap)
  source = rolls[move.from_roll]
  index =
    source.cuts.find(move.cut) else panic("cutting a piece leaves the other cuts where they are")
  if source.cuts.size == 1 {
    _ = rolls.remove(move.from_roll)
  } else {
    rolls[move.from_roll] = source.without(index)
  }
}

// Tells offcuts from paper that could still give a whole strip. `pieces` is all of the room's.
import ./pieces { Piece }
import ./roll { Cut, Roll, is_match }

spec fn is_whole(piece: Piece) -> Bool { piece.span.bottom + piece.strip.height <= piece.span.top }

// Whether any of the room's whole strips could be cut from between these two points.
fn holds_whole_strip(roll: Roll, from: Int, to: Int, pieces: [Piece]) -> Bool {
  claim result == any piece in pieces {
    is_whole(piece)
      and any start in from..=to - piece.length { is_match(roll.paper, roll.phase, piece, start) }
  }

  pieces.any(piece => not piece.is_short() and roll.fit(piece, from, to) is not none)
}

// An offcut is paper that a roll's whole strips leave over, and that couldn't give another.
pub fn is_from_offcut(roll: Roll, cut: Cut, pieces: [Piece]) -> Bool {
  claim if result {
    not is_whole(cut.piece) and any other in roll.cuts { is_whole(other.piece) }
  }

  whole = roll.cuts.filter(other => not other.piece.is_short())
  if not cut.piece.is_short() or whole.is_empty() { return false }
  from = whole.last_where(other => other.start < cut.start)?.end() else roll.paper.earliest_cut()
  to = whole.first_where(other => other.start > cut.start)?.start else roll.paper.length
  not holds_whole_strip(roll, from, to, pieces)
}

// Whether this gap is an offcut that the piece could be cut from.
fn is_offcut_for(piece: Piece, roll: Roll, gap: Size, pieces: [Piece]) -> Bool {
  require gap <= roll.cuts.size

  start = roll.fit_in_gap(piece, gap) else return false
  is_from_offcut(roll, Cut { start, piece }, pieces)
}

pub spec fn has_no_offcut_for(piece: Piece, roll: Roll, pieces: [Piece]) -> Bool {
  every gap in 0..=roll.cuts.size { not is_offcut_for(piece, roll, gap, pieces) }
}

// The first of the roll's gaps that's an offcut, and that the piece could be cut from.
pub fn first_for(piece: Piece, roll: Roll, pieces: [Piece]) -> Size? {
  claim if result is none { has_no_offcut_for(piece, roll, pieces) }

  for gap in 0..=roll.cuts.size {
    if is_offcut_for(piece, roll, gap, pieces) { return gap }
  }

  none
}

// A short piece comes from an offcut, unless none that's left on any roll could give it.
pub spec fn are_used(rolls: [Roll], pieces: [Piece]) -> Bool {
  every roll in rolls {
    every cut in roll.cuts {
      if cut.piece.is_short() and not is_from_offcut(roll, cut, pieces) {
        every other in rolls { has_no_offcut_for(cut.piece, other, pieces) }
      }
    }
  }
}

// Tells whether a roll has a strip to spare, for repairs. `pieces` is all of the room's.
import ./pieces { Piece }
import ./roll { Roll, is_match }

// Whether one of the longest whole strips could be cut from between these two points, with the
// pattern matched.
pub spec fn holds_longest_strip(roll: Roll, from: Int, to: Int, pieces: [Piece]) -> Bool {
  any piece in pieces {
    is_longest_strip(piece, pieces)
      and any start in from..=to - piece.length { is_match(roll.paper, roll.phase, piece, start) }
  }
}

spec fn is_longest_strip(piece: Piece, pieces: [Piece]) -> Bool {
  not piece.is_short()
    and every other in pieces { other.is_short() or other.length <= piece.length }
}

pub fn is_end_spare(roll: Roll, pieces: [Piece]) -> Bool {
  spec last = roll.cuts[roll.cuts.size - 1]
  claim result
    == holds_longest_strip(roll, last.start + last.piece.length, roll.paper.length, pieces)

  end = roll.cuts[roll.cuts.size - 1].end()
  longest_strips(pieces).any(piece => roll.fit(piece, end, roll.paper.length) is not none)
}

fn longest_strips(pieces: [Piece]) -> List<Piece> {
  claim every piece in result { pieces.has(piece) and is_longest_strip(piece, pieces) }
  claim every piece in pieces {
    if is_longest_strip(piece, pieces) { result.has(piece) }
  }

  whole = pieces.filter(piece => not piece.is_short())
  longest = whole.max_by(piece => piece.length) else return []
  whole.filter(piece => piece.length == longest.length)
}

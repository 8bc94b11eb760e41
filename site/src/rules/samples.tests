// Values that the rules' tests share.
import ./pieces { Piece, Span }
import ./strips { Strip }

// A piece with no trim. It's a whole strip if it's at least 2 m long, and otherwise a short piece.
pub fn piece_of(length: Int, phase: Int = 0, number: Int = 1) -> Piece {
  strip = Strip { number, left: 0, right: 500, height: max(length, 2000) }
  Piece { strip, part: 0, span: Span { bottom: 0, top: length }, length, phase }
}

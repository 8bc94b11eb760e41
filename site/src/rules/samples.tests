// Values that the rules' tests share.
import ./paper { Paper }
import ./pieces { Piece, Span }
import ./project { Project }
import ./room { Opening, Wall }
import ./strips { Strip }

// A piece with no trim. It's a whole strip if it's at least 2 m long, and otherwise a short piece.
pub fn piece_of(length: Int, phase: Int = 0, number: Int = 1) -> Piece {
  strip = Strip { number, left: 0, right: 500, height: max(length, 2000) }
  Piece { strip, part: 0, span: Span { bottom: 0, top: length }, length, phase }
}

// This is small enough to work out by hand. It has six strips of 2500 mm. The door spans strip 2,
// and leaves 2a (500 mm). The window spans strip 5, and leaves 5a (400 mm) and 5b (1000 mm, which
// starts 700 mm into the pattern).
pub const study = Project {
  walls: [
    Wall {
      width: 1500,
      height: 2400,
      openings: [Opening { kind: :door, left: 400, width: 800, height: 2000 }],
    },
    Wall {
      width: 1400,
      height: 2400,
      openings: [Opening { kind: :window, left: 300, sill: 900, width: 1000, height: 1200 }],
    },
  ],
  paper: Paper { width: 500, length: 10_000, repeat: 800, roll_start: :pattern_top },
}

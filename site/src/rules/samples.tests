// Values that the rules' tests share.
import random

import ./paper { Corners, Hanging, Matching, Paper, RollStart }
import ./pieces { Piece, Span }
import ./project { Project }
import ./room { Opening, Wall }
import ./strips { Strip }

// A piece with no trim. It's a whole strip if it's at least 2 m long, and otherwise a short piece.
pub fn piece_of(length: Int, phase: Int = 0, number: Int = 1) -> Piece {
  strip = Strip { number, left: 0, right: 500, height: max(length, 2000) }
  Piece { strip, part: 0, span: Span { bottom: 0, top: length }, length, phase }
}

// This is small enough to work out by hand. It has six strips of 2500 mm. The door spans strip 2,
// and leaves 2a (500 mm). The window spans strip 5, and leaves 5a (400 mm) and 5b (1000 mm, which
// starts 700 mm into the pattern).
pub const study = Project {
  walls: [
    Wall {
      width: 1500,
      height: 2400,
      openings: [Opening { kind: :door, left: 400, width: 800, height: 2000 }],
    },
    Wall {
      width: 1400,
      height: 2400,
      openings: [Opening { kind: :window, left: 300, sill: 900, width: 1000, height: 1200 }],
    },
  ],
  paper: Paper { width: 500, length: 10_000, repeat: 800, roll_start: :pattern_top },
}

// A room of a likely size, whose openings may overlap or stick out. Its rolls are long enough.
pub fn random_project(seed: Int) -> Project {
  var dice = random.new(seed)
  walls = List.filled_by(1 + dice.below(4), _ => random_wall(edit dice))
  paper = Paper {
    width: 450 + dice.below(500),
    length: 5000 + dice.below(6000),
    repeat: if dice.below(5) == 0 { 0 } else { dice.below(1000) },
    matching: Matching.all[dice.below(2)],
    roll_start: RollStart.all[dice.below(2)],
  }

  hanging = Hanging {
    trim: dice.below(100),
    corners: Corners.all[dice.below(2)],
    first_strip_percent: 10 + dice.below(91),
  }

  Project { walls, paper, hanging }
}

fn random_wall(edit dice: random.Rng) -> Wall {
  openings = List.filled_by(dice.below(4), _ => Opening {
    kind: :window,
    left: dice.below(3000),
    sill: dice.below(3) * 700,
    width: 50 + dice.below(1800),
    height: 50 + dice.below(2000),
  })

  Wall { width: 50 + dice.below(5000), height: 2300 + dice.below(3) * 250, openings }
}

// Four walls with a door and two windows, in round numbers, and a roll of the commonest size.
pub fn usual_project(seed: Int) -> Project {
  var dice = random.new(seed)
  (long, short) = (2500 + dice.below(30) * 100, 2500 + dice.below(20) * 100)
  height = 2300 + dice.below(15) * 50
  door = Opening { kind: :door, left: dice.below(150) * 10, width: 860, height: 2050 }
  front = window(dice.below(60) * 10, 700 + dice.below(4) * 100, 900 + dice.below(10) * 100)
  side = window(dice.below(60) * 10, 900, 900 + dice.below(10) * 100)
  repeat = [0, 265, 320, 530, 610, 640, 760, 914][dice.below(8)]
  Project {
    walls: [
      Wall { width: long, height, openings: [door] },
      Wall { width: short, height },
      Wall { width: long, height, openings: [front] },
      Wall { width: short, height, openings: [side] },
    ],
    paper: Paper { width: 530, length: 10_050, repeat, matching: Matching.all[dice.below(2)] },
  }
}

fn window(left: Int, sill: Int, width: Int) -> Opening {
  Opening { kind: :window, left, sill, width, height: 1200 }
}

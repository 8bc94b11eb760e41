// Values that the tests share.
import random

import ./centering { Anchor, Centering, Target }
import ./paper { Corners, Hanging, Matching, Paper, RollStart }
import ./pieces { Piece, Span }
import ./project { Project }
import ./room { Opening, Wall }
import ./strips { Strip }
import ./units { mm }

// For comparing a length with one that was worked out by hand. It never rounds.
pub fn exact_mm(length: Int) -> Int {
  require length % mm == 0

  length / mm
}

// Walls and openings are built from millimeters, and a size is a width and then a height.
pub fn wall_of(width: Int, height: Int, openings: [Opening] = []) -> Wall {
  Wall { width: width * mm, height: height * mm, openings }
}

pub fn door_of(width: Int, height: Int, left: Int = 0) -> Opening {
  Opening { kind: :door, left: left * mm, width: width * mm, height: height * mm }
}

pub fn window_of(width: Int, height: Int, left: Int = 0, sill: Int = 0) -> Opening {
  Opening { ..door_of(width, height, left: left), kind: :window, sill: sill * mm }
}

// Plain paper of the commonest size.
pub const common_roll = Paper { width: 530 * mm, length: 10_050 * mm }

// A pattern in round numbers, on rolls that begin at its top.
pub const from_top = Paper {
  width: 500 * mm,
  length: 10_000 * mm,
  repeat: 800 * mm,
  roll_start: :pattern_top,
}

// A piece with no trim. It's a whole strip if it's at least 2 m long, and otherwise a short piece.
pub fn piece_of(length: Int, phase: Int = 0, number: Int = 1) -> Piece {
  strip = Strip { number, left: 0, right: 500 * mm, height: max(length, 2000 * mm) }
  Piece { strip, tier: 0, span: Span { bottom: 0, top: length }, length, phase }
}

// This is small enough to work out by hand. It has six strips of 2500 mm. The door spans strip 2,
// and leaves 2a (500 mm). The window spans strip 5, and leaves 5a (400 mm) and 5b (1000 mm, which
// starts 700 mm into the pattern).
pub const study = Project {
  walls: [
    wall_of(1500, 2400, [door_of(800, 2000, left: 400)]),
    wall_of(1400, 2400, [window_of(1000, 1200, left: 300, sill: 900)]),
  ],
  paper: from_top,
}

// A room of a likely size, whose openings may overlap or stick out. Its rolls are long enough.
pub fn random_project(seed: Int) -> Project {
  var dice = random.new(seed)
  walls = List.filled_by(1 + dice.below(4), _ => random_wall(edit dice))
  paper = Paper {
    width: (450 + dice.below(500)) * mm,
    length: (5000 + dice.below(6000)) * mm,
    repeat: if dice.below(5) == 0 { 0 } else { dice.below(1000) * mm },
    matching: Matching.all[dice.below(2)],
    roll_start: RollStart.all[dice.below(2)],
  }

  hanging = Hanging {
    trim: dice.below(100) * mm,
    corners: Corners.all[dice.below(2)],
    first_strip_percent: 10 + dice.below(91),
  }

  Project { walls, paper, hanging }
}

fn random_wall(edit dice: random.Rng) -> Wall {
  openings = List.filled_by(dice.below(4), _ => {
    (left, sill) = (dice.below(3000), dice.below(3) * 700)
    window_of(50 + dice.below(1800), 50 + dice.below(2000), left: left, sill: sill)
  })

  wall_of(50 + dice.below(5000), 2300 + dice.below(3) * 250, openings)
}

// Bare walls of these widths in millimeters.
pub fn bare_room(widths: [Int]) -> Project {
  Project { walls: widths.map(width => wall_of(width, 2400)), paper: common_roll }
}

// A seam is centered on the window, which is past a lap of 2 cm.
pub const window_room = Project {
  walls: [wall_of(2000, 2400), wall_of(3000, 2400, [window_of(1200, 1200, left: 800, sill: 900)])],
  paper: common_roll,
  hanging: Hanging { overlap: 20 * mm },
  centering: Centering { target: Target { wall: 1, opening: 0 }, anchor: :seam },
}

// It takes two rolls, or one if the door spans two strips.
pub const door_wall = Project {
  walls: [wall_of(2500, 2400, [door_of(1100, 2050, left: 400)])],
  paper: common_roll,
}

// A random project with an overlap, and often something to center. Half of them are in round
// numbers, so that seams, corners, laps and openings often meet.
pub fn fussy_project(seed: Int) -> Project {
  var dice = random.new(seed + 1), project = random_project(seed)
  project.hanging.overlap = dice.below(41) * mm
  if dice.below(2) == 0 { project.hanging.corners = :wrap }
  if dice.below(2) == 0 {
    project.centering = random_centering(project.walls, edit dice)
  }

  if dice.below(2) == 0 { return project }

  project.paper.width = 500 * mm
  project.hanging.overlap = dice.below(3) * 20 * mm
  project.hanging.first_strip_percent = 100 - dice.below(3) * 4
  for edit wall in project.walls {
    wall.width = (dice.below(6) * 500 + [60, 460, 480, 500][dice.below(4)]) * mm
    for edit opening in wall.openings {
      opening.left = [0, 20, 480, 500][dice.below(4)] * mm
      opening.width = [480, 500, 1000][dice.below(3)] * mm
    }
  }

  project
}

fn random_centering(walls: [Wall], edit dice: random.Rng) -> Centering {
  wall = dice.below(walls.size)
  index = dice.below(walls[wall].openings.size + 1)
  target = Target { wall, opening: if index < walls[wall].openings.size { index } else { none } }
  Centering { target, anchor: Anchor.all[dice.below(2)] }
}

// A fussy project that's centered on or near a gap from floor to ceiling. That's one opening or
// two, which sometimes leave a little wall between them. It's in round numbers, so that seams often
// fall at the gap's edges and the wall's corners.
pub fn gappy_project(seed: Int) -> Project {
  var dice = random.new(seed + 3), project = fussy_project(seed)
  project.paper.width = 500 * mm
  index = dice.below(project.walls.size)
  (left, width) = ([0, 50, 250, 500, 750][dice.below(5)], (1 + dice.below(6)) * 250)
  (height, sill) = (exact_mm(project.walls[index].height), 2000 + dice.below(2))
  openings: List<Opening> = if dice.below(2) == 0 {
    [door_of(width, height, left: left)]
  } else {
    fanlight = Opening { ..door_of(width, height - sill, left: left), sill: sill * mm }
    [door_of(width, 2000, left: left), fanlight]
  }

  right = [0, 50, 250, 500, 750][dice.below(5)]
  project.centering = none
  project.walls[index] = wall_of(left + width + right, height, openings)
  target = Target { wall: index, opening: if dice.below(3) == 0 { none } else { 0 } }
  project.centering = Centering { target, anchor: Anchor.all[dice.below(2)] }
  project
}

// A random project with up to a meter spoiled. Its rolls are still long enough.
pub fn spoiled_project(seed: Int) -> Project {
  var dice = random.new(seed + 2), project = random_project(seed)
  project.paper.spoiled = (1 + dice.below(1000)) * mm
  project
}

// Four walls with a door and two windows, in round numbers, and a roll of the commonest size.
pub fn usual_project(seed: Int) -> Project {
  var dice = random.new(seed)
  (long, short) = (2500 + dice.below(30) * 100, 2500 + dice.below(20) * 100)
  height = 2300 + dice.below(15) * 50
  door = door_of(860, 2050, left: dice.below(150) * 10)
  (left, sill) = (dice.below(60) * 10, 700 + dice.below(4) * 100)
  front = window_of(900 + dice.below(10) * 100, 1200, left: left, sill: sill)
  side_left = dice.below(60) * 10
  side = window_of(900 + dice.below(10) * 100, 1200, left: side_left, sill: 900)
  repeat = [0, 265, 320, 530, 610, 640, 760, 914][dice.below(8)] * mm
  Project {
    walls: [
      wall_of(long, height, [door]),
      wall_of(short, height),
      wall_of(long, height, [front]),
      wall_of(short, height, [side]),
    ],
    paper: Paper { ..common_roll, repeat, matching: Matching.all[dice.below(2)] },
  }
}

import ./roll { TooShort }
import ./room { Opening, Wall }
import ./samples {
  common_roll, door_of, exact_mm, piece_of, random_project, spoiled_project, study, wall_of,
  window_of,
}
import ./stretches { Waste }
import ./units { mm }

test "the study's plan is the one worked out by hand" {
  sources = Estimate(study).sources().sorted_by(it => (it.roll_number, it.cut.start))
  expect sources.map(
    it => (it.roll_number, exact_mm(it.cut.start), it.cut.piece.label(), it.is_offcut)
  )
    == [
      (1, 0, "1", false),
      (1, 3200, "3", false),
      (1, 6400, "4", false),
      (1, 9600, "5a", true),
      (2, 0, "6", false),
      (2, 3100, "5b", false),
      (2, 4800, "2a", false),
    ]
}

test "a roll that's shorter than the wall is refused" {
  short = Paper { ..study.paper, length: 2499 * mm }
  expect Estimate(Project { ..study, paper: short }) fails TooShort { needed: 2500 * mm, .. }
}

test "a roll that starts at the pattern's top needs only what its piece skips" {
  // With a half drop, every second strip starts 400 into the pattern.
  paper = Paper { ..study.paper, length: 2900 * mm, matching: :half_drop }
  expect Estimate(Project { ..study, paper }).whole_strip_count() == 4
  expect Estimate(Project { ..study, paper: Paper { ..paper, length: 2899 * mm } }) fails TooShort {
    needed: 2900 * mm,
    ..,
  }
}

test "a bare wall's strips are whole, however low or tall it is" {
  height = each(50, 3100, 20_000) * mm
  paper = Paper { ..study.paper, length: 25_000 * mm }
  plan = Estimate(Project { walls: [Wall { width: 1000 * mm, height }], paper })
  expect plan.pieces.map(piece => (piece.label(), piece.length))
    == [("1", height + 100 * mm), ("2", height + 100 * mm)]
}

test "a wall that's all door needs no rolls" {
  door = Opening { kind: :door, left: 0, width: 900 * mm, height: 2000 * mm }
  doorway = Project {
    ..study,
    walls: [Wall { width: 900 * mm, height: 2000 * mm, openings: [door] }],
  }

  expect Estimate(doorway).rolls.is_empty()
}

test "a roll's waste is told apart by its cause" {
  plan = Estimate(Project { ..study, paper: Paper { ..study.paper, roll_start: :anywhere } })
  wastes = plan.stretches(plan.rolls[0]).filter(stretch => stretch.is_waste())
  expect wastes.map(it => (exact_mm(it.start), exact_mm(it.length), it.content)) == [
    (0, 800, :waste(:lead_in)),
    (3300, 700, :waste(:matching)),
    (6500, 700, :waste(:matching)),
    (9700, 300, :waste(:short_end)),
  ]
}

test "an end is only spare if it would give a strip that matches" {
  // Roll 2's last cut ends at 5300, and the next strip would run from 5600 to 8100.
  (length, waste) = each((8099 * mm, Waste.short_end), (8100 * mm, Waste.spare))
  plan = Estimate(study)
  var roll = Roll(Paper { ..study.paper, length }, plan.rolls[1].cuts[0].piece)
  for cut in plan.rolls[1].cuts[1..] { expect roll.cut(cut.piece) }
  expect plan.stretches(roll).last()?.content == some(:waste(waste))
}

// The page finds a piece by its label, so no two may share one.
test "in any room, a strip's pieces are lettered only if an opening spans it" (seed: u32) {
  plan = Estimate(random_project(seed))
  var labels = List<Text>()
  for strip in plan.strips {
    is_spanned = plan.room.openings.any(it => {
      it.left <= strip.left and strip.right <= it.right and it.height() > 2 * plan.hanging.trim
    })

    letters = "abcdefghi".first_bytes(plan.pieces.count(piece => piece.strip == strip))
    for letter in letters.chars {
      labels.push(if is_spanned { "{strip.number}{letter}" } else { "{strip.number}" })
    }
  }

  expect plan.sources().map(source => source.cut.piece.label()) == labels
}

// A decorator's rule of thumb. The first strip starts at `skip`, and the rest a whole number of
// repeats after it.
fn rolls_by_hand(strips: Int, length: Int, skip: Int, paper: Paper) -> Int {
  pitch = length.round_up(max(paper.repeat, 1))
  strips.ceil_div(1 + (paper.length - skip - length) / pitch)
}

test "a bare wall never takes more rolls than a decorator would count" (seed: u32) {
  entered = random_project(seed)
  wall = Wall { width: entered.walls[0].width * 3, height: entered.walls[0].height }
  plan = Estimate(Project { ..entered, walls: [wall] })
  (paper, strips, length) =
    (entered.paper, plan.strips.size, wall.height + 2 * entered.hanging.trim)
  (odd_skip, even_skip) = match paper.roll_start {
    :anywhere => (paper.repeat, paper.repeat)
    :pattern_top => (0, (paper.repeat + 1) / 2)
  }

  match paper.matching {
    :straight => expect plan.rolls.size == rolls_by_hand(strips, length, odd_skip, paper)
    :half_drop => {
      // She'd give odd and even strips their own rolls, where mixing them may do better.
      odd = rolls_by_hand((strips + 1) / 2, length, odd_skip, paper)
      expect plan.rolls.size <= odd + rolls_by_hand(strips / 2, length, even_skip, paper)
    }
  }
}

test "a short piece from between two strips is an offcut, but one that opens a roll isn't" {
  plan = Estimate(study)
  (whole, over_door) = (plan.pieces[0], plan.pieces[1])
  alone = Roll(study.paper, over_door)
  expect not plan.is_from_offcut(alone, alone.cuts[0])

  // The strips leave 2500 to 3200 between them, and enough after them for a third.
  var roll = Roll(study.paper, whole)
  for piece in [plan.pieces[2], Piece { ..over_door, phase: 100 * mm }, over_door] {
    expect roll.cut(piece)
  }

  expect roll.cuts.map(cut => (exact_mm(cut.start), plan.is_from_offcut(roll, cut)))
    == [(0, false), (2500, true), (3200, false), (6400, false)]
}

test "no roll is bought for two pieces that the other rolls can give" {
  // Its 21 whole strips go three to a roll, and a piece under a window only fits before them.
  walls = [
    wall_of(2900, 2750, [door_of(860, 2050, left: 1490)]),
    wall_of(3400, 2750),
    wall_of(2900, 2750, [window_of(900, 1200, left: 110, sill: 800)]),
    wall_of(3400, 2750, [window_of(1600, 1200, left: 470, sill: 900)]),
  ]
  paper = Paper { ..common_roll, repeat: 320 * mm }
  expect Estimate(Project { walls, paper }).rolls.size == 7
}

test "entering a window doesn't add a roll" {
  entered = Project {
    walls: [
      wall_of(1847, 2550, [window_of(1471, 642, left: 246, sill: 700)]),
      wall_of(1619, 2300, [window_of(78, 785, left: 1110)]),
      wall_of(1993, 2550),
      wall_of(2964, 2300, [window_of(1156, 268, left: 140)]),
    ],
    paper: Paper { width: 887 * mm, length: 5697 * mm, repeat: 842 * mm, roll_start: :pattern_top },
    hanging: Hanging { trim: 91 * mm, corners: :fresh_strip, first_strip_percent: 91 },
  }

  bare = Project { ..entered, walls: entered.walls.map(wall => Wall { ..wall, openings: [] }) }
  expect (Estimate(bare).rolls.size, Estimate(entered).rolls.size) == (6, 6)
}

test "the piece over a door comes from an offcut, even if that's on a later roll" {
  walls = [
    wall_of(4100, 2800, [door_of(860, 2050, left: 310)]),
    wall_of(3100, 2800),
    wall_of(4100, 2800, [window_of(1800, 1200, left: 250, sill: 800)]),
    wall_of(3100, 2800, [window_of(1000, 1200, left: 210, sill: 900)]),
  ]
  paper = Paper { ..common_roll, repeat: 640 * mm, matching: :half_drop }

  // The last roll's two strips leave 2350 mm, which is too short for a third.
  over_door = Estimate(Project { walls, paper }).sources()[1]
  expect over_door.cut.piece.label() == "2a" and over_door.is_offcut
}

// Each cut's roll, where it starts after `from`, and whether it's from an offcut.
fn cuts_after(from: Int, project: Project) -> List<(Int, Int, Bool)> {
  Estimate(project).sources().map(it => (it.roll_number, it.cut.start - from, it.is_offcut))
}

test "a roll that may begin anywhere is cut just like one that's shorter by what's spoiled" (
  seed: u32,
) {
  set_time_limit(120s)
  var entered = spoiled_project(seed)
  entered.paper.roll_start = :anywhere
  Paper { length, spoiled, .. } = entered.paper
  shorter = Project {
    ..entered,
    paper: Paper { ..entered.paper, length: length - spoiled, spoiled: 0 },
  }

  expect cuts_after(spoiled, entered) == cuts_after(0, shorter)
}

test "spoiled paper doesn't make an offcut long enough to give a whole strip" {
  // The strip waits until 3000 for the pattern. Another could start at 0, if that weren't spoiled.
  paper = Paper { ..study.paper, repeat: 3000 * mm, spoiled: 250 * mm }
  pieces = [piece_of(2500 * mm), piece_of(400 * mm, phase: 300 * mm, number: 2)]
  var roll = Roll(paper, pieces[0])
  expect roll.cut(pieces[1]) and roll.cuts.map(cut => exact_mm(cut.start)) == [300, 3000]
  expect offcuts.is_from_offcut(roll, roll.cuts[0], pieces)
}

test "a roll that's all spoiled is refused, unless the room needs no paper" {
  paper = Paper { width: 530 * mm, length: 1000 * mm, spoiled: 1000 * mm }
  wall = Wall { width: 900 * mm, height: 500 * mm }
  expect Estimate(Project { walls: [wall], paper }) fails TooShort { needed: 1600 * mm, .. }

  door = Opening { kind: :door, left: 0, width: wall.width, height: wall.height }
  expect Estimate(Project { walls: [Wall { ..wall, openings: [door] }], paper }).rolls.is_empty()
}

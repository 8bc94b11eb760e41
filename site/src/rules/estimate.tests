import ./roll { TooShort }
import ./room { Opening, Wall }
import ./samples { study }
import ./stretches { Waste }

test "the study's plan is the one worked out by hand" {
  sources = Estimate(study).sources().sorted_by(it => (it.roll_number, it.cut.start))
  expect sources.map(it => (it.roll_number, it.cut.start, it.cut.piece.label(), it.is_offcut)) == [
    (1, 0, "1", false),
    (1, 3200, "3", false),
    (1, 6400, "4", false),
    (1, 9600, "5a", true),
    (2, 0, "6", false),
    (2, 3100, "5b", false),
    (2, 4800, "2a", false),
  ]
}

test "a roll that's shorter than the wall is refused" {
  short = Paper { ..study.paper, length: 2499 }
  expect Estimate(Project { ..study, paper: short }) fails TooShort { needed: 2500, .. }
}

test "a roll that starts at the pattern's top needs only what its piece skips" {
  // With a half drop, every second strip starts 400 into the pattern.
  paper = Paper { ..study.paper, length: 2900, matching: :half_drop }
  expect Estimate(Project { ..study, paper }).whole_strip_count() == 4
  expect Estimate(Project { ..study, paper: Paper { ..paper, length: 2899 } }) fails TooShort {
    needed: 2900,
    ..,
  }
}

test "a bare wall's strips are whole, however low or tall it is" {
  height = each(50, 3100, 20_000)
  paper = Paper { ..study.paper, length: 25_000 }
  plan = Estimate(Project { walls: [Wall { width: 1000, height }], paper })
  expect plan.pieces.map(piece => (piece.label(), piece.length))
    == [("1", height + 100), ("2", height + 100)]
}

test "a wall that's all door needs no rolls" {
  door = Opening { kind: :door, left: 0, width: 900, height: 2000 }
  doorway = Project { ..study, walls: [Wall { width: 900, height: 2000, openings: [door] }] }
  expect Estimate(doorway).rolls.is_empty()
}

test "a roll's waste is told apart by its cause" {
  plan = Estimate(Project { ..study, paper: Paper { ..study.paper, roll_start: :anywhere } })
  wastes = plan.stretches(plan.rolls[0]).filter(stretch => stretch.is_waste())
  expect wastes.map(it => (it.start, it.length, it.content)) == [
    (0, 800, :waste(:lead_in)),
    (3300, 700, :waste(:matching)),
    (6500, 700, :waste(:matching)),
    (9700, 300, :waste(:short_end)),
  ]
}

test "an end is only spare if it would give a strip that matches" {
  // Roll 2's last cut ends at 5300, and the next strip would run from 5600 to 8100.
  (length, waste) = each((8099, Waste.short_end), (8100, Waste.spare))
  plan = Estimate(study)
  var roll = Roll(Paper { ..study.paper, length }, plan.rolls[1].cuts[0].piece)
  for cut in plan.rolls[1].cuts[1..] { expect roll.cut(cut.piece) }
  expect plan.stretches(roll).last()?.content == some(:waste(waste))
}

test "a strip that wraps onto a lower wall is cut away above it" {
  walls = [Wall { width: 300, height: 2600 }, Wall { width: 200, height: 2400 }]
  plan = Estimate(Project { ..study, walls })
  expect plan.cut_away(plan.pieces[0]) == [Rect { left: 300, right: 500, bottom: 2400, top: 2600 }]
}

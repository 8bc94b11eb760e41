import ./roll { TooShort }
import ./room { Opening, Wall }
import ./samples { study }

test "the study's plan is the one worked out by hand" {
  sources = Estimate(study).sources()
  expect sources.map(it => (it.roll_number, it.cut.start, it.cut.piece.label(), it.is_offcut)) == [
    (1, 0, "1", false),
    (1, 3200, "3", false),
    (1, 6400, "4", false),
    (1, 9600, "5a", true),
    (2, 0, "6", false),
    (2, 3100, "5b", false),
    (2, 4800, "2a", false),
  ]
}

test "a roll that's shorter than the wall is refused" {
  short = Paper { ..study.paper, length: 2499 }
  expect Estimate(Project { ..study, paper: short }) fails TooShort { needed: 2500, .. }
}

test "a wall that's all door needs no rolls" {
  door = Opening { kind: :door, left: 0, width: 900, height: 2000 }
  doorway = Project { ..study, walls: [Wall { width: 900, height: 2000, openings: [door] }] }
  expect Estimate(doorway).rolls.is_empty()
}

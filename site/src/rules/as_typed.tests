// Checks plans against the lengths that were typed, and not against what they were read as.
import random

import ./estimate { Estimate }
import ./paper { Hanging, Matching, Paper, RollStart }
import ./project { Project }
import ./room { Opening, Wall }
import ./units { Units }

// This file measures in nanometers, so that it shares no unit with the rules.
const millimeter = 1_000_000
const sixteenth = 1_587_500
const tenth = 2_540_000
const tapes = [millimeter, sixteenth, tenth]

// The mark that's nearest to this length on one of the tapes, or now and then the one beside it.
fn mark_near(length: Int, in_use: [Int], edit dice: random.Rng) -> Int {
  step = in_use[dice.below(in_use.size)]
  ((length + step / 2) / step + [-1, 0, 0, 1][dice.below(4)]) * step
}

fn typed(length: Int) -> Int {
  text = if length % millimeter == 0 {
    "{length / millimeter} mm"
  } else if length % sixteenth == 0 {
    "{length / sixteenth / 16} {length / sixteenth % 16}/16 in"
  } else {
    "{length / tenth / 10}.{length / tenth % 10} in"
  }

  Units.metric.read(text) else panic("{text} isn't a length")
}

fn real(planned: Int) -> Int { planned * millimeter / typed(millimeter) }

test "a plan is right by the lengths that were typed, in any mix of units" (seed: u32) {
  var dice = random.new(seed)
  in_use = List.filled_by(2, _ => tapes[dice.below(3)])

  // Each length is at or beside one where the plan would change.
  across = mark_near((450 + dice.below(300)) * millimeter, in_use, edit dice)
  repeat = mark_near((100 + dice.below(600)) * millimeter, in_use, edit dice)
  trim = mark_near(50 * millimeter, in_use, edit dice)
  pitch = (2400 * millimeter).round_up(repeat)
  along = mark_near(3 * pitch + dice.below(3) * repeat / 2, in_use, edit dice)
  width = mark_near((5 + dice.below(5)) * across, in_use, edit dice)
  height = mark_near(pitch - 2 * trim, in_use, edit dice)
  door_left = mark_near(2 * across, in_use, edit dice)
  door_width = mark_near(2 * across, in_use, edit dice)
  door_height = mark_near(2000 * millimeter, in_use, edit dice)
  (matching, roll_start) = (Matching.all[dice.below(2)], RollStart.all[dice.below(2)])
  spoiled = each(0, mark_near((1 + dice.below(2)) * repeat / 2, in_use, edit dice))

  door = Opening {
    kind: :door,
    left: typed(door_left),
    width: typed(door_width),
    height: typed(door_height),
  }

  plan = Estimate(Project {
    walls: [Wall { width: typed(width), height: typed(height), openings: [door] }],
    paper: Paper {
      width: typed(across),
      length: typed(along),
      repeat: typed(repeat),
      matching,
      roll_start,
      spoiled: typed(spoiled),
    },
    hanging: Hanging { trim: typed(trim) },
  })

  expect plan.pieces.size == width.ceil_div(across)
  for roll in plan.rolls {
    for cut in roll.cuts {
      number = cut.piece.strip.number
      drop = if matching is :half_drop { (number - 1) * repeat / 2 } else { 0 }
      expect (real(roll.phase + cut.start) + drop) % repeat == 0

      is_spanned = door_left <= (number - 1) * across and number * across <= door_left + door_width
      needed = height + 2 * trim - if is_spanned { door_height } else { 0 }
      expect real(cut.piece.length) == needed and spoiled <= real(cut.start) <= along - needed
    }

    expect real(plan.stretches(roll).sum(stretch => stretch.length)) == along
  }
}

// Rooms with too many different pieces for the exact search.
import random

import ./estimate { Estimate }
import ./paper { Matching, Paper }
import ./project { Project }
import ./room { Wall }
import ./samples { common_roll, door_of, wall_of, window_of }
import ./units { mm }

fn rolls_for(walls: [Wall], paper: Paper) -> Int { Estimate(Project { walls, paper }).rolls.size }

test "six walls take 19 rolls, with or without their last window" {
  last_window = [window_of(1100, 1100, left: 600, sill: 1000)]
  walls = [
    wall_of(6700, 3050, [door_of(860, 2100, left: 400)]),
    wall_of(4300, 3050, [window_of(1900, 1000, left: 100, sill: 800)]),
    wall_of(6700, 2550, [door_of(800, 2100, left: 700)]),
    wall_of(4300, 3050),
    wall_of(3400, 3050, [door_of(800, 2050, left: 700), door_of(800, 2000, left: 2300)]),
    wall_of(4100, 3050, last_window[..each(0, 1)]),
  ]
  expect rolls_for(walls, Paper { ..common_roll, repeat: 640 * mm }) == 19
}

const half_drop = Paper { ..common_roll, repeat: 610 * mm, matching: :half_drop }

test "a square room with a door and three windows takes 7 rolls" {
  walls = [
    wall_of(3000, 2950, [door_of(860, 2050, left: 510)]),
    wall_of(3000, 2950, [window_of(1400, 1000, left: 200, sill: 800)]),
    wall_of(3000, 2950, [window_of(1500, 1200, left: 220, sill: 700)]),
    wall_of(3000, 2950, [window_of(1300, 1200, left: 500, sill: 900)]),
  ]
  expect rolls_for(walls, half_drop) == 7
}

test "a larger one, on rolls with a spoiled start, takes 9" {
  walls = [
    wall_of(4200, 2900, [door_of(860, 2050, left: 360)]),
    wall_of(4600, 2900, [window_of(1500, 700, left: 510, sill: 700)]),
    wall_of(3600, 2900, [window_of(1700, 1000, left: 630, sill: 900)]),
    wall_of(2500, 2900, [window_of(1500, 1000, left: 790, sill: 900)]),
  ]
  expect rolls_for(walls, Paper { ..half_drop, spoiled: 250 * mm }) == 9
}

test "bare walls of four heights take 11 rolls" {
  paper = Paper { ..half_drop, repeat: 700 * mm, spoiled: 250 * mm, roll_start: :pattern_top }
  expect rolls_for(
    [wall_of(6600, 1700), wall_of(4900, 1800), wall_of(6600, 2500), wall_of(4900, 2000)],
    paper,
  ) == 11
}

// Millimeters in this range, which come to whole centimeters.
fn draw(least: Int, limit: Int, edit dice: random.Rng) -> Int {
  least + dice.below((limit - least) / 10) * 10
}

// Four to eight walls, with a door and two to four windows. In three rooms of ten, the walls'
// heights differ.
fn trial_room(seed: Int) -> Project {
  var dice = random.new(seed)
  (height, is_uneven) = (draw(2300, 3200, edit dice), dice.below(10) < 3)
  var walls = List.filled_by(4 + dice.below(5), _ => {
    wall_of(
      draw(2800, 6800, edit dice),
      if is_uneven { draw(2300, 3200, edit dice) } else { height },
    )
  })

  (door_width, door_height) = (draw(760, 960, edit dice), draw(1980, 2130, edit dice))
  walls[0].openings.push(door_of(door_width, door_height, left: draw(0, 400, edit dice)))
  for number in 1..=2 + dice.below(3) {
    left = draw(0, 600, edit dice) + if number == walls.size { 1400 } else { 0 }
    (width, tall) = (draw(900, 2200, edit dice), draw(700, 1300, edit dice))
    window = window_of(width, tall, left: left, sill: draw(600, 1000, edit dice))
    walls[number % walls.size].openings.push(window)
  }

  paper = Paper {
    ..common_roll,
    repeat: [0, 100, 260, 320, 530, 610, 640, 700, 760, 910][dice.below(10)] * mm,
    matching: Matching.all[dice.below(2)],
    roll_start: if dice.below(4) == 0 { :pattern_top } else { :anywhere },
    spoiled: if dice.below(3) == 0 { 250 * mm } else { 0 },
  }

  Project { walls, paper }
}

// The fewest rolls for each trial room, from a solver that shares no code with the page. It found a
// plan with that many, and showed that one fewer falls short even if parts of rolls are allowed.
const fewest_rolls = """
  13 22 11 13 16 23 29 25 19 12 13 14 27 22 39 16 29 40 18 13 18 19 12 14 27 16 11 19 10 22
  14 19 12 14 19 17 26 19 11 11  9 23 25 20 33 14 24 13 29 20 12 13 12 22 18 22 20 20 15 20
  10 31 17 20 13 25 22 12 23 15 23 16 16 23 14 23 12 20 18 25 21 21 20  9 21 17 18 19 17 18
  15 14 16 12 12 16 20 17 14 14 13 20 26 13 31 26 31 15 12 20 11 19 23 20 32 16 22 14  9 22
  20 27 18 18 27 18 11 10 17 19 18 15 17 14 19 20 21 20 23 11  9 28 11 21 38 15 21 11 15 23
  13 15 20 17 22 22 35 25 25 16 10 16 21 20 14 20 14 24 16 29 34 25 11 22 18 14 22 22 21 16
  29 23 16 24 15 16 18 19 18 40 17 19 22 19 21 16 13 38 15 16 13 24 25 22 12 10 19 16 14 12
  12 15 18 10 17 24 12 15 20 20 21 17 20 14 19 20 16 13 19 12 25 21 20 10 24 17 21 22 15 24
  21 21 21 20 22 18 17 14  9 18 22 13 16 20 19 28 11 11 21 21 20 20 17 10 22 19 29 14 26 25
  11  9 24 12 23 18 22 16 25 25 16 19 22 20  8 18 14 14 25 16 26 12 20 25 12 19 16 13 17 21
  """

test "rooms with four to eight walls, a door and some windows take the fewest rolls" {
  set_time_limit(120s)
  seed = each(0..300)
  expect "{Estimate(trial_room(seed)).rolls.size}" == fewest_rolls.words().list()[seed]
}

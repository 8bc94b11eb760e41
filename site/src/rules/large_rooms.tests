// Rooms with too many different pieces for the exact search (fewest.stet). Lengths are centimeters.
import random

import ./estimate { Estimate }
import ./paper { Matching, Paper }
import ./project { Project }
import ./room { Opening, Wall }
import ./units { mm }

const cm = 10 * mm
const plain = Paper { width: 53 * cm, length: 1005 * cm }

fn wall(width: Int, height: Int, openings: [Opening] = []) -> Wall {
  Wall { width: width * cm, height: height * cm, openings }
}

fn door(width: Int, height: Int, at: Int) -> Opening {
  Opening { kind: :door, left: at * cm, width: width * cm, height: height * cm }
}

fn window(width: Int, height: Int, at: Int, up: Int) -> Opening {
  Opening { ..door(width, height, at), kind: :window, sill: up * cm }
}

fn rolls_for(walls: [Wall], paper: Paper) -> Int { Estimate(Project { walls, paper }).rolls.size }

test "six walls take 19 rolls, with or without their last window" {
  last_window = [window(110, 110, 60, 100)]
  walls = [
    wall(670, 305, [door(86, 210, 40)]),
    wall(430, 305, [window(190, 100, 10, 80)]),
    wall(670, 255, [door(80, 210, 70)]),
    wall(430, 305),
    wall(340, 305, [door(80, 205, 70), door(80, 200, 230)]),
    wall(410, 305, last_window[..each(0, 1)]),
  ]
  expect rolls_for(walls, Paper { ..plain, repeat: 64 * cm }) == 19
}

const half_drop = Paper { ..plain, repeat: 61 * cm, matching: :half_drop }

test "a square room with a door and three windows takes 7 rolls" {
  walls = [
    wall(300, 295, [door(86, 205, 51)]),
    wall(300, 295, [window(140, 100, 20, 80)]),
    wall(300, 295, [window(150, 120, 22, 70)]),
    wall(300, 295, [window(130, 120, 50, 90)]),
  ]
  expect rolls_for(walls, half_drop) == 7
}

test "a larger one, on rolls with a spoiled start, takes 9" {
  walls = [
    wall(420, 290, [door(86, 205, 36)]),
    wall(460, 290, [window(150, 70, 51, 70)]),
    wall(360, 290, [window(170, 100, 63, 90)]),
    wall(250, 290, [window(150, 100, 79, 90)]),
  ]
  expect rolls_for(walls, Paper { ..half_drop, spoiled: 25 * cm }) == 9
}

test "bare walls of four heights take 11 rolls" {
  paper = Paper { ..half_drop, repeat: 70 * cm, spoiled: 25 * cm, roll_start: :pattern_top }
  expect rolls_for([wall(660, 170), wall(490, 180), wall(660, 250), wall(490, 200)], paper) == 11
}

// Four to eight walls, with a door and two to four windows. In three rooms of ten, the walls'
// heights differ.
fn trial_room(seed: Int) -> Project {
  var dice = random.new(seed)
  (height, is_uneven) = (230 + dice.below(90), dice.below(10) < 3)
  var walls = List.filled_by(4 + dice.below(5), _ => {
    wall(280 + dice.below(400), if is_uneven { 230 + dice.below(90) } else { height })
  })

  walls[0].openings.push(door(76 + dice.below(20), 198 + dice.below(15), dice.below(40)))
  for number in 1..=2 + dice.below(3) {
    at = dice.below(60) + if number == walls.size { 140 } else { 0 }
    (width, tall, up) = (90 + dice.below(130), 70 + dice.below(60), 60 + dice.below(40))
    walls[number % walls.size].openings.push(window(width, tall, at, up))
  }

  paper = Paper {
    ..plain,
    repeat: [0, 10, 26, 32, 53, 61, 64, 70, 76, 91][dice.below(10)] * cm,
    matching: Matching.all[dice.below(2)],
    roll_start: if dice.below(4) == 0 { :pattern_top } else { :anywhere },
    spoiled: if dice.below(3) == 0 { 25 * cm } else { 0 },
  }

  Project { walls, paper }
}

// The fewest rolls for each trial room, from a solver that shares no code with the page. It found a
// plan with that many, and showed that one fewer falls short even if parts of rolls are allowed.
const fewest_rolls = """
  13 22 11 13 16 23 29 25 19 12 13 14 27 22 39 16 29 40 18 13 18 19 12 14 27 16 11 19 10 22
  14 19 12 14 19 17 26 19 11 11  9 23 25 20 33 14 24 13 29 20 12 13 12 22 18 22 20 20 15 20
  10 31 17 20 13 25 22 12 23 15 23 16 16 23 14 23 12 20 18 25 21 21 20  9 21 17 18 19 17 18
  15 14 16 12 12 16 20 17 14 14 13 20 26 13 31 26 31 15 12 20 11 19 23 20 32 16 22 14  9 22
  20 27 18 18 27 18 11 10 17 19 18 15 17 14 19 20 21 20 23 11  9 28 11 21 38 15 21 11 15 23
  13 15 20 17 22 22 35 25 25 16 10 16 21 20 14 20 14 24 16 29 34 25 11 22 18 14 22 22 21 16
  29 23 16 24 15 16 18 19 18 40 17 19 22 19 21 16 13 38 15 16 13 24 25 22 12 10 19 16 14 12
  12 15 18 10 17 24 12 15 20 20 21 17 20 14 19 20 16 13 19 12 25 21 20 10 24 17 21 22 15 24
  21 21 21 20 22 18 17 14  9 18 22 13 16 20 19 28 11 11 21 21 20 20 17 10 22 19 29 14 26 25
  11  9 24 12 23 18 22 16 25 25 16 19 22 20  8 18 14 14 25 16 26 12 20 25 12 19 16 13 17 21
  """

test "rooms with four to eight walls, a door and some windows take the fewest rolls" {
  set_time_limit(120s)
  seed = each(0..300)
  expect "{Estimate(trial_room(seed)).rolls.size}" == fewest_rolls.words().list()[seed]
}

// Rooms with too many different pieces for the exact search (fewest.stet). Lengths are centimeters.
import ./estimate { Estimate }
import ./paper { Paper }
import ./project { Project }
import ./room { Opening, Wall }
import ./units { mm }

const cm = 10 * mm
const plain = Paper { width: 53 * cm, length: 1005 * cm }

fn wall(width: Int, height: Int, openings: [Opening] = []) -> Wall {
  Wall { width: width * cm, height: height * cm, openings }
}

fn door(width: Int, height: Int, at: Int) -> Opening {
  Opening { kind: :door, left: at * cm, width: width * cm, height: height * cm }
}

fn window(width: Int, height: Int, at: Int, up: Int) -> Opening {
  Opening { ..door(width, height, at), kind: :window, sill: up * cm }
}

fn rolls_for(walls: [Wall], paper: Paper) -> Int { Estimate(Project { walls, paper }).rolls.size }

test "six walls take 19 rolls, with or without their last window" {
  last_window = [window(110, 110, 60, 100)]
  walls = [
    wall(670, 305, [door(86, 210, 40)]),
    wall(430, 305, [window(190, 100, 10, 80)]),
    wall(670, 255, [door(80, 210, 70)]),
    wall(430, 305),
    wall(340, 305, [door(80, 205, 70), door(80, 200, 230)]),
    wall(410, 305, last_window[..each(0, 1)]),
  ]
  expect rolls_for(walls, Paper { ..plain, repeat: 64 * cm }) == 19
}

const half_drop = Paper { ..plain, repeat: 61 * cm, matching: :half_drop }

test "a square room with a door and three windows takes 7 rolls" {
  walls = [
    wall(300, 295, [door(86, 205, 51)]),
    wall(300, 295, [window(140, 100, 20, 80)]),
    wall(300, 295, [window(150, 120, 22, 70)]),
    wall(300, 295, [window(130, 120, 50, 90)]),
  ]
  expect rolls_for(walls, half_drop) == 7
}

test "a larger one, on rolls with a spoiled start, takes 9" {
  walls = [
    wall(420, 290, [door(86, 205, 36)]),
    wall(460, 290, [window(150, 70, 51, 70)]),
    wall(360, 290, [window(170, 100, 63, 90)]),
    wall(250, 290, [window(150, 100, 79, 90)]),
  ]
  expect rolls_for(walls, Paper { ..half_drop, spoiled: 25 * cm }) == 9
}

test "bare walls of four heights take 11 rolls" {
  paper = Paper { ..half_drop, repeat: 70 * cm, spoiled: 25 * cm, roll_start: :pattern_top }
  expect rolls_for([wall(660, 170), wall(490, 180), wall(660, 250), wall(490, 200)], paper) == 11
}

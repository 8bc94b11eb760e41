// Rooms to start from.
import ./rules/paper { Hanging, Paper }
import ./rules/project { Project }
import ./rules/room { Opening, Wall }
import ./rules/units { foot, inch, mm }

fn door(left: Int) -> Opening {
  Opening { kind: :door, left, width: 860 * mm, height: 2050 * mm }
}

fn window(left: Int, width: Int) -> Opening {
  Opening { kind: :window, left, sill: 900 * mm, width, height: 1200 * mm }
}

pub const bedroom = Project {
  walls: [
    Wall { width: 3600 * mm, height: 2500 * mm, openings: [door(450 * mm)] },
    Wall { width: 3100 * mm, height: 2500 * mm },
    Wall { width: 3600 * mm, height: 2500 * mm, openings: [window(1000 * mm, 1400 * mm)] },
    Wall { width: 3100 * mm, height: 2500 * mm, openings: [window(1000 * mm, 1000 * mm)] },
  ],
  paper: Paper { width: 530 * mm, length: 10_050 * mm, repeat: 640 * mm, matching: :half_drop },
}

const feature_wall = Project {
  walls: [Wall { width: 3800 * mm, height: 2500 * mm }],
  paper: Paper { width: 530 * mm, length: 10_050 * mm, repeat: 760 * mm },
}

const bay_room = Project {
  walls: [
    Wall { width: 4800 * mm, height: 2900 * mm, openings: [door(600 * mm)] },
    Wall { width: 3900 * mm, height: 2900 * mm, openings: [window(900 * mm, 2100 * mm)] },
    Wall { width: 2400 * mm, height: 2300 * mm, openings: [window(300 * mm, 1800 * mm)] },
  ],
  paper: Paper { width: 27 * inch, length: 27 * foot, repeat: 18 * inch, matching: :half_drop },
  hanging: Hanging { corners: :fresh_strip },
}

const bare_walls = Project {
  walls: List.filled(4, Wall { width: 3000 * mm, height: 2400 * mm }),
  paper: Paper { width: 530 * mm, length: 10_050 * mm },
}

pub data Example { key title: Text, project: Project }

pub const all: List<Example> = [
  Example { title: "Four bare walls", project: bare_walls },
  Example { title: "A bedroom", project: bedroom },
  Example { title: "One feature wall", project: feature_wall },
  Example { title: "A tall room with a low bay", project: bay_room },
]

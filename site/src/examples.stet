// Rooms to start from.
import ./rules/paper { Hanging, Paper }
import ./rules/project { Project }
import ./rules/room { Opening, Wall }

fn door(left: Int) -> Opening { Opening { kind: :door, left, width: 860, height: 2050 } }

fn window(left: Int, width: Int) -> Opening {
  Opening { kind: :window, left, sill: 900, width, height: 1200 }
}

pub const bedroom = Project {
  walls: [
    Wall { width: 3600, height: 2500, openings: [door(450)] },
    Wall { width: 3100, height: 2500 },
    Wall { width: 3600, height: 2500, openings: [window(1000, 1400)] },
    Wall { width: 3100, height: 2500, openings: [window(1000, 1000)] },
  ],
  paper: Paper { width: 530, length: 10_050, repeat: 640, matching: :half_drop },
}

const feature_wall = Project {
  walls: [Wall { width: 3800, height: 2500 }],
  paper: Paper { width: 530, length: 10_050, repeat: 760 },
}

const bay_room = Project {
  walls: [
    Wall { width: 4800, height: 2900, openings: [door(600)] },
    Wall { width: 3900, height: 2900, openings: [window(900, 2100)] },
    Wall { width: 2400, height: 2300, openings: [window(300, 1800)] },
  ],
  paper: Paper { width: 686, length: 8230, repeat: 457, matching: :half_drop },
  hanging: Hanging { corners: :fresh_strip },
}

const bare_walls = Project {
  walls: List.filled(4, Wall { width: 3000, height: 2400 }),
  paper: Paper { width: 530, length: 10_050 },
}

pub data Example { key title: Text, project: Project }

pub const all: List<Example> = [
  Example { title: "Four bare walls", project: bare_walls },
  Example { title: "A bedroom", project: bedroom },
  Example { title: "One feature wall", project: feature_wall },
  Example { title: "A tall room with a low bay", project: bay_room },
]

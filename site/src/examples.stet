// Rooms to start from.
import ./rules/paper { Paper }
import ./rules/project { Project }
import ./rules/room { Opening, Wall }

fn door(left: Int) -> Opening { Opening { kind: :door, left, width: 860, height: 2050 } }

fn window(left: Int, width: Int) -> Opening {
  Opening { kind: :window, left, sill: 900, width, height: 1200 }
}

pub const bedroom = Project {
  walls: [
    Wall { width: 3600, height: 2500, openings: [door(450)] },
    Wall { width: 3100, height: 2500 },
    Wall { width: 3600, height: 2500, openings: [window(1000, 1400)] },
    Wall { width: 3100, height: 2500, openings: [window(1000, 1000)] },
  ],
  paper: Paper { width: 530, length: 10_050, repeat: 640, matching: :half_drop },
}

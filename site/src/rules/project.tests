import ./centering { OpeningIndex, Target }
import ./room { Opening, Wall }
import ./samples { study }
import ./units { mm }

// The walls and the openings are told apart by their widths.
fn three_by_three() -> Walls {
  List.filled_by(3, wall => {
    openings = List.filled_by(3, index => {
      Opening { kind: :door, left: index * 900 * mm, width: (700 + index) * mm, height: 2000 * mm }
    })

    Wall { width: (3000 + wall) * mm, height: 2400 * mm, openings }
  })
}

fn centered_widths(project: Project) -> (Int, Int?)? {
  target = (try project.centering).target
  wall = project.walls[target.wall]
  (wall.width, target.opening.map(index => wall.openings[index].width))
}

test "centering stays on its wall or opening as others are removed, and ends with it" {
  (wall, opening) = (each(0..3), each<OpeningIndex?>(none, 0, 1, 2))
  centering = Centering { target: Target { wall, opening }, anchor: :seam }
  before = Project { ..study, walls: three_by_three(), centering }

  (from_wall, removed) = (each(0..3), each<Int?>(none, 0, 1, 2))
  var after = copy before
  match removed {
    some(index) => after.remove_opening(from_wall, index)
    none => after.remove_wall(from_wall)
  }

  is_gone = from_wall == wall and (removed is none or removed == opening)
  expect centered_widths(after) == if is_gone { none } else { centered_widths(before) }
  expect is_gone or after.centering?.anchor == some(:seam)
}

// A slow model, which hangs the paper as the README tells it: wall by wall, with a strip in hand.
// It knows nothing of the run.
import ./estimate { Estimate }
import ./project { Project }
import ./samples { fussy_project }
import ./slivers
import ./units { mm }

// Each part is its left and right in the room, and how far it is from the paper's left edge.
data Hung { parts: List<(Int, Int, Int)> = [], height: Int = 0, has_lap: Bool = false }

fn hang(project: Project) -> List<Hung> {
  (walls, hanging, across) = (project.walls, project.hanging, project.paper.width)
  is_carried = hanging.corners is :wrap
  var strips = List<Hung>(), in_hand = 0, corner = 0
  for index, wall in walls {
    next_corner = corner + wall.width
    end = next_corner + if is_carried and index + 1 < walls.size { hanging.overlap } else { 0 }
    if not is_carried { in_hand = 0 }

    var at = corner
    while at < end {
      if in_hand == 0 {
        in_hand = if strips.is_empty() {
          across * hanging.first_strip_percent / 100
        } else {
          across
        }

        strips.push(Hung {})
      }

      reach = min(at + in_hand, end)
      edit strip = strips[strips.size - 1]
      strip.parts.push((at, reach, across - in_hand))
      if at < next_corner { strip.height = max(strip.height, wall.height) }
      if reach > next_corner {
        strip.height = max(strip.height, walls[index + 1].height)
        strip.has_lap = true
      }

      in_hand -= reach - at
      at = reach
    }

    corner = next_corner
  }

  strips
}

test "the strips are those that a paperhanger would hang, going round the room" (seed: u32) {
  project = fussy_project(seed)
  (plan, hung, trim) = (Estimate(project), hang(project), project.hanging.trim)
  expect plan.strips.size == hung.size
  var narrow = 0
  for index, strip in plan.strips {
    model = hung[index]
    expect plan.parts(strip).map(part => (part.left, part.right, part.inset)) == model.parts
    expect strip.height == model.height

    (left, right, _) = model.parts[0]
    spanning = plan.room.openings.filter(it => {
      model.parts.size == 1 and not model.has_lap and it.left <= left and right <= it.right
    })

    saved = spanning.filter(it => it.height() > 2 * trim).sum(it => it.height())
    pieces = plan.pieces.filter(piece => piece.strip == strip)
    expect pieces.sum(piece => piece.length - 2 * trim) == model.height - saved
    if saved < model.height {
      narrow += model.parts.count(part => part.1 - part.0 < 100 * mm)
    }
  }

  expect slivers.of(plan).size == narrow
}

// A slow model, which hangs the paper as the README tells it: wall by wall, with a strip in hand.
// It knows nothing of the run.
import ./estimate { Estimate }
import ./plumb
import ./project { Project }
import ./samples { fussy_project }
import ./slivers
import ./units { mm }

// Each part is its left and right in the room, and how far it is from the paper's left edge.
data Hung { parts: List<(Int, Int, Int)> = [], height: Int = 0, has_lap: Bool = false }

// The wall that's centered on, and the distance from its left corner to the middle.
fn middle_of(project: Project) -> (Int, Int)? {
  target = (try project.centering).target
  wall = project.walls[target.wall]
  index = target.opening else return (target.wall, wall.width / 2)
  if wall.misfit(index) is not none { return none }
  (target.wall, wall.openings[index].left + wall.openings[index].width / 2)
}

// The wall whose first strip is narrowed, and its width. To center, she steps back from the middle
// a strip at a time.
fn first_strip(project: Project) -> (Int, Int) {
  (hanging, across) = (project.hanging, project.paper.width)
  (wall, middle) = middle_of(project) else return (0, across * hanging.first_strip_percent / 100)
  var seam = if project.centering?.anchor == some(:seam) { middle } else { middle + across / 2 }
  if hanging.corners is :wrap {
    for earlier in project.walls[..wall] { seam += earlier.width + hanging.overlap }
  }

  while seam > across { seam -= across }
  (if hanging.corners is :wrap { 0 } else { wall }, seam)
}

fn hang(project: Project) -> List<Hung> {
  (walls, hanging, across) = (project.walls, project.hanging, project.paper.width)
  is_carried = hanging.corners is :wrap
  (narrowed_wall, first_width) = first_strip(project)
  var strips = List<Hung>(), in_hand = 0, corner = 0
  for index, wall in walls {
    next_corner = corner + wall.width
    end = next_corner + if is_carried and index + 1 < walls.size { hanging.overlap } else { 0 }
    if not is_carried { in_hand = 0 }

    var at = corner
    while at < end {
      if in_hand == 0 {
        in_hand = if index == narrowed_wall and at == corner { first_width } else { across }

        strips.push(Hung {})
      }

      reach = min(at + in_hand, end)
      edit strip = strips[strips.size - 1]
      strip.parts.push((at, reach, across - in_hand))
      if at < next_corner { strip.height = max(strip.height, wall.height) }
      if reach > next_corner {
        strip.height = max(strip.height, walls[index + 1].height)
        strip.has_lap = true
      }

      in_hand -= reach - at
      at = reach
    }

    corner = next_corner
  }

  strips
}

test "the strips are those that a paperhanger would hang, going round the room" (seed: u32) {
  project = fussy_project(seed)
  (plan, hung, trim) = (Estimate(project), hang(project), project.hanging.trim)
  expect plan.strips.size == hung.size
  var narrow = 0
  for index, strip in plan.strips {
    model = hung[index]
    expect plan.parts(strip).map(part => (part.left, part.right, part.inset)) == model.parts
    expect strip.height == model.height

    (left, right, _) = model.parts[0]
    spanning = plan.room.openings.filter(it => {
      model.parts.size == 1 and not model.has_lap and it.left <= left and right <= it.right
    })

    saved = spanning.filter(it => it.height() > 2 * trim).sum(it => it.height())
    pieces = plan.pieces.filter(piece => piece.strip == strip)
    expect pieces.sum(piece => piece.length - 2 * trim) == model.height - saved
    if saved < model.height {
      narrow += model.parts.count(part => part.1 - part.0 < 100 * mm)
    }
  }

  expect slivers.of(plan).size == narrow
}

test "hanging the named strip on the plumb line centers the paper" (seed: u32) {
  project = fussy_project(seed)
  (plan, across) = (Estimate(project), project.paper.width)
  expect (plumb.line(plan) is none) == (middle_of(project) is none)
  line = plumb.line(plan) else return
  (wall, middle) = middle_of(project) else return
  expect line.wall == wall and 0 <= line.from_corner < project.walls[wall].width

  // The paper that shows is the last that was hung there.
  corner = project.walls[..wall].sum(it => it.width)
  (left, _, inset) = hang(project)[line.strip.number - 1].parts
      .last_where(part => part.0 <= corner + middle)
    else panic("the strip isn't at the middle")
  edge = left - inset - corner
  expect (line.from_corner, middle) == match line.mark {
    :seam => (edge, edge)
    :left_edge => (edge, edge + across / 2)
    :middle => (edge + across / 2, edge + across / 2)
  }

  expect (line.mark is :middle) == (edge < 0)
  expect (line.mark is :seam) == (project.centering?.anchor == some(:seam))
}

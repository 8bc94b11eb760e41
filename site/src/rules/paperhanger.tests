// A slow model, which hangs the paper as the README tells it: wall by wall, with a strip in hand.
// It knows nothing of the run.
import ./estimate { Estimate }
import ./plumb { Mark }
import ./project { Project }
import ./samples { fussy_project, gappy_project }
import ./slivers
import ./units { mm }

// Each part is its left and right in the room, and how far it is from the paper's left edge. `wall`
// is the one that she's papering when she starts it.
data Hung { wall: Int, parts: List<(Int, Int, Int)> = [], height: Int = 0, has_lap: Bool = false }

// The wall that's centered on, and the distance from its left corner to the middle.
fn middle_of(project: Project) -> (Int, Int)? {
  target = (try project.centering).target
  wall = project.walls[target.wall]
  index = target.opening else return (target.wall, wall.width / 2)
  if wall.misfit(index) is not none { return none }
  (target.wall, wall.openings[index].left + wall.openings[index].width / 2)
}

// The wall whose first strip is narrowed, and its width. To center, she steps back from the middle
// a strip at a time.
fn first_strip(project: Project) -> (Int, Int) {
  (hanging, across) = (project.hanging, project.paper.width)
  (wall, middle) = middle_of(project) else return (0, across * hanging.first_strip_percent / 100)
  var seam = if project.centering?.anchor == some(:seam) { middle } else { middle + across / 2 }
  if hanging.corners is :wrap {
    for earlier in project.walls[..wall] { seam += earlier.width + hanging.overlap }
  }

  while seam > across { seam -= across }
  (if hanging.corners is :wrap { 0 } else { wall }, seam)
}

fn hang(project: Project) -> List<Hung> {
  (walls, hanging, across) = (project.walls, project.hanging, project.paper.width)
  is_carried = hanging.corners is :wrap
  (narrowed_wall, first_width) = first_strip(project)
  var strips = List<Hung>(), in_hand = 0, corner = 0
  for index, wall in walls {
    next_corner = corner + wall.width
    end = next_corner + if is_carried and index + 1 < walls.size { hanging.overlap } else { 0 }
    if not is_carried { in_hand = 0 }

    var at = corner
    while at < end {
      if in_hand == 0 {
        in_hand = if index == narrowed_wall and at == corner { first_width } else { across }

        strips.push(Hung { wall: index })
      }

      reach = min(at + in_hand, end)
      edit strip = strips[strips.size - 1]
      strip.parts.push((at, reach, across - in_hand))
      if at < next_corner { strip.height = max(strip.height, wall.height) }
      if reach > next_corner {
        strip.height = max(strip.height, walls[index + 1].height)
        strip.has_lap = true
      }

      in_hand -= reach - at
      at = reach
    }

    corner = next_corner
  }

  strips
}

test "the strips are those that a paperhanger would hang, going round the room" (seed: u32) {
  project = fussy_project(seed)
  (plan, hung, trim) = (Estimate(project), hang(project), project.hanging.trim)
  expect plan.strips.size == hung.size
  var narrow = 0
  for index, strip in plan.strips {
    model = hung[index]
    expect plan.parts(strip).map(part => (part.left, part.right, part.inset)) == model.parts
    expect strip.height == model.height

    (left, right, _) = model.parts[0]
    spanning = plan.room.openings.filter(it => {
      model.parts.size == 1 and not model.has_lap and it.left <= left and right <= it.right
    })

    saved = spanning.filter(it => it.height() > 2 * trim).sum(it => it.height())
    pieces = plan.pieces.filter(piece => piece.strip == strip)
    expect pieces.sum(piece => piece.length - 2 * trim) == model.height - saved
    if saved < model.height {
      narrow += model.parts.count(part => part.1 - part.0 < 100 * mm)
    }
  }

  expect slivers.of(plan).size == narrow
}

// Whether the openings leave any wall at this distance from its left corner.
fn has_wall(project: Project, wall: Int, at: Int) -> Bool {
  var open = 0
  for index, it in project.walls[wall].openings {
    if project.walls[wall].misfit(index) is none and it.left < at < it.left + it.width {
      open += it.height
    }
  }

  open < project.walls[wall].height
}

// The strip, the mark and the distance from the corner, if she only wanted the paper centered.
fn line_at_middle(project: Project, wall: Int, middle: Int) -> (Int, Mark, Int) {
  point = project.walls[..wall].sum(it => it.width) + middle

  // The paper that shows is the last that was hung there.
  strips = hang(project)
  index = strips.find_last_where(it => it.parts.any(part => part.0 <= point < part.1))
    else panic("no strip is at the middle")
  (left, _, inset) =
    strips[index].parts.last_where(part => part.0 <= point) else panic("it's there")
  edge = left - inset - (point - middle)
  is_seam = project.centering?.anchor == some(:seam)
  expect middle - edge == if is_seam { 0 } else { project.paper.width / 2 }
  if is_seam { return (index + 1, :seam, edge) }
  if edge < 0 { (index + 1, :middle, middle) } else { (index + 1, :left_edge, edge) }
}

test "the plumb line centers the paper, and is at the nearest edge that will do if it has to move" (
  seed: u32,
) {
  project = each(fussy_project(seed), gappy_project(seed))
  plan = Estimate(project)
  if middle_of(project) is none { expect plumb.line(plan) is none }
  (wall, middle) = middle_of(project) else return
  hung = Set.of(plan.sources().map(source => source.cut.piece.strip.number))
  (number, mark, at) = line_at_middle(project, wall, middle)
  var expected: (Int, Mark, Int)? = (number, mark, at)
  if not has_wall(project, wall, at)
      or not hung.has(number)
      or (mark is :seam and not hung.has(number - 1)) {
    expected = none
    corner = project.walls[..wall].sum(it => it.width)
    for index, strip in hang(project) {
      // The edge of a strip that was started in the lap is covered.
      edge = strip.parts[0].0 - corner
      if strip.wall != wall or edge <= 0 or edge >= project.walls[wall].width { continue }
      if not hung.has(index + 1) or not has_wall(project, wall, edge) { continue }
      if expected is some(nearest) and (nearest.2 - middle).abs() <= (edge - middle).abs() {
        continue
      }

      expected = (index + 1, :nearest_edge, edge)
    }
  }

  expect plumb.line(plan).map(line => (line.strip.number, line.mark, line.from_corner)) == expected
  line = plumb.line(plan) else return
  expect line.wall == wall and 0 <= line.from_corner < project.walls[wall].width
}

// Where to draw the plumb line, so that the paper comes out centered.
import ./centering { Center }
import ./estimate { Estimate }
import ./pieces { Span }
import ./room { Rect }
import ./strips { Strip }

// What's hung on the line. A seam is the one on the strip's left. `nearest_edge` is a left edge
// too, but of a strip that only stands in for the centered one.
pub type Mark = seam | left_edge | middle | nearest_edge

pub data PlumbLine { wall: Size, from_corner: Int, strip: Strip, mark: Mark }

// Returns none if nothing is centered, or if there's nowhere to draw the line.
pub fn line(plan: Estimate) -> PlumbLine? {
  claim if result is some(found) {
    can_be_followed(plan, found)
      and plan.center is some(center)
      and if found.mark is :nearest_edge {
        is_edge(plan, center.wall, found)
      } else {
        found == at_center(plan, center)
      }
  }

  claim if plan.center is some(center) and can_be_followed(plan, at_center(plan, center)) {
    result == at_center(plan, center)
  }

  center = try plan.center
  usual = at_center(plan, center)
  if can_be_followed(plan, usual) { return usual }

  // They're in order, so the left one wins a tie.
  edges(plan, center.wall)
    .filter(edge => can_be_followed(plan, edge))
    .min_by(edge => (edge.from_corner - center.from_corner).abs())
}

fn at_center(plan: Estimate, center: Center) -> PlumbLine {
  point = center.along_run(plan.room, plan.hanging)
  strip =
    plan.strips.first_where(it => it.left <= point < it.right) else panic("the strips leave no gap")
  edge = center.from_corner - plan.paper.width / 2
  (mark, from_corner) = match center.anchor {
    :seam => (Mark.seam, center.from_corner)
    :strip if edge >= 0 => (Mark.left_edge, edge)
    :strip => (Mark.middle, center.from_corner)
  }

  PlumbLine { wall: center.wall, from_corner, strip, mark }
}

// The strips' left edges that are between this wall's corners, and aren't covered in a lap.
fn edges(plan: Estimate, wall: Size) -> List<PlumbLine> {
  claim every edge in result { edge.mark is :nearest_edge and is_edge(plan, wall, edge) }

  corners = plan.room.walls[wall]
  var found = List<PlumbLine>()
  for strip in plan.strips {
    for part in plan.parts(strip) {
      if part.wall == wall and part.inset == 0 and corners.left < part.left < corners.right {
        from_corner = part.left - corners.left
        found.push(PlumbLine { wall, from_corner, strip, mark: :nearest_edge })
      }
    }
  }

  found
}

spec fn is_edge(plan: Estimate, wall: Size, edge: PlumbLine) -> Bool {
  corners = plan.room.walls[wall]
  edge.wall == wall
    and 0 < edge.from_corner < corners.right - corners.left
    and plan.strips.has(edge.strip)
    and any part in plan.parts(edge.strip) {
      part.wall == wall and part.inset == 0 and part.left == corners.left + edge.from_corner
    }
}

fn can_be_followed(plan: Estimate, plumb: PlumbLine) -> Bool {
  is_hung(plan, plumb.strip.number)
    and (plumb.mark is not :seam or is_hung(plan, plumb.strip.number - 1))
    and has_wall(plan, plumb)
}

fn is_hung(plan: Estimate, strip_number: Int) -> Bool {
  plan.pieces.any(piece => piece.strip.number == strip_number)
}

// Whether the line has wall at any height. An opening's very edge counts as wall.
fn has_wall(plan: Estimate, plumb: PlumbLine) -> Bool {
  spec own = plan.room.walls[plumb.wall]
  claim result == any y in 0..own.top {
    is_solid(plan.room.openings, own.left + plumb.from_corner, y)
  }

  wall = plan.room.walls[plumb.wall]
  x = wall.left + plumb.from_corner
  var solid: List<Span> = [Span { bottom: 0, top: wall.top }]
  for done, opening in plan.room.openings {
    invariant every span in solid { span.bottom < span.top }
    invariant every y: Int {
      pieces.covers(solid, y) == (0 <= y < wall.top and is_solid(plan.room.openings[..done], x, y))
    }

    if opening.left < x < opening.right { solid = pieces.without(solid, opening) }
  }

  prove if solid.size > 0 { pieces.covers(solid, solid[0].bottom) }
  not solid.is_empty()
}

spec fn is_solid(openings: [Rect], x: Int, y: Int) -> Bool {
  every opening in openings {
    not (opening.left < x < opening.right and opening.bottom <= y < opening.top)
  }
}

// Where to draw the plumb line, so that the paper comes out centered.
import ./estimate { Estimate }
import ./strips { Strip }

// What's hung on the line. A seam is the one on the strip's left.
pub type Mark = seam | left_edge | middle

pub data PlumbLine { wall: Size, from_corner: Int, strip: Strip, mark: Mark }

pub fn line(plan: Estimate) -> PlumbLine? {
  center = try plan.center
  point = center.along_run(plan.room, plan.hanging)
  strip =
    plan.strips.first_where(it => it.left <= point < it.right) else panic("the strips leave no gap")
  edge = center.from_corner - plan.paper.width / 2
  (mark, from_corner) = match center.anchor {
    :seam => (Mark.seam, center.from_corner)
    :strip if edge >= 0 => (Mark.left_edge, edge)
    :strip => (Mark.middle, center.from_corner)
  }

  PlumbLine { wall: center.wall, from_corner, strip, mark }
}

// Where a hung piece lies in the unfolded room, for drawing it.
import ./estimate { Estimate }
import ./pieces { Piece }
import ./room { Rect }

// The least that holds all of the piece's parts.
pub fn outline(plan: Estimate, piece: Piece) -> Rect {
  rects = plan.parts(piece.strip).map(part => piece.rect(part))
  var whole = copy rects[0]
  for rect in rects {
    (whole.left, whole.right) = (min(whole.left, rect.left), max(whole.right, rect.right))
  }

  whole
}

// Where the piece lies over an opening, or above a ceiling that's lower than its strip.
pub fn cut_away(plan: Estimate, piece: Piece) -> List<Rect> {
  ceiling = plan.room.height()
  above_walls = plan.room.walls.map(wall => Rect { ..wall, bottom: wall.top, top: ceiling })
  bare = plan.room.openings + above_walls
  plan.slit_parts(piece.strip)
    .flat_map(part => bare.filter_map(rect => rect.intersection(piece.rect(part))))
}

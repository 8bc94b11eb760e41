// Chooses where an opening goes on its wall.
import ./room { Opening, OpeningKind, Wall, max_openings }
import ./units { mm }

const spacing = 100 * mm

table usual(kind: OpeningKind) -> Opening {
  :door   => Opening { kind: :door, left: 0, width: 860 * mm, height: 2050 * mm }
  :window => Opening { kind: :window, left: 0, sill: 900 * mm, width: 1200 * mm, height: 1200 * mm }
}

// Adds an opening of the usual size, as near the middle as it fits. If it fits nowhere it's added
// anyway, since its real size may be about to be entered.
pub fn add_opening(edit wall: Wall, kind: OpeningKind) {
  require wall.openings.size < max_openings

  opening = usual(kind)
  middle = (wall.width - opening.width) / 2 / mm * mm  // A near tie goes to the left.
  places = List.filled_by(wall.width / spacing, step => Opening { ..opening, left: step * spacing })
  best = places.filter(place => would_fit(wall, place)).min_by(place => (place.left - middle).abs())
  wall.openings.push(best else opening)
}

fn would_fit(wall: Wall, opening: Opening) -> Bool {
  Wall { ..wall, openings: wall.openings + [opening] }.misfit(wall.openings.size) is none
}

// Moves an opening along its wall, as far as the corners let it.
pub fn slide(edit wall: Wall, index: Size, distance: Int) {
  require index < wall.openings.size

  // A drag changes no measurement but the one opening's distance from the corner.
  spec held = (old wall).openings[index]
  claim wall.width == old wall.width and wall.height == old wall.height
  claim wall.openings
    == (old wall.openings).with_item_at(index, Opening { ..held, left: wall.openings[index].left })
  claim wall.openings[index].left == 0 or wall.openings[index].left + held.width <= wall.width

  furthest = max(wall.width - wall.openings[index].width, 0)
  edit opening = wall.openings[index]
  opening.left = (opening.left + distance).clamp(0, furthest)
}

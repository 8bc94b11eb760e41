// Says where a strip's paper goes on the walls. Strips are measured along the run, which is longer
// than the room by a lap at each corner (room.stet).
import ./paper { Overlap }
import ./room { Room }
import ./strips { Strip }

// What a strip has on one wall, with any of the lap past that wall's right corner. `wall` is an
// index, `left` and `right` are places in the room, and `inset` is from the paper's left edge.
pub data Part { wall: Size, left: Int, right: Int, inset: Int }

pub fn Part.width(self) -> Int { @right - @left }

// Whether this is all that the strip has between the wall's left corner and the end of its lap.
// Each earlier corner has set the paper back by a lap.
pub spec fn is_part_of(part: Part, strip: Strip, room: Room, lap: Int) -> Bool {
  setback = part.wall * lap
  part.wall < room.walls.size
    and part.left < part.right
    and part.left == max(strip.left - setback, room.walls[part.wall].left)
    and part.right == min(strip.right - setback, room.walls[part.wall].right + lap)
    and part.inset == strip.inset + part.left + setback - strip.left
}

// From left to right, so each is hung over the lap of the one before it.
pub fn of(strip: Strip, room: Room, lap: Overlap) -> List<Part> {
  claim every part in result { is_part_of(part, strip, room, lap) }
  claim every index, wall in room.walls {
    if max(strip.left - index * lap, wall.left) < min(strip.right - index * lap, wall.right + lap) {
      any part in result { part.wall == index }
    }
  }

  claim every later in 0..result.size {
    every earlier in 0..later { result[earlier].wall < result[later].wall }
  }

  var parts = List<Part>()
  for index, wall in room.walls {
    start = strip.left - index * lap
    (left, right) = (max(start, wall.left), min(start + strip.width(), wall.right + lap))
    if left < right {
      parts.push(Part { wall: index, left, right, inset: strip.inset + left - start })
    }
  }

  parts
}

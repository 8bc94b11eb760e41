// Says where a strip's paper goes on the walls. Strips are measured along the run, which is longer
// than the room by a lap at each corner (room.stet).
import ./paper { Overlap }
import ./room { Room }
import ./strips { Strip }

// What a strip has on one wall, with any of the lap past that wall's right corner. `wall` is an
// index, `left` and `right` are places in the room, and `inset` is from the paper's left edge.
pub data Part { wall: Size, left: Int, right: Int, inset: Int }

pub fn Part.width(self) -> Int { @right - @left }

// From left to right, so each is hung over the lap of the one before it.
pub fn of(strip: Strip, room: Room, lap: Overlap) -> List<Part> {
  var parts = List<Part>()
  for index, wall in room.walls {
    // Each earlier corner has set the paper back by a lap.
    start = strip.left - index * lap
    (left, right) = (max(start, wall.left), min(start + strip.width(), wall.right + lap))
    if left < right {
      parts.push(Part { wall: index, left, right, inset: strip.inset + left - start })
    }
  }

  parts
}

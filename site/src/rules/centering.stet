// Puts a strip's middle, or a seam, at the middle of a wall or an opening.
import ./paper { Hanging, RollWidth }
import ./room { Room, Wall, max_openings, max_walls }
import ./strips { Narrowing }

pub type WallIndex = Int where 0 <= it < max_walls
pub type OpeningIndex = Int where 0 <= it < max_openings

// A wall, or one of its openings.
pub data Target { wall: WallIndex, opening: OpeningIndex? = none }

pub fn Target.is_in(self, walls: [Wall]) -> Bool {
  @wall < walls.size and (@opening is not some(index) or index < walls[@wall].openings.size)
}

// What goes at the target's middle.
pub type Anchor = strip | seam

pub data Centering { target: Target, anchor: Anchor = :strip }

// The target's middle, which is `from_corner` to the right of its wall's left corner.
pub data Center { wall: Size, from_corner: Int, anchor: Anchor }

pub spec fn Center.is_in(self, walls: [Wall]) -> Bool {
  @wall < walls.size and 0 < @from_corner < walls[@wall].width
}

// Returns none for an opening that doesn't fit.
pub fn Centering.center(self, walls: [Wall]) -> Center? {
  require @target.is_in(walls)

  spec own = walls[@target.wall]
  claim (result is none) == (@target.opening is some(index) and not own.has_room_for(index))

  // It's as far from one side as from the other, to a tick.
  spec sides = match @target.opening {
    none => (0, own.width)
    some(index) => (own.openings[index].left, own.openings[index].left + own.openings[index].width)
  }

  claim if result is some(center) {
    center.wall == @target.wall
      and center.anchor == @anchor
      and center.is_in(walls)
      and 0 <= (sides.1 - center.from_corner) - (center.from_corner - sides.0) <= 1
  }

  wall = walls[@target.wall]
  from_corner = match @target.opening {
    none => wall.width / 2
    some(index) if wall.misfit(index) is not none => return none
    some(index) => wall.openings[index].left + wall.openings[index].width / 2
  }

  Center { wall: @target.wall, from_corner, anchor: @anchor }
}

// Each corner up to its wall's has put a lap before it.
pub fn Center.along_run(self, room: Room, hanging: Hanging) -> Int {
  room.walls[@wall].left + @wall * hanging.lap() + @from_corner
}

// Whether the narrowed strip is the one that she chose, and is as wide as she set it, or else puts
// a seam where the center needs one.
pub spec fn is_narrowing_for(
  narrowed: Narrowing,
  center: Center?,
  room: Room,
  roll_width: RollWidth,
  hanging: Hanging,
) -> Bool {
  middle = center
    else return narrowed.left == 0
      and narrowed.width == roll_width * hanging.first_strip_percent / 100
  if middle.wall >= room.walls.size { return false }
  corner = room.walls[middle.wall].left
  past_seam =
    corner + middle.wall * hanging.lap() + middle.from_corner - narrowed.left - narrowed.width
  narrowed.left == (if hanging.corners is :wrap { 0 } else { corner })
    and narrowed.width <= roll_width
    and past_seam.floor_mod(roll_width) == if middle.anchor is :seam { 0 } else { roll_width / 2 }
}

// Which strip is narrowed, and to what width. With nothing to center, that's up to the slider.
pub fn narrowing(
  center: Center?,
  room: Room,
  roll_width: RollWidth,
  hanging: Hanging,
) -> Narrowing {
  claim is_narrowing_for(result, center, room, roll_width, hanging)

  middle = center else return Narrowing { left: 0, width: hanging.first_width(roll_width) }
  left = match hanging.corners {
    :wrap => 0
    :fresh_strip => room.walls[middle.wall].left
  }

  seam = middle.along_run(room, hanging) - if middle.anchor is :strip { roll_width / 2 } else { 0 }

  // Whole strips lead from the narrowed one to that seam.
  Narrowing { left, width: roll_width - (left - seam).floor_mod(roll_width) }
}

// Everything that the homeowner enters.
import json { Json }

import ./centering { Center, Centering }
import ./paper { Hanging, Paper }
import ./room { Wall, Walls }
import ./old_saves { ProjectV1 }

pub data Project {
  walls: Walls,
  paper: Paper,
  hanging: Hanging = Hanging {},
  centering: Centering? = none,
} where centering is not some(chosen) or chosen.target.is_in(walls)

// A link needs the version as much as the browser's storage does.
pub Project is Json {
  is_saved = true
  version = 2
  fn upgrade(take old: ProjectV1) -> Project { old.in_ticks() }
}

// Returns none unless something is to be centered, and fits.
pub fn Project.center(self) -> Center? {
  claim result == if @centering is some(chosen) { chosen.center(@walls) } else { none }

  (try @centering).center(@walls)
}

// A target is known by its position, so removing something before it has to renumber it.
pub fn Project.remove_wall(edit self, index: Size) {
  require index < @walls.size and @walls.size > 1
  claim @walls == (old @walls)[..index] + (old @walls)[index + 1..]
  claim @paper == old @paper and @hanging == old @hanging
  claim match old @centering {
    some(before) if before.target.wall != index => @centering is some(after)
      and after.target.wall == before.target.wall - (if before.target.wall > index { 1 } else { 0 })
      and @walls[after.target.wall] == (old @walls)[before.target.wall]
      and after.target.opening == before.target.opening
      and after.anchor == before.anchor
    else => @centering is none
  }

  centered = @centering.take()
  _ = @walls.remove(index)
  var kept = centered else return
  if kept.target.wall == index { return }
  if kept.target.wall > index { kept.target.wall -= 1 }
  @centering = kept
}

pub fn Project.remove_opening(edit self, wall: Size, index: Size) {
  require wall < @walls.size and index < @walls[wall].openings.size

  spec openings = (old @walls)[wall].openings
  claim @walls[wall].openings == openings[..index] + openings[index + 1..]
  claim @walls == (old @walls).with_item_at(wall, Wall {
    ..(old @walls)[wall],
    openings: @walls[wall].openings,
  })

  claim @paper == old @paper and @hanging == old @hanging
  claim match old @centering {
    some(before) if before.target.wall == wall and before.target.opening is some(at) => {
      if at == index {
        @centering is none
      } else {
        @centering is some(after)
          and after.target.wall == wall
          and after.target.opening is some(now)
          and @walls[wall].openings[now] == openings[at]
          and after.anchor == before.anchor
      }
    }
    else => @centering == old @centering
  }

  centered = @centering.take()
  _ = @walls[wall].openings.remove(index)
  var kept = centered else return
  if kept.target.wall == wall and kept.target.opening is some(at) {
    if at == index { return }
    if at > index { kept.target.opening = at - 1 }
  }

  @centering = kept
}

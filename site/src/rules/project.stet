// Everything that the homeowner enters.
import json { Json }

import ./centering { Center, Centering }
import ./paper { Hanging, Paper }
import ./room { Walls }
import ./old_saves { ProjectV1 }

pub data Project {
  walls: Walls,
  paper: Paper,
  hanging: Hanging = Hanging {},
  centering: Centering? = none,
} where centering is not some(chosen) or chosen.target.is_in(walls)

// A link needs the version as much as the browser's storage does.
pub Project is Json {
  is_saved = true
  version = 2
  fn upgrade(take old: ProjectV1) -> Project { old.in_ticks() }
}

// Returns none unless something is to be centered, and fits.
pub fn Project.center(self) -> Center? { (try @centering).center(@walls) }

// A target is known by its position, so removing something before it has to renumber it.
pub fn Project.remove_wall(edit self, index: Size) {
  require index < @walls.size and @walls.size > 1

  centered = @centering.take()
  _ = @walls.remove(index)
  var kept = centered else return
  if kept.target.wall == index { return }
  if kept.target.wall > index { kept.target.wall -= 1 }
  @centering = kept
}

pub fn Project.remove_opening(edit self, wall: Size, index: Size) {
  require wall < @walls.size and index < @walls[wall].openings.size

  centered = @centering.take()
  _ = @walls[wall].openings.remove(index)
  var kept = centered else return
  if kept.target.wall == wall and kept.target.opening is some(at) {
    if at == index { return }
    if at > index { kept.target.opening = at - 1 }
  }

  @centering = kept
}

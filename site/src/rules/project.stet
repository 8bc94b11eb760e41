// Everything that the homeowner enters.
import json { Json }

import ./paper { Hanging, Paper }
import ./room { Walls }
import ./old_saves { ProjectV1 }

pub data Project { walls: Walls, paper: Paper, hanging: Hanging = Hanging {} }

// A link needs the version as much as the browser's storage does.
pub Project is Json {
  is_saved = true
  version = 2
  fn upgrade(take old: ProjectV1) -> Project { old.in_ticks() }
}

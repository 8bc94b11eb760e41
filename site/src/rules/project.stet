// Everything that the homeowner enters.
import json { Json }

import ./paper { Hanging, Paper }
import ./room { Walls }

pub data Project { walls: Walls, paper: Paper, hanging: Hanging = Hanging {} }
pub Project is Json

// Everything that the homeowner enters.
import ./paper { Hanging, Paper }
import ./room { Walls }

pub data Project { walls: Walls, paper: Paper, hanging: Hanging = Hanging {} }

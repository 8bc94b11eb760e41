// A project as the page first saved and shared it, in whole millimeters. Browsers and links still
// hold these.
import json { Json }

import ./paper { Corners, Hanging, Matching, Paper, Percent, RollStart }
import ./room { Opening, OpeningKind, Wall }
import ./units { mm }
import ./project { Project }

type ExtentV1 = Int where 50 <= it <= 20_000
type OffsetV1 = Int where 0 <= it <= 20_000
type RollWidthV1 = Int where 250 <= it <= 3000
type RollLengthV1 = Int where 1000 <= it <= 100_000
type RepeatV1 = Int where 0 <= it <= 5000
type TrimV1 = Int where 0 <= it <= 300
type OpeningsV1 = List<OpeningV1> where it.size <= 8
type WallsV1 = List<WallV1> where 1 <= it.size <= 12

data OpeningV1 {
  kind: OpeningKind,
  left: OffsetV1,
  sill: OffsetV1 = 0,
  width: ExtentV1,
  height: ExtentV1,
}

data WallV1 { width: ExtentV1, height: ExtentV1, openings: OpeningsV1 = [] }

data PaperV1 {
  width: RollWidthV1,
  length: RollLengthV1,
  repeat: RepeatV1 = 0,
  matching: Matching = :straight,
  roll_start: RollStart = :anywhere,
}

data HangingV1 { trim: TrimV1 = 50, corners: Corners = :wrap, first_strip_percent: Percent = 100 }

pub type ProjectV1 { walls: WallsV1, paper: PaperV1, hanging: HangingV1 = HangingV1 {} }
pub ProjectV1 is Json

pub fn ProjectV1.in_ticks(self) -> Project {
  Project {
    walls: @walls.map(wall => wall.in_ticks()),
    paper: @paper.in_ticks(),
    hanging: @hanging.in_ticks(),
  }
}

fn WallV1.in_ticks(self) -> Wall {
  Wall { width: @width * mm, height: @height * mm, openings: @openings.map(it => it.in_ticks()) }
}

fn OpeningV1.in_ticks(self) -> Opening {
  Opening {
    kind: @kind,
    left: @left * mm,
    sill: @sill * mm,
    width: @width * mm,
    height: @height * mm,
  }
}

fn PaperV1.in_ticks(self) -> Paper {
  Paper {
    width: @width * mm,
    length: @length * mm,
    repeat: @repeat * mm,
    matching: @matching,
    roll_start: @roll_start,
  }
}

fn HangingV1.in_ticks(self) -> Hanging {
  Hanging { trim: @trim * mm, corners: @corners, first_strip_percent: @first_strip_percent }
}

// What a roll's label says, and how the paper is to be hung.
import ./units { mm }

pub const min_roll_width = 250 * mm
pub const max_roll_width = 3000 * mm
pub const min_roll_length = 1000 * mm
pub const max_roll_length = 100_000 * mm
pub const max_repeat = 5000 * mm
pub const max_spoiled = 1000 * mm
pub const max_trim = 300 * mm
pub const max_overlap = 40 * mm

pub type RollWidth = Int where min_roll_width <= it <= max_roll_width
pub type RollLength = Int where min_roll_length <= it <= max_roll_length
pub type Spoiled = Int where 0 <= it <= max_spoiled
pub type Trim = Int where 0 <= it <= max_trim
pub type Overlap = Int where 0 <= it <= max_overlap
pub type Percent = Int where 10 <= it <= 100

// A repeat is an even number of ticks, as every entry is, so that it has an exact half.
pub type Repeat = Int where 0 <= it <= max_repeat and it % 2 == 0

pub type Matching = straight | half_drop

// Most rolls are cut from the press at any point in the pattern. Some that are printed to order
// all start at its top.
pub type RollStart = anywhere | pattern_top

// Paper with nothing to match has a `repeat` of 0. `spoiled` is thrown away from the loose end of
// every roll, and is part of its `length`.
pub data Paper {
  width: RollWidth,
  length: RollLength,
  repeat: Repeat = 0,
  matching: Matching = :straight,
  roll_start: RollStart = :anywhere,
  spoiled: Spoiled = 0,
}

pub fn Paper.area(self) -> Int { @width * @length }

// A point in the pattern is called a phase, and is a distance from the pattern's top that's less
// than this period. Plain paper has only the phase 0, so it can be cut anywhere.
pub fn Paper.period(self) -> Int {
  claim result == if @repeat == 0 { 1 } else { @repeat }

  max(@repeat, 1)
}

// What's set aside after each roll's spoiled paper, for finding the right point in the pattern.
pub fn Paper.lead_in(self) -> Int {
  claim result == if @roll_start is :pattern_top { 0 } else { @repeat }

  match @roll_start {
    :anywhere => @repeat
    :pattern_top => 0
  }
}

// No piece starts nearer than this to a roll's loose end.
pub fn Paper.earliest_cut(self) -> Int { @spoiled + @lead_in() }

// How much lower the pattern hangs on a strip than on strip 1. Two half drops make a whole repeat.
pub fn Paper.drop(self, strip_number: Int) -> Int {
  match @matching {
    :straight => 0
    :half_drop => if strip_number % 2 == 0 { @repeat / 2 } else { 0 }
  }
}

pub type Corners = wrap | fresh_strip

// `trim` is added at both ends of every piece. Narrowing the first strip moves the seams after it.
pub data Hanging {
  trim: Trim = 50 * mm,
  corners: Corners = :wrap,
  first_strip_percent: Percent = 100,
  overlap: Overlap = 0,
}

// How far the paper runs past each corner between two walls.
pub fn Hanging.lap(self) -> Overlap {
  claim result == if @corners is :fresh_strip { 0 } else { @overlap }

  match @corners {
    :wrap => @overlap
    :fresh_strip => 0
  }
}

pub fn Hanging.first_width(self, roll_width: RollWidth) -> Int {
  roll_width * @first_strip_percent / 100
}

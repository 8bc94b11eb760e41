// Accounts for the whole length of a roll.
import ./pieces { Piece }
import ./roll { Cut, Roll }
import ./spare { holds_longest_strip, is_end_spare }
import ./units { mm, nearest_mm }

// What's left at the end of a roll is `spare` if it could give one of the longest whole strips.
pub type Waste = spoiled | lead_in | matching | short_end | spare
pub type Content = piece(Piece) | waste(Waste)
pub data Stretch { start: Int, length: Int, content: Content }

pub fn Stretch.is_waste(self) -> Bool { @content is :waste(_) }

spec fn Stretch.as_cut(self) -> Cut? {
  match @content {
    :piece(piece) if piece.length == @length => Cut { start: @start, piece }
    else => none
  }
}

pub spec fn waste_in(stretches: [Stretch]) -> Int {
  stretches.sum(stretch => if stretch.is_waste() { stretch.length } else { 0 })
}

pub spec fn wasted_as(waste: Waste, stretches: [Stretch]) -> Int {
  stretches.sum(stretch => if stretch.content == :waste(waste) { stretch.length } else { 0 })
}

pub proof fn all_waste_has_a_cause(stretches: [Stretch]) {
  claim waste_in(stretches)
    == wasted_as(:spoiled, stretches)
      + wasted_as(:lead_in, stretches)
      + wasted_as(:matching, stretches)
      + wasted_as(:short_end, stretches)
      + wasted_as(:spare, stretches)

  if stretches.size > 0 { all_waste_has_a_cause(stretches[..stretches.size - 1]) }
}

// The roll's cuts and waste, from its loose end to its core. `pieces` is all of the room's.
pub fn unroll(roll: Roll, pieces: [Piece]) -> List<Stretch> {
  claim result.sum(stretch => stretch.length) == roll.paper.length
  claim result.filter_map(stretch => stretch.as_cut()) == roll.cuts
  claim are_end_to_end(result, roll.paper.length)
  claim roll.cuts.sum(cut => cut.piece.length) + waste_in(result) == roll.paper.length
  claim wasted_as(:spoiled, result) == roll.paper.spoiled
  claim if roll.paper.spoiled > 0 {
    result[0] == Stretch { start: 0, length: roll.paper.spoiled, content: :waste(:spoiled) }
  }

  spec last = roll.cuts[roll.cuts.size - 1]
  claim every stretch in result {
    if stretch.content is :waste(:spare) | :waste(:short_end) {
      (stretch.content is :waste(:spare))
          == holds_longest_strip(roll, stretch.start, stretch.start + stretch.length, pieces)
        and stretch.start == last.start + last.piece.length
        and stretch.start + stretch.length == roll.paper.length
    }
  }

  var stretches = List<Stretch>(), used = roll.paper.earliest_cut()
  add_waste(edit stretches, 0, roll.paper.spoiled, :spoiled)
  add_waste(edit stretches, roll.paper.spoiled, used, :lead_in)
  for done, cut in roll.cuts {
    invariant used == if done == 0 { roll.paper.earliest_cut() } else { roll.cuts[done - 1].end() }
    invariant stretches.sum(stretch => stretch.length) == used and are_end_to_end(stretches, used)
    invariant roll.cuts[..done].sum(it => it.piece.length) + waste_in(stretches) == used
    invariant wasted_as(:spoiled, stretches) == roll.paper.spoiled

    // Without this, the proof needs a long search.
    invariant stretches.filter_map(stretch => stretch.as_cut()) == roll.cuts[..done]

    add_waste(edit stretches, used, cut.start, :matching)
    stretches.push(Stretch {
      start: cut.start,
      length: cut.piece.length,
      content: :piece(cut.piece),
    })

    used = cut.end()
  }

  end: Waste = if is_end_spare(roll, pieces) { :spare } else { :short_end }
  add_waste(edit stretches, used, roll.paper.length, end)
  stretches
}

// A roll's sum as it's shown, in whole millimeters.
pub data Sum { cut: Int, waste: Int, length: Int }

// The waste is what the other two figures leave, since three that were each rounded might not add
// up.
pub fn sum_of(roll: Roll) -> Sum {
  claim result.cut + result.waste == result.length and result.waste >= 0
  claim is_within(mm / 2, result.length, roll.paper.length)
  claim is_within(mm / 2, result.cut, roll.cuts.sum(it => it.piece.length))

  // The room's pieces only decide what the roll's end is called, and it's waste either way.
  claim every pieces: List<Piece> {
    is_within(mm - 1, result.waste, waste_in(unroll(roll, pieces)))
  }

  proof cuts_fit_before_their_end(roll, roll.cuts.size)
  cut = nearest_mm(roll.cuts.sum(it => it.piece.length))
  length = nearest_mm(roll.paper.length)
  Sum { cut, waste: length - cut, length }
}

proof fn cuts_fit_before_their_end(roll: Roll, count: Size) {
  require 0 < count <= roll.cuts.size

  spec last = roll.cuts[count - 1]
  claim roll.cuts[..count].sum(it => it.piece.length) <= last.start + last.piece.length

  if count > 1 { cuts_fit_before_their_end(roll, count - 1) }
}

spec fn is_within(margin: Int, millimeters: Int, length: Int) -> Bool {
  length - margin <= millimeters * mm <= length + margin
}

fn add_waste(edit stretches: List<Stretch>, from: Int, to: Int, waste: Waste) {
  if from < to {
    stretches.push(Stretch { start: from, length: to - from, content: :waste(waste) })
  }
}

// Whether they run from 0 to `end`, with no gap and no overlap.
spec fn are_end_to_end(stretches: [Stretch], end: Int) -> Bool {
  last = stretches.last() else return end == 0
  stretches[0].start == 0
    and last.start + last.length == end
    and (every stretch in stretches { stretch.length > 0 })
    and every i in 1..stretches.size {
      stretches[i].start == stretches[i - 1].start + stretches[i - 1].length
    }
}

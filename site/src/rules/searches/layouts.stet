// Finds a good way to cut one roll, given what a piece of each shape is worth.
import ../paper { Paper }
import ../roll { next_match }
import ./shapes { Shape }

// The pieces that one roll is cut into, in order. Each is the index of its shape.
pub type Layout = List<Size>

// Worths are fractions of a roll, and less than this may be only an error in their last digits.
pub const tolerance = 1e-7

// A layout's first few cuts, which finish at `end`. The last of them has this `shape`, and follows
// the start with the index `previous`. Start 0 has no cuts.
data Start { end: Int, worth: F64, shape: Size, previous: Size }

// The layout has no more pieces of a shape than its limit, and if no limit gets in the way and the
// steps last, no other is worth more.
pub fn best(
  shapes: [Shape],
  worths: [F64],
  limits: [Int],
  paper: Paper,
  roll_phase: Int,
  edit steps_left: Int,
) -> Layout {
  // A start is only of use if it's worth more than all those that end before it.
  var starts: List<Start> = [Start { end: paper.earliest_cut(), worth: 0.0, shape: 0, previous: 0 }]

  // Each shape offers the shortest start that it can make, of those that would be of use. With
  // none, its offer is worth nothing, and `previous` is the last start that it has looked at.
  var offers = List<Start>()
  for shape, worth in worths {
    if worth > tolerance and limits[shape] > 0 {
      end = end_of(shapes[shape], paper.earliest_cut(), roll_phase, paper)
      offers.push(Start { end, worth, shape, previous: 0 })
    }
  }

  while steps_left > 0 {
    next = shortest(offers, paper.length) else break
    starts.push(next)
    steps_left -= offers.size

    to_beat = next.worth + tolerance
    for edit offer in offers {
      if offer.worth > to_beat { continue }
      offer.worth = 0.0
      while offer.worth == 0.0 and offer.previous + 1 < starts.size {
        steps_left -= 1
        offer.previous += 1
        (start, shape) = (starts[offer.previous], offer.shape)
        worth = start.worth + worths[shape]
        if worth <= to_beat { continue }
        if count_in_start(shape, starts, offer.previous, edit steps_left) < limits[shape] {
          (offer.end, offer.worth) = (end_of(shapes[shape], start.end, roll_phase, paper), worth)
        }
      }
    }
  }

  var backward = Layout(), at = starts.size - 1
  while at > 0 {
    backward.push(starts[at].shape)
    at = starts[at].previous
  }

  backward.reversed()
}

// Where a piece of this shape would end, if it were cut at the first match from there on.
fn end_of(shape: Shape, from: Int, roll_phase: Int, paper: Paper) -> Int {
  next_match(paper, roll_phase, shape.phase, from) + shape.length
}

// Of those that tie, the one that's worth most. Returns none unless one fits in this length.
fn shortest(offers: [Start], length: Int) -> Start? {
  var found: Size? = none, end = length, worth = 0.0
  for index, offer in offers {
    if offer.worth > 0.0 and (offer.end < end or (offer.end == end and offer.worth > worth)) {
      (found, end, worth) = (some(index), offer.end, offer.worth)
    }
  }

  offers[try found]
}

// How many pieces of this shape are in the start with the index `last`.
fn count_in_start(shape: Size, starts: [Start], last: Size, edit steps_left: Int) -> Int {
  var count = 0, at = last
  while at > 0 {
    steps_left -= 1
    if starts[at].shape == shape { count += 1 }
    at = starts[at].previous
  }

  count
}

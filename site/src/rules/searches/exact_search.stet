// Finds an order of cuts that takes the fewest rolls there can be. A room has too many orders to
// try, but most of its pieces are alike. So this goes through each tally of how many of each shape
// have been cut, and keeps the way of getting there that spends the least paper.
import ../paper { Paper }
import ../pieces { Piece }
import ../roll { next_match, roll_phase_for }
import ./shapes { Shape, arranged, shape_of }

// The plan is made again at each step of a drag, so it has to take only a moment.
const max_states = 400_000

// All the pieces of one shape. A state is a number with a digit for each lot, which is worth
// `stride`, and its lowest digit says which phase the open roll has. On a roll that this lot opens,
// that's `roll_digit`, and the piece is cut from `first_start`.
data Lot { shape: Shape, count: Int, stride: Int, roll_digit: Int, first_start: Int }

// How a state was reached. So many `rolls` have been opened, and the last cut finishes at `end` on
// the last of them. `uncut` is the length of the pieces that remain.
data Step { rolls: Int, end: Int, uncut: Int, previous: Int, lot: Int }

data States { lots: List<Lot>, roll_phases: List<Int>, count: Int }

// Whether the pieces have few enough shapes. If so, `propose` misses no order.
pub fn can_search(pieces: [Piece], paper: Paper) -> Bool { states_of(pieces, paper) is not none }

// Returns none unless it finds an order that takes `max_rolls` or fewer.
pub fn propose(pieces: [Piece], paper: Paper, max_rolls: Int) -> List<Piece>? {
  claim if result is some(order) { is_permutation(order, pieces) }

  arranged(pieces, try best_shapes(try states_of(pieces, paper), paper, max_rolls))
}

// Returns none if there would be too many.
fn states_of(pieces: [Piece], paper: Paper) -> States? {
  shapes = pieces.map(shape_of)
  roll_phases = Set.of(shapes.map(shape => roll_phase_for(paper, shape.phase))).keys()
  var lots = List<Lot>(), stride: Int = roll_phases.size
  for shape in Set.of(shapes) {
    count = shapes.count(other => other == shape)
    roll_phase = roll_phase_for(paper, shape.phase)
    roll_digit = roll_phases.find(roll_phase) else panic("every phase is listed")
    first_start = next_match(paper, roll_phase, shape.phase, paper.earliest_cut())
    lots.push(Lot { shape, count, stride, roll_digit, first_start })
    stride *= count + 1
    if stride > max_states { return none }
  }

  States { lots, roll_phases, count: stride }
}

fn best_shapes(states: States, paper: Paper, max_rolls: Int) -> List<Shape>? {
  lots = states.lots
  if lots.is_empty() { return some([]) }

  steps = cheapest_steps(states, paper, max_rolls)
  endings = steps[states.count - states.roll_phases.size..].filter_map(it => it)
  var step = try endings.reversed().min_by(it => (it.rolls, it.end))
  var backward: List<Shape> = [lots[step.lot].shape]
  while step.previous > 0 {
    step = steps[step.previous] else panic("a step is only taken from a state that was reached")
    backward.push(lots[step.lot].shape)
  }

  backward.reversed()
}

// A cut always leads to a higher state, so each is settled by the time that it's reached.
fn cheapest_steps(states: States, paper: Paper, max_rolls: Int) -> List<Step?> {
  States { lots, roll_phases, count } = states
  good_length = paper.length - paper.spoiled
  var steps: List<Step?> = List.filled(count, none)

  // At first there's no paper left, so any piece opens a roll.
  all = lots.sum(lot => lot.count * lot.shape.length)
  steps[0] = Step { rolls: 0, end: paper.length, uncut: all, previous: 0, lot: 0 }

  for state in 0..count {
    from = steps[state] else continue
    roll_digit = state % roll_phases.size
    for index, lot in lots {
      if state / lot.stride % (lot.count + 1) == lot.count { continue }

      var next = state + lot.stride, rolls = from.rolls
      var start = next_match(paper, roll_phases[roll_digit], lot.shape.phase, from.end)
      if start + lot.shape.length > paper.length {
        next += lot.roll_digit - roll_digit
        (rolls, start) = (rolls + 1, lot.first_start)
      }

      // What remains has to fit on the rest of this roll, and on those that may still be opened.
      if from.uncut > paper.length - start + (max_rolls - rolls) * good_length { continue }

      (end, uncut) = (start + lot.shape.length, from.uncut - lot.shape.length)
      if steps[next] is some(known) and (known.rolls, known.end) <= (rolls, end) { continue }
      steps[next] = Step { rolls, end, uncut, previous: state, lot: index }
    }
  }

  steps
}

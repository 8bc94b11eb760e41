// Finds an order of cuts that takes the fewest rolls there can be. A room has too many orders to
// try, but most of its pieces are alike. So this goes through each tally of how many of each shape
// have been cut, and keeps the way of getting there that spends the least paper. Here a roll
// is only its good paper, and begins where the spoiled start is cut off.
import ../paper { Paper }
import ../pieces { Piece }
import ./shapes { Shape, arranged, roll_phase, shape_of }

// The plan is made again at each step of a drag, so it has to take only a moment.
const max_states = 400_000

// All the pieces of one shape. A state is a number with a digit for each lot, which is worth
// `stride`. Its lowest digit says which phase the open roll begins at, and is `roll_digit` for a
// roll that this lot opens.
data Lot { shape: Shape, count: Int, stride: Int, roll_digit: Int }

// How a state was reached. `spent` includes the whole of each roll before the open one, and `uncut`
// is the length of the pieces that remain.
data Step { spent: Int, uncut: Int, previous: Int, lot: Int }

// Returns the pieces as they are if no order takes `max_rolls` or fewer, and none if they have too
// many shapes to tell.
pub fn best_order(pieces: [Piece], paper: Paper, max_rolls: Int) -> List<Piece>? {
  claim if result is some(order) { is_permutation(order, pieces) }

  arranged(pieces, try best_shapes(pieces.map(shape_of), paper, max_rolls))
}

fn best_shapes(shapes: [Shape], paper: Paper, max_rolls: Int) -> List<Shape>? {
  if shapes.is_empty() { return some([]) }

  roll_phases = Set.of(shapes.map(shape => roll_phase(shape, paper))).keys()
  var lots = List<Lot>(), states = roll_phases.size
  for shape in Set.of(shapes) {
    count = shapes.count(other => other == shape)
    roll_digit = roll_phases.find(roll_phase(shape, paper)) else panic("every phase is listed")
    lots.push(Lot { shape, count, stride: states, roll_digit })
    states *= count + 1
    if states > max_states { return none }
  }

  steps = cheapest_steps(lots, roll_phases, states, paper, max_rolls)
  endings = steps[states - roll_phases.size..].filter_map(it => it)
  var step = endings.reversed().min_by(it => it.spent) else return shapes
  var backward: List<Shape> = [lots[step.lot].shape]
  while step.previous > 0 {
    step = steps[step.previous] else panic("a step is only taken from a state that was reached")
    backward.push(lots[step.lot].shape)
  }

  backward.reversed()
}

// A cut always leads to a higher state, so each is settled by the time that it's reached.
fn cheapest_steps(
  lots: [Lot],
  roll_phases: [Int],
  states: Int,
  paper: Paper,
  max_rolls: Int,
) -> List<Step?> {
  good_length = paper.length - paper.spoiled
  var steps: List<Step?> = List.filled(states, none)
  steps[0] = Step {
    spent: 0,
    uncut: lots.sum(lot => lot.count * lot.shape.length),
    previous: 0,
    lot: 0,
  }

  for state in 0..states {
    Step { spent, uncut, .. } = steps[state] else continue
    roll_digit = state % roll_phases.size
    left = spent.round_up(good_length) - spent
    phase = roll_phases[roll_digit] + good_length - left
    for index, lot in lots {
      if state / lot.stride % (lot.count + 1) == lot.count { continue }

      var next = state + lot.stride, skip = (lot.shape.phase - phase).floor_mod(paper.period())
      if skip + lot.shape.length > left {
        next += lot.roll_digit - roll_digit
        to_match = (lot.shape.phase - roll_phases[lot.roll_digit]).floor_mod(paper.period())
        skip = left + paper.lead_in() + to_match
      }

      total = spent + skip + lot.shape.length
      if spent + skip + uncut > max_rolls * good_length { continue }
      if steps[next] is some(known) and known.spent <= total { continue }
      steps[next] = Step {
        spent: total,
        uncut: uncut - lot.shape.length,
        previous: state,
        lot: index,
      }
    }
  }

  steps
}

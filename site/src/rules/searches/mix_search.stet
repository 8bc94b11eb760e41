// Looks for the fewest rolls in a room that has too many shapes for the exact search. The best mix
// of layouts (mix.stet) may use fractions of rolls, so no plan beats it, and nearly always there's
// a plan that's less than a roll over it. This cuts whole rolls as the mix says, and mixes the rest
// afresh, until nothing is left.
import random

import ../paper { Paper }
import ../pieces { Piece }
import ../roll { roll_phase_for }
import ./layouts { Layout }
import ./mix { Mix, Share }
import ./shapes { Shape, arranged, shape_of }

// The search gives up after this many steps, which take about 0.2 s in a browser.
const max_steps = 12_000_000

// A room with more pieces than this is slow enough to plan once.
const max_pieces = 1000

// As a limit on one shape in a layout, this rules out no plan, since no room that's searched has
// more pieces than that.
const no_limit = max_pieces

// A mix's figures are this close to exact, in rolls.
const margin = 0.001

// Under limits, a good layout can be overlooked. So a try goes on while its mix is no more than
// this many rolls over, and later tries shake the worths by up to this fraction to find others.
const doubt = 0.5
const max_shake = 0.2

// Returns none unless it finds an order that takes `max_rolls` or fewer.
pub fn propose(pieces: [Piece], paper: Paper, max_rolls: Int) -> List<Piece>? {
  claim if result is some(order) { is_permutation(order, pieces) }

  if pieces.size > max_pieces { return none }
  shapes = Set.of(pieces.map(shape_of)).keys()
  counts = shapes.map(shape => pieces.count(piece => shape_of(piece) == shape))
  var mixer = Mixer { shapes, paper }
  var best = try mixer.plan(counts, max_rolls)
  while mixer.plan(counts, best.size - 1) is some(better) { best = better }

  arranged(pieces, best.flat_map(layout => layout.map(shape => shapes[shape])))
}

// `known` has the last mix's layouts, which give the next a head start. The seed is fixed, so that
// a room always gets the same plan.
type Mixer {
  shapes: List<Shape>,
  paper: Paper,
  known: List<Layout> = [],
  dice: random.Rng = random.new(1),
  steps_left: Int = max_steps,
}

// A layout for each roll. Returns none if even a mix takes more rolls, or if the steps run out.
fn Mixer.plan(edit self, counts: [Int], max_rolls: Int) -> List<Layout>? {
  enough = F64(max_rolls) + margin

  // With no limits, no layout that matters is overlooked.
  limits = counts.map(_ => no_limit)
  if (try @best_mix(counts, limits, enough: enough)).rolls() > enough { return none }

  var plan = @try_whole_rolls(counts, max_rolls, is_first_try: true)
  while plan is none and @steps_left > 0 { plan = @try_whole_rolls(counts, max_rolls) }

  plan
}

// The first try follows the mix closely, and the others leave more to chance.
fn Mixer.try_whole_rolls(
  edit self,
  counts: [Int],
  max_rolls: Int,
  is_first_try: Bool = false,
) -> List<Layout>? {
  shake = if is_first_try { 0.0 } else { max_shake * @dice.float() }
  var plan = List<Layout>(), uncut: List<Int> = counts
  while uncut.any(count => count > 0) {
    rest = try @best_mix(uncut, uncut, shake: shake)
    if F64(plan.size) + rest.rolls() > F64(max_rolls) + doubt { return none }

    shares = rest.shares.filter(share => share.rolls > margin).sorted_by(share => -share.rolls)
    chosen = if is_first_try {
      shares[..max(shares.count(share => whole_rolls(share) > 0), 1)]
    } else {
      [shares[@dice.below(shares.size)]]
    }

    for share in chosen {
      for _ in 0..max(whole_rolls(share), 1) { plan.push(take_from(edit uncut, share.layout)) }
    }
  }

  if plan.size <= max_rolls { plan } else { none }
}

fn whole_rolls(share: Share) -> Int {
  (share.rolls + margin).floor().to_int() else panic("a share has no more rolls than pieces")
}

// Counts off the layout's pieces, and leaves out those that have run out. The rest still fit.
fn take_from(edit counts: List<Int>, layout: Layout) -> Layout {
  var kept = Layout()
  for shape in layout {
    if counts[shape] == 0 { continue }
    counts[shape] -= 1
    kept.push(shape)
  }

  kept
}

// No layout in the mix has more of a shape than its limit. It stops early once it's down to
// `enough` rolls, and returns none if the steps run out.
fn Mixer.best_mix(
  edit self,
  counts: [Int],
  limits: [Int],
  enough: F64 = 0.0,
  shake: F64 = 0.0,
) -> Mix? {
  var roll_phases = Deque<Int>()
  for index, shape in @shapes {
    roll_phase = roll_phase_for(@paper, shape.phase)
    if counts[index] > 0 and not roll_phases.has(roll_phase) { roll_phases.push_back(roll_phase) }
  }

  var offered = @known.map(layout => {
    var allowed: List<Int> = limits
    take_from(edit allowed, layout)
  })

  // The phases that a roll can begin at take turns, until none of them has a layout that helps.
  var mixed = Mix(counts), fruitless_turns = 0
  while fruitless_turns < roll_phases.size and mixed.rolls() > enough {
    if @steps_left <= 0 { return none }
    @steps_left -= steps_for_turn(counts.size, offered)
    if fruitless_turns == 0 and mixed.improve(offered) { continue }

    roll_phase = roll_phases.pop_front() else panic("there's a phase to try")
    roll_phases.push_back(roll_phase)
    worths = mixed.worths.map(worth => worth * (1.0 + shake * @dice.float()))
    layout = layouts.best(@shapes, worths, limits, @paper, roll_phase, edit @steps_left)
    if mixed.improve([layout]) {
      offered.push(layout)
      fruitless_turns = 0
    } else {
      fruitless_turns += 1
    }
  }

  @known = mixed.shares.map(share => share.layout)
  mixed
}

// Steps stand in for time, since a clock would give a room different plans on different machines.
// layouts.stet counts its own, and this is a rough charge for the rest of a turn: 400 for making
// its lists, half a step for each figure in the mix's square table, and one for each piece on
// offer.
fn steps_for_turn(shape_count: Size, offered: [Layout]) -> Int {
  400 + shape_count * shape_count / 2 + offered.sum(layout => layout.size)
}

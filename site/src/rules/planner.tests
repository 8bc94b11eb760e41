import random

import ./paper { RollStart, Spoiled }
import ./samples { from_top, piece_of }
import ./units { mm }

fn labels(rolls: [Roll]) -> List<Text> {
  rolls.map(roll => roll.pieces().map(piece => piece.label()).join(" "))
}

fn half_drop_strips(count: Int, length: Int) -> List<Piece> {
  List.filled_by(count, i => piece_of(length, phase: i % 2 * 400 * mm, number: i + 1))
}

expect plan([], from_top).is_empty()

test "a piece over a door comes from an offcut, and not from the open last roll" {
  strips = List.filled_by(4, i => piece_of(2500 * mm, number: i + 2))

  // After three strips, the pattern's top next comes round at 9600.
  expect labels(plan([piece_of(400 * mm)] + strips, from_top)) == ["2 3 4 1a", "5"]
  expect labels(plan([piece_of(401 * mm)] + strips, from_top)) == ["2 3 4", "5 1a"]
}

test "half-drop strips take turns where that wastes less" {
  // Taking turns uses 2000 for each, where a roll of one kind would use 2400.
  expect labels(plan(half_drop_strips(9, 2000 * mm), from_top)) == ["1 2 3 4 5", "6 7 8 9"]
}

test "half-drop strips get rolls of their own where that wastes less" {
  // Taking turns uses 2800 for each, so a roll would give only three.
  expect plan(half_drop_strips(24, 2400 * mm), from_top).size == 6
}

test "the search saves a roll that cutting the longest first would waste" {
  // Longest first makes 4+4, 3+3+3 and 3, where 4+3+3 twice will do.
  pieces = [4000, 4000, 3000, 3000, 3000, 3000].map(length => piece_of(length * mm))
  expect plan(pieces, Paper { ..from_top, repeat: 0 }).size == 2
}

test "each search proposes the order that saves a roll, and none if it's asked to save two" {
  pieces = [4000, 4000, 3000, 3000, 3000, 3000].map(length => piece_of(length * mm))
  (paper, max_rolls) = (Paper { ..from_top, repeat: 0 }, each(2, 1))
  for proposal in [
    exact_search.propose(pieces, paper, max_rolls),
    swap_search.propose(pieces, paper, max_rolls),
    mix_search.propose(pieces, paper, max_rolls),
  ] {
    rolls = proposal.map(order => cut_in_order(order, paper).size)
    expect rolls == if max_rolls == 2 { some(2) } else { none }
  }
}

test "a few pieces share one roll, even where no single swap leads there" {
  pieces = [600, 1400, 1200].map(length => piece_of(length * mm, phase: 100 * mm))
    + [piece_of(6000 * mm, phase: 600 * mm)]
  expect plan(pieces, from_top).size == 1
}

test "after the search, pieces that are alike are still cut in the order that they're hung" {
  pieces =
    List.filled_by(6, i => piece_of(if i < 2 { 4000 * mm } else { 3000 * mm }, number: i + 1))
  cut = plan(pieces, Paper { ..from_top, repeat: 0 }).flat_map(roll => roll.pieces())
  expect cut.sorted_by(piece => -piece.length) == pieces
}

test "with too many shapes to find the best order, swapping still saves a roll and is tidied up" {
  // Longest first takes five rolls, where 4+3+3 four times will do, with room for the scraps.
  strips =
    List.filled_by(12, i => piece_of(if i < 4 { 4000 * mm } else { 3000 * mm }, number: i + 1))
  pieces = strips + List.filled_by(15, i => piece_of((20 - i) * mm, number: i + 13))
  paper = Paper { ..from_top, length: 10_200 * mm, repeat: 0 }
  expect not exact_search.can_search(pieces, paper)

  rolls = plan(pieces, paper)
  expect rolls.size == 4
  expect rolls.flat_map(roll => roll.pieces()).sorted_by(piece => -piece.length) == pieces
}

// A slow model, which tries every order and unrolls the paper 100 mm at a time until it matches.
// The open roll has `left` to go, and is at `phase`.
fn fewest_more_rolls(pieces: [Piece], paper: Paper, left: Int, phase: Int) -> Int {
  var counts = List<Int>()
  for index, piece in pieces {
    var skipped = 0
    while (phase + skipped) % paper.repeat != piece.phase { skipped += 100 * mm }
    fits = skipped + piece.length <= left
    var lost = if paper.roll_start is :anywhere {
      paper.spoiled + paper.repeat
    } else {
      piece.phase
    }

    while lost < paper.spoiled { lost += paper.repeat }
    rest = (if fits { left - skipped } else { paper.length - lost }) - piece.length
    others = pieces[..index] + pieces[index + 1..]
    more = fewest_more_rolls(others, paper, rest, (piece.phase + piece.length) % paper.repeat)
    counts.push(if fits { more } else { more + 1 })
  }

  counts.min() else 0
}

type Decimeters = Int where 3 <= it <= 60
type SpoiledDecimeters = Int where 0 <= it <= 10
type Eighths = Int where 0 <= it <= 7
type FewShapes = List<(Decimeters, Eighths)> where it.size <= 6

test "a few pieces take as few rolls as trying every order does" (
  shapes: FewShapes,
  roll_start: RollStart,
  spoiled: SpoiledDecimeters,
) {
  set_time_limit(120s)
  paper = Paper { ..from_top, roll_start, spoiled: each(0, spoiled * 100 * mm) }
  pieces = shapes.map(((length, phase)) => piece_of(length * 100 * mm, phase: phase * 100 * mm))
  expect plan(pieces, paper).size == fewest_more_rolls(pieces, paper, 0, 0)
}

// Slices a roll's good paper into three pieces with nothing left over.
fn sliced_roll(paper: Paper, edit dice: random.Rng) -> List<Piece> {
  (first, second) = (500 * mm + dice.below(3500 * mm), 500 * mm + dice.below(3500 * mm))
  begins_at = if paper.roll_start is :anywhere { dice.below(paper.period()) } else { paper.spoiled }
  ends = [0, first, first + second, paper.length - paper.spoiled - paper.lead_in()]
  List.filled_by(3, i => {
    piece_of(ends[i + 1] - ends[i], phase: (begins_at + ends[i]) % paper.period())
  })
}

test "pieces that were sliced from some rolls take no more rolls than that" (
  seed: u32,
  roll_start: RollStart,
  is_plain: Bool,
  spoiled: Spoiled,
) {
  set_time_limit(120s)
  repeat = if is_plain { 0 } else { 800 * mm }
  paper = Paper { ..from_top, roll_start, repeat, spoiled: each(0, spoiled) }
  var dice = random.new(seed), pieces = List<Piece>(), rolls = 0

  // As in a room, many of the pieces are alike.
  for _ in 0..2 {
    (slices, copies) = (sliced_roll(paper, edit dice), 1 + dice.below(4))
    for _ in 0..copies { pieces.extend(slices) }
    rolls += copies
  }

  dice.shuffle(edit pieces)
  expect plan(pieces, paper).size == rolls
}

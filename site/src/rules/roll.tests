import ./samples { exact_mm, from_top, piece_of }
import ./units { mm }

const from_anywhere = Paper { ..from_top, roll_start: :anywhere }

// Where each cut starts, in millimeters, once as many of these pieces have been cut as will fit.
fn fill(paper: Paper, piece: Piece) -> List<Int> {
  var roll = Roll(paper, piece)
  while roll.cut(piece) {}
  roll.cuts.map(cut => exact_mm(cut.start))
}

test "plain paper is cut end to end, to its last millimeter" {
  plain = Paper { width: 500 * mm, length: 10_000 * mm }
  expect fill(plain, piece_of(2500 * mm)) == [0, 2500, 5000, 7500]
  expect fill(Paper { ..plain, length: 9999 * mm }, piece_of(2500 * mm)) == [0, 2500, 5000]
}

test "each cut waits for the pattern to come round" {
  expect fill(from_top, piece_of(2500 * mm)) == [0, 3200, 6400]
  expect fill(from_top, piece_of(2500 * mm, phase: 300 * mm)) == [300, 3500, 6700]
}

test "a roll that may start anywhere sets aside one repeat, whatever its first piece needs" {
  expect fill(from_anywhere, piece_of(2500 * mm)) == [800, 4000, 7200]
  expect fill(from_anywhere, piece_of(2500 * mm, phase: 300 * mm)) == [800, 4000, 7200]
}

test "a short piece comes from between two strips only if the pattern allows" {
  var roll = Roll(from_top, piece_of(2500 * mm))
  expect roll.cut(piece_of(2500 * mm))

  // The offcut runs from 2500 to 3200, which is from phase 100 to the end of a repeat.
  expect roll.cut(piece_of(400 * mm, phase: 0))
  expect roll.cut(piece_of(400 * mm, phase: 400 * mm))
  expect roll.cuts.map(cut => (exact_mm(cut.start), exact_mm(cut.piece.phase)))
    == [(0, 0), (2800, 400), (3200, 0), (6400, 0)]
}

test "a piece that a new roll can't give is refused" {
  expect Roll(from_anywhere, piece_of(9200 * mm)).cuts.size == 1
  expect Roll(from_anywhere, piece_of(9201 * mm)) fails TooShort { needed: 10_001 * mm, .. }
}

test "the cuts close up when one is left out, and a roll that may start anywhere starts afresh" {
  var roll = Roll(from_anywhere, piece_of(400 * mm))
  for _ in 0..2 { expect roll.cut(piece_of(2500 * mm, phase: 300 * mm)) }
  expect roll.cuts.map(cut => exact_mm(cut.start)) == [800, 1900, 5100]
  expect roll.without(0).cuts.map(cut => exact_mm(cut.start)) == [800, 4000]
  expect roll.without(1).cuts.map(cut => exact_mm(cut.start)) == [800, 1900]
}

test "the spoiled start comes before the repeat that's set aside, and no piece is cut from it" {
  paper = Paper { ..from_anywhere, spoiled: 300 * mm }
  expect fill(paper, piece_of(2500 * mm, phase: each(0, 300) * mm)) == [1100, 4300, 7500]
  expect fill(Paper { ..paper, spoiled: 301 * mm }, piece_of(2500 * mm)) == [1101, 4301]
  expect fill(Paper { ..paper, repeat: 0, length: 1000 * mm }, piece_of(300 * mm)) == [300, 600]
}

test "a roll that begins at the pattern's top is further into it once its start is cut off" {
  paper = Paper { ..from_top, spoiled: 300 * mm }
  expect fill(paper, piece_of(2500 * mm)) == [800, 4000, 7200]
  expect fill(paper, piece_of(2500 * mm, phase: 300 * mm)) == [300, 3500, 6700]
  expect fill(paper, piece_of(2500 * mm, phase: 299 * mm)) == [1099, 4299, 7499]
  expect fill(Paper { ..paper, spoiled: 900 * mm }, piece_of(2500 * mm)) == [1600, 4800]
}

test "a refusal counts what's spoiled, and the wait for the pattern after it" {
  (paper, longest) = each((from_anywhere, 8900), (from_top, 9200))
  spoiled = Paper { ..paper, spoiled: 300 * mm }
  expect Roll(spoiled, piece_of(longest * mm)).cuts.size == 1
  expect Roll(spoiled, piece_of((longest + 1) * mm)) fails TooShort { needed: 10_001 * mm, .. }
}

import ./samples { piece_of }

const from_top = Paper { width: 500, length: 10_000, repeat: 800, roll_start: :pattern_top }
const from_anywhere = Paper { ..from_top, roll_start: :anywhere }

// Where each cut starts, once as many of these pieces have been cut as will fit.
fn fill(paper: Paper, piece: Piece) -> List<Int> {
  var roll = Roll(paper, piece)
  while roll.cut(piece) {}
  roll.cuts.map(cut => cut.start)
}

test "plain paper is cut end to end, to its last millimeter" {
  plain = Paper { width: 500, length: 10_000 }
  expect fill(plain, piece_of(2500)) == [0, 2500, 5000, 7500]
  expect fill(Paper { ..plain, length: 9999 }, piece_of(2500)) == [0, 2500, 5000]
}

test "each cut waits for the pattern to come round" {
  expect fill(from_top, piece_of(2500)) == [0, 3200, 6400]
  expect fill(from_top, piece_of(2500, phase: 300)) == [300, 3500, 6700]
}

test "a roll that may start anywhere sets aside one repeat, whatever its first piece needs" {
  expect fill(from_anywhere, piece_of(2500)) == [800, 4000, 7200]
  expect fill(from_anywhere, piece_of(2500, phase: 300)) == [800, 4000, 7200]
}

test "a short piece comes from between two strips only if the pattern allows" {
  var roll = Roll(from_top, piece_of(2500))
  expect roll.cut(piece_of(2500))

  // The offcut runs from 2500 to 3200, which is from phase 100 to the end of a repeat.
  expect roll.cut(piece_of(400, phase: 0))
  expect roll.cut(piece_of(400, phase: 400))
  expect roll.cuts.map(cut => (cut.start, cut.piece.phase))
    == [(0, 0), (2800, 400), (3200, 0), (6400, 0)]
}

test "a piece that a new roll can't give is refused" {
  expect Roll(from_anywhere, piece_of(9200)).cuts.size == 1
  expect Roll(from_anywhere, piece_of(9201)) fails TooShort { needed: 10_001, .. }
}

test "the cuts close up when one is left out, and a roll that may start anywhere starts afresh" {
  var roll = Roll(from_anywhere, piece_of(400))
  for _ in 0..2 { expect roll.cut(piece_of(2500, phase: 300)) }
  expect roll.cuts.map(cut => cut.start) == [800, 1900, 5100]
  expect roll.without(0).cuts.map(cut => cut.start) == [800, 4000]
  expect roll.without(1).cuts.map(cut => cut.start) == [800, 1900]
}

fn best_of(counts: [Int], layouts: [Layout]) -> Mix {
  var mixed = Mix(counts)
  while mixed.improve(layouts) {}
  mixed
}

test "three pieces, of which a roll gives any two, take half a roll for each pair" {
  mixed = best_of([1, 1, 1], [[0, 1], [1, 2], [0, 2]])
  expect mixed.shares.map(share => share.rolls.to_fixed(3)) == List.filled(3, "0.500")
  expect mixed.worths.map(worth => worth.to_fixed(3)) == List.filled(3, "0.500")
}

type ShapeIndex = Size where it < 5
type FewLayouts = List<List<ShapeIndex>> where it.size <= 12

// If no layout is worth over a roll, no mix can take fewer rolls than all the pieces are worth.
test "the best mix gives just the pieces that are wanted, and no mix takes fewer rolls" (
  wanted: (u8, u8, u8, u8, u8),
  offered: FewLayouts,
) {
  counts: List<Int> = [wanted.0, wanted.1, wanted.2, wanted.3, wanted.4]
  layouts = offered.map(layout => layout.map(shape => Size(shape)))
  mixed = best_of(counts, layouts)
  var all_pieces = 0.0
  for shape, count in counts {
    given = mixed.shares.sum(share => share.rolls * F64(share.layout.count(it => it == shape)))
    expect (given - F64(count)).abs() < 1e-4
    all_pieces += F64(count) * mixed.worths[shape]
  }

  expect mixed.shares.all(share => share.rolls >= 0.0)
  expect layouts.all(layout => layout.sum(shape => mixed.worths[shape]) < 1.0 + 1e-4)
  expect (mixed.rolls() - all_pieces).abs() < 1e-4
}

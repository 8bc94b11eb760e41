import ./room { Opening, Openings, Wall, unfold }
import ./samples { exact_mm }
import ./units { mm }

const patterned = Paper { width: 500 * mm, length: 10_000 * mm, repeat: 600 * mm }
const second = Strip { number: 2, left: 500 * mm, right: 1000 * mm, height: 2400 * mm }
const door = Opening { kind: :door, left: 500 * mm, width: 500 * mm, height: 2000 * mm }

const window = Opening {
  kind: :window,
  left: 300 * mm,
  sill: 900 * mm,
  width: 1000 * mm,
  height: 1100 * mm,
}

// The label, length and phase of each piece of strip 2, in millimeters.
fn cut_for(take openings: Openings, paper: Paper = patterned) -> List<(Text, Int, Int)> {
  wall = unfold([Wall { width: 2000 * mm, height: 2400 * mm, openings }])
  for_strip(wall, second, paper, 50 * mm)
    .map(piece => (piece.label(), exact_mm(piece.length), exact_mm(piece.phase)))
}

test "a whole strip is the wall's height and a trim at each end" {
  expect cut_for([]) == [("2", 2500, 0)]
}

test "a door that spans the strip exactly leaves a short piece over it" {
  expect cut_for([door]) == [("2a", 500, 0)]
}

test "a door that misses either edge by a millimeter saves nothing" {
  expect cut_for([Opening { ..door, left: 501 * mm }]) == [("2", 2500, 0)]
  expect cut_for([Opening { ..door, left: 499 * mm }]) == [("2", 2500, 0)]
}

test "two openings that only span the strip together save nothing" {
  expect cut_for([Opening { ..door, left: 250 * mm }, Opening { ..door, left: 750 * mm }])
    == [("2", 2500, 0)]
}

test "the piece under a window picks the pattern up where the sill is" {
  // The sill is 1500 below the ceiling, which is two repeats and 300.
  expect cut_for([window]) == [("2a", 500, 0), ("2b", 1000, 300)]
}

test "a half drop starts every second strip half a repeat on" {
  half_drop = Paper { ..patterned, matching: :half_drop }
  expect cut_for([window], half_drop) == [("2a", 500, 300), ("2b", 1000, 0)]
  expect cut_for([], Paper { ..half_drop, repeat: 0 }) == [("2", 2500, 0)]
}

test "half of an odd repeat keeps its half millimeter" {
  paper = Paper { ..patterned, matching: :half_drop, repeat: 601 * mm }
  wall = unfold([Wall { width: 2000 * mm, height: 2400 * mm }])
  expect for_strip(wall, second, paper, 50 * mm).map(piece => 2 * piece.phase) == [601 * mm]
}

test "an opening from floor to ceiling needs no paper" {
  expect cut_for([Opening { ..door, height: 2400 * mm }]).is_empty()
}

test "a slot no taller than the two trims is papered over" {
  expect cut_for([Opening { ..window, height: 100 * mm }]) == [("2", 2500, 0)]
  expect cut_for([Opening { ..window, height: 101 * mm }]).size == 2
}

test "pieces are lettered from the top, whichever opening was entered first" {
  fanlight = Opening { ..window, sill: 2100 * mm, height: 200 * mm }
  expect cut_for([door, fanlight]) == [("2a", 200, 0), ("2b", 200, 300)]
  expect cut_for([fanlight, door]) == cut_for([door, fanlight])
}

test "two openings that touch leave no piece between them" {
  fanlight = Opening { ..window, sill: 2000 * mm, height: 200 * mm }
  expect cut_for([door, fanlight]) == [("2a", 300, 0)]
}

test "a wall's eight openings, one above another, leave nine pieces with a label each" {
  slots = List.filled_by(8, i => Opening { ..window, sill: (50 + i * 300) * mm, height: 200 * mm })
  expect cut_for(slots).map(cut => cut.0).join(" ") == "2a 2b 2c 2d 2e 2f 2g 2h 2i"
}

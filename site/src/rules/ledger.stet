// Compares the real count with the one from dividing areas, and says where the difference goes.
import ./cutting
import ./estimate { Estimate }
import ./stretches { Stretch, Waste, all_waste_has_a_cause, waste_in, wasted_as }
import ./units { mm }

// What becomes of the paper. `cut_away` is hung or slit off, over an opening or past a wall's edge,
// and that includes the laps.
pub type Fate = on_wall | cut_away | trim | waste(Waste)

// `length` is a length of roll, so an area counts as the length that it has at the roll's width.
pub data Entry { key fate: Fate, length: Int }

// The wall's area divided by a roll's, rounded up.
pub fn rolls_by_area(estimate: Estimate) -> Int {
  spec per_roll = estimate.paper.width * estimate.paper.length
  claim (result - 1) * per_roll < estimate.room.area() <= result * per_roll

  estimate.room.area().ceil_div(estimate.paper.area())
}

// Every fate, with how much of the paper that's bought comes to it.
pub fn entries(estimate: Estimate) -> List<Entry> {
  claim result.sum(entry => entry.length) == estimate.rolls.size * estimate.paper.length
  claim result.filter(entry => entry.fate is :waste(:spoiled))
    == [Entry { fate: :waste(:spoiled), length: estimate.rolls.size * estimate.paper.spoiled }]

  trim = estimate.pieces.size * 2 * estimate.hanging.trim
  trimmed = estimate.pieces.sum(piece => piece.length) - trim

  // An area seldom comes to whole millimeters of roll, and the odd part counts as on the wall.
  cut_away = (trimmed - estimate.room.area().ceil_div(estimate.paper.width)) / mm * mm
  stretches = unroll_all(estimate)
  proof all_waste_has_a_cause(stretches)
  in_pieces: List<Entry> = [
    Entry { fate: :on_wall, length: trimmed - cut_away },
    Entry { fate: :cut_away, length: cut_away },
    Entry { fate: :trim, length: trim },
  ]
  in_waste =
    Waste.all.map(waste => Entry { fate: :waste(waste), length: length_of(stretches, waste) })
  in_pieces + in_waste
}

pub fn wasted(estimate: Estimate, waste: Waste) -> Int { length_of(unroll_all(estimate), waste) }

fn length_of(stretches: [Stretch], waste: Waste) -> Int {
  claim result == wasted_as(waste, stretches)

  stretches.sum(stretch => if stretch.content == :waste(waste) { stretch.length } else { 0 })
}

// Every roll's stretches, one roll after another.
fn unroll_all(estimate: Estimate) -> List<Stretch> {
  claim estimate.pieces.sum(piece => piece.length) + waste_in(result)
    == estimate.rolls.size * estimate.paper.length
  claim wasted_as(:spoiled, result) == estimate.rolls.size * estimate.paper.spoiled

  var stretches = List<Stretch>()
  for done, roll in estimate.rolls {
    invariant cutting.all_cut(estimate.rolls[..done]).sum(piece => piece.length)
        + waste_in(stretches)
      == done * estimate.paper.length
    invariant wasted_as(:spoiled, stretches) == done * estimate.paper.spoiled

    unrolled = estimate.stretches(roll)
    prove roll.paper == estimate.paper
    prove wasted_as(:spoiled, unrolled) == estimate.paper.spoiled
    prove roll.cuts.sum(cut => cut.piece.length) + waste_in(unrolled) == estimate.paper.length
    prove cutting.all_cut(estimate.rolls[..done + 1])
      == cutting.all_cut(estimate.rolls[..done]) + roll.cuts.map(cut => cut.piece)
    prove roll.cuts.map(cut => cut.piece).sum(piece => piece.length)
      == roll.cuts.sum(cut => cut.piece.length)
    stretches.append(unrolled)
  }

  proof cutting.cuts_are_the_pieces(estimate.rolls, estimate.pieces, estimate.paper)
  stretches
}

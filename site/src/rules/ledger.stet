// Compares the real count with the one from dividing areas, and says where the difference goes.
import ./estimate { Estimate }
import ./stretches { Waste }

// What becomes of the paper. `cut_away` is hung or slit off, over an opening or past a wall's edge.
pub type Fate = on_wall | cut_away | trim | lead_in | matching | short_end | spare

// `length` is a length of roll, so an area counts as the length that it has at the roll's width.
pub data Entry { key fate: Fate, length: Int }

// The wall's area divided by a roll's, rounded up.
pub fn rolls_by_area(estimate: Estimate) -> Int {
  estimate.room.area().ceil_div(estimate.paper.area())
}

// Every fate, with how much of the paper that's bought comes to it.
pub fn entries(estimate: Estimate) -> List<Entry> {
  on_wall = estimate.room.area().ceil_div(estimate.paper.width)
  trim = estimate.pieces.size * 2 * estimate.hanging.trim
  Fate.all.map(fate => {
    length = match fate {
      :on_wall => on_wall
      :cut_away => estimate.pieces.sum(piece => piece.length) - trim - on_wall
      :trim => trim
      :lead_in => wasted(estimate, :lead_in)
      :matching => wasted(estimate, :matching)
      :short_end => wasted(estimate, :short_end)
      :spare => wasted(estimate, :spare)
    }

    Entry { fate, length }
  })
}

pub fn wasted(estimate: Estimate, waste: Waste) -> Int {
  stretches = estimate.rolls.flat_map(roll => estimate.stretches(roll))
  stretches.filter(stretch => stretch.content == :waste(waste)).sum(stretch => stretch.length)
}

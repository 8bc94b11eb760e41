// What the searches need to know of a piece. Two of the same shape can trade places on the rolls.
import ../pieces { Piece }

pub data Shape { length: Int, phase: Int }

pub fn shape_of(piece: Piece) -> Shape { Shape { length: piece.length, phase: piece.phase } }

// The pieces, in the order of these shapes.
pub fn arranged(pieces: [Piece], shapes: [Shape]) -> List<Piece> {
  claim is_permutation(result, pieces)

  var order = copy pieces
  for place, shape in shapes {
    ahead = order[place..].find_where(piece => shape_of(piece) == shape)
    order.swap(place, place + (ahead else panic("there's a piece for each shape")))
  }

  tidy(order)
}

// Undoes as much of a search's shuffling as is free, so that pieces of one shape are cut in the
// order that they're hung.
pub fn tidy(take order: List<Piece>) -> List<Piece> {
  claim is_permutation(result, old order)

  for a in 0..order.size {
    for b in a + 1..order.size {
      are_alike = order[a].length == order[b].length and order[a].phase == order[b].phase
      if are_alike and order[b].strip.number < order[a].strip.number { order.swap(a, b) }
    }
  }

  order
}

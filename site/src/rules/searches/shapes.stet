// What the searches need to know of a piece. Two of the same shape can trade places on the rolls.
import ../pieces { Piece }

pub data Shape { length: Int, phase: Int }

pub fn shape_of(piece: Piece) -> Shape { Shape { length: piece.length, phase: piece.phase } }

// The pieces, in the order of these shapes.
pub fn arranged(pieces: [Piece], shapes: [Shape]) -> List<Piece> {
  claim is_permutation(result, pieces)

  var order = copy pieces
  for place, shape in shapes {
    ahead = order[place..].find_where(piece => shape_of(piece) == shape)
    order.swap(place, place + (ahead else panic("there's a piece for each shape")))
  }

  order
}

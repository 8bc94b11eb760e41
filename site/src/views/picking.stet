// The piece that's picked out, both on the wall and on its roll.
import ../rules/estimate { Source }
import ../rules/pieces { Piece }
import ../state

// This is a label, so that the pick follows its piece as the plan changes.
var picked: Text? = none

pub fn is_picked(piece: Piece) -> Bool { @picked == some(piece.label()) }

pub fn toggle(piece: Piece) {
  @picked = if is_picked(piece) { none } else { piece.label() }
}

pub fn name(piece: Piece) -> Text {
  if piece.is_short() { "Piece {piece.label()}" } else { "Strip {piece.label()}" }
}

pub fn describe(source: Source) -> Text {
  piece = source.cut.piece
  origin = if source.is_offcut { "an offcut of roll" } else { "roll" }
  "{name(piece)}: {state.units.length(piece.length)} from {origin} {source.roll_number}"
}

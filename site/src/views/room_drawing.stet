// The unfolded room. The drawing's units are millimeters, and its y is minus the height above the
// floor.
import ../rules/estimate { Estimate, Source }
import ../rules/geometry
import ../rules/pieces { Piece }
import ../rules/plumb
import ../rules/room { Rect, Room }
import ../rules/slivers { Sliver }
import ../state
import ./openings { Openings }
import ./picking
import ../rules/units { mm, to_mm }

// The wall is left bare wherever its paper would come from a roll after the first `rolls_hung`.
pub view RoomDrawing(estimate: Estimate, sources: [Source], rolls_hung: Int) {
  frame = frame_round(estimate.room)
  text_size = frame.width() / 68
  tag_size = min(text_size, estimate.paper.width / mm * 2 / 5)

  <svg
    id="room"
    viewBox="{frame.left} {-frame.top} {frame.width()} {frame.height()}"
    font-size={tag_size}
  >
    for source in sources key source.cut.piece.label() {
      <HungPaper estimate={estimate} source={source} is_bare={source.roll_number > rolls_hung}/>
    }
    <Openings room={estimate.room} drawing_width={frame.width()}/>
    for source in sources key source.cut.piece.label() {
      if source.roll_number <= rolls_hung {
        <CutAway rects={geometry.cut_away(estimate, source.cut.piece)}/>
      }
    }
    for index, wall in estimate.room.walls key index {
      <WallOutline number={index + 1} wall={wall} text_size={text_size}/>
    }
    if plumb.line(estimate) is some(line) {
      wall = estimate.room.walls[line.wall]
      x = to_mm(wall.left + line.from_corner)
      <line class="plumb" x1={x} x2={x} y1={to_mm(-wall.top)} y2={text_size}/>
    }
    for index, sliver in slivers.of(estimate) key index {
      <SliverMark estimate={estimate} sliver={sliver} size={text_size}/>
    }
    for source in sources key source.cut.piece.label() {
      <Tag
        piece={source.cut.piece}
        rect={geometry.outline(estimate, source.cut.piece)}
        size={tag_size}
        is_bare={source.roll_number > rolls_hung}
      />
    }
  </svg>
}

// The part of the drawing that shows. A narrow room gets wide margins, so that it isn't drawn
// taller than the screen, and there's space below for the zoom buttons.
pub fn frame_round(room: Room) -> Rect {
  (room_width, room_height) = (room.width() / mm, room.height() / mm)
  width = max(room_width, room_height * 3)
  margin = (width - room_width) / 2 + width / 50
  Rect {
    left: -margin,
    right: room_width + margin,
    bottom: -width / 16,
    top: room_height + width / 22,
  }
}

view Area(rect: Rect, ...rect) {
  <rect
    x={to_mm(rect.left)}
    y={to_mm(-rect.top)}
    width={to_mm(rect.width())}
    height={to_mm(rect.height())}
    ...
  />
}

// The pattern is drawn from where the piece lies on its roll, and not from where it ought to be. So
// the seams only match here if they would on the wall.
view HungPaper(estimate: Estimate, source: Source, is_bare: Bool) {
  roll = estimate.rolls[source.roll_number - 1]
  phase = (roll.phase + source.cut.start + estimate.hanging.trim).floor_mod(estimate.paper.period())

  // The keyboard picks a piece by its button on the roll.
  for part in estimate.slit_parts(source.cut.piece.strip) key part.wall {
    (rect, inset) = (source.cut.piece.rect(part), part.inset)
    <rect
      class="hung"
      class.papered={not is_bare}
      class.bare={is_bare}
      role="presentation"
      transform="translate({to_mm(rect.left - inset)} {to_mm(-rect.top - phase)})"
      x={to_mm(inset)}
      y={to_mm(phase)}
      width={to_mm(rect.width())}
      height={to_mm(rect.height())}
      data-tip={picking.describe(source)}
      on.click={picking.toggle(source.cut.piece)}
    />
  }
}

view CutAway(rects: [Rect]) {
  for index, rect in rects key index {
    <Area class="cut-away fate-cut_away" rect={rect}/>
  }
}

view WallOutline(number: Int, wall: Rect, text_size: Int) {
  <Area class="wall" rect={wall}/>
  <text
    class="wall-name"
    x={(wall.left + wall.width() / 2) / mm}
    y={-wall.top / mm - text_size}
    font-size={text_size}
  >
    if wall.width() / mm > text_size * 10 {
      "Wall {number} · {state.units.length(wall.width())}"
    } else if wall.width() / mm > text_size * 4 {
      "Wall {number}"
    }
  </text>
}

// A sliver may be too thin to see, so an arrow points to it from below the floor.
view SliverMark(estimate: Estimate, sliver: Sliver, size: Int) {
  middle = to_mm(sliver.part.left + sliver.part.right) / 2.0

  <g class="sliver">
    for piece in estimate.pieces.filter(piece => piece.strip == sliver.strip) key piece.tier {
      <Area rect={piece.rect(sliver.part)}/>
    }
    <path d="M 0 0.2 L 0.5 1 H -0.5 Z" transform="translate({middle} 0) scale({size})"/>
  </g>
}

view Tag(piece: Piece, rect: Rect, size: Int, is_bare: Bool) {
  width = size * (3 + 4 * piece.label().size) / 7

  // A sliver's tag goes lower, where it won't cover its neighbors'.
  lowered = if rect.width() / mm < size * 2 and not piece.is_short() { size * 2 } else { 0 }

  if picking.is_picked(piece) { <Area class="highlight" rect={rect}/> }
  <g
    class="number"
    class.bare={is_bare}
    class.picked={picking.is_picked(piece)}
    transform="translate({(rect.left + rect.right) / 2 / mm} {lowered - (rect.bottom + rect.top) / 2 / mm})"
  >
    <rect x={-width / 2} y={-size * 7 / 10} width={width} height={size * 7 / 5} rx={size / 3}/>
    <text>{piece.label()}</text>
  </g>
}

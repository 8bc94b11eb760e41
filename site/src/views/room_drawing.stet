// The unfolded room. The drawing's units are millimeters, and its y is minus the height above the
// floor, so the rules' rectangles go into it as they are.
import extra/zoomable { Zoom, Zoomable }

import ../rules/estimate { Estimate, Source }
import ../rules/ledger
import ../rules/room { Rect, Room }
import ../state
import ./fates
import ./openings { Openings }
import ./picking

pub view RoomDrawing(estimate: Estimate) {
  var stops_at_area = false

  // A whole room is too small to read on a phone, so there it starts close up, at the first wall.
  var zoom = if Window.matches_media("(width < 40rem)") {
    close_up(frame_round(estimate.room))
  } else {
    Zoom.new()
  }

  live by_area = ledger.rolls_by_area(estimate)
  live rolls_hung = if @stops_at_area { @by_area } else { estimate.rolls.size }
  live room = estimate.room
  live sources = estimate.sources()
  live picked = @sources.first_where(source => picking.is_picked(source.cut.piece))

  live frame = frame_round(@room)
  live text_size = @frame.width() / 68
  live tag_size = min(@text_size, estimate.paper.width * 2 / 5)

  <section class="stack room">
    <header>
      <h2>"The room, unfolded"</h2>
      <p class="caption note" role="status">
        if @picked is some(source) {
          <span class="tag">{picking.describe(source)}</span>
        } else if @room.openings.is_empty() {
          "Pick a strip to find it on its roll."
        } else {
          "Drag a door or a window, or pick a strip to find it on its roll."
        }
      </p>
    </header>
    <div class="frame" style.aspect-ratio="{@frame.width()} / {@frame.height()}">
      <Zoomable label="The unfolded room" zoom={edit @zoom} fills>
        <svg
          id="room"
          viewBox="{@frame.left} {-@frame.top} {@frame.width()} {@frame.height()}"
          font-size={@tag_size}
        >
          for source in @sources key source.cut.piece.label() {
            <HungPaper
              estimate={estimate}
              source={source}
              is_bare={source.roll_number > @rolls_hung}
            />
          }
          <Openings room={@room} drawing_width={@frame.width()}/>
          <CutAway estimate={estimate}/>
          for index, wall in @room.walls key index {
            <WallOutline number={index + 1} wall={wall} text_size={@text_size}/>
          }
          if @picked is some(source) { <Area class="highlight" rect={source.cut.piece.rect()}/> }
          for source in @sources key source.cut.piece.label() {
            <Tag source={source} size={@tag_size} is_bare={source.roll_number > @rolls_hung}/>
          }
        </svg>
      </Zoomable>
    </div>
    <footer>
      <p class="note">
        <fates.Key fate={:cut_away}/>": an opening only saves paper where it spans a whole strip."
      </p>
      if @by_area < estimate.rolls.size {
        <label>
          <input type="checkbox" role="switch" checked={edit @stops_at_area}/>
          "Stop after {@by_area.with_noun("roll", "rolls")}"
        </label>
      }
    </footer>
  </section>
}

// The part of the drawing that shows. A narrow room gets wide margins, so that it isn't drawn
// taller than the screen, and there's space below for the zoom buttons.
fn frame_round(room: Room) -> Rect {
  width = max(room.width(), room.height() * 3)
  margin = (width - room.width()) / 2 + width / 50
  Rect {
    left: -margin,
    right: room.width() + margin,
    bottom: -width / 16,
    top: room.height() + width / 22,
  }
}

fn close_up(frame: Rect) -> Zoom {
  scale = F64(frame.width()) / F64(frame.height()) / 1.6
  Zoom.new(scale: scale, x: 0.5 / scale)
}

view Area(rect: Rect, ...rect) {
  <rect x={rect.left} y={-rect.top} width={rect.width()} height={rect.height()} .../>
}

// The pattern is drawn from where the piece lies on its roll, and not from where it ought to be. So
// the seams only match here if they would on the wall.
view HungPaper(estimate: Estimate, source: Source, is_bare: Bool) {
  rect = source.cut.piece.rect()
  inset = source.cut.piece.strip.inset
  roll = estimate.rolls[source.roll_number - 1]
  phase = (roll.phase + source.cut.start + estimate.trim).floor_mod(estimate.paper.period())

  // The keyboard picks a piece by its button on the roll.
  <rect
    class="hung"
    class.papered={not is_bare}
    class.bare={is_bare}
    role="presentation"
    transform="translate({rect.left - inset} {-rect.top - phase})"
    x={inset}
    y={phase}
    width={rect.width()}
    height={rect.height()}
    data-tip={picking.describe(source)}
    on.click={picking.toggle(source.cut.piece)}
  />
}

view CutAway(estimate: Estimate) {
  for index, rect in estimate.cut_away() key index {
    <Area class="cut-away fate-cut_away" rect={rect}/>
  }
}

view WallOutline(number: Int, wall: Rect, text_size: Int) {
  <Area class="wall" rect={wall}/>
  <text
    class="wall-name"
    x={wall.left + wall.width() / 2}
    y={-wall.top - text_size}
    font-size={text_size}
  >
    if wall.width() > text_size * 10 {
      "Wall {number} · {state.units.length(wall.width())}"
    } else if wall.width() > text_size * 4 {
      "Wall {number}"
    }
  </text>
}

view Tag(source: Source, size: Int, is_bare: Bool) {
  piece = source.cut.piece
  rect = piece.rect()
  width = size * (3 + 4 * piece.label().size) / 7

  <g
    class="number"
    class.bare={is_bare}
    class.picked={picking.is_picked(piece)}
    transform="translate({(rect.left + rect.right) / 2} {-(rect.bottom + rect.top) / 2})"
  >
    <rect x={-width / 2} y={-size * 7 / 10} width={width} height={size * 7 / 5} rx={size / 3}/>
    <text>{piece.label()}</text>
  </g>
}

// The unfolded room. The drawing's units are millimeters, and its y is minus the height above the
// floor, so the rules' rectangles go into it as they are.
import extra/zoomable { Zoomable }

import ../rules/estimate { Estimate, Source }
import ../rules/room { Rect }
import ../state
import ./openings { Openings }
import ./picking

pub view RoomDrawing(estimate: Estimate) {
  live room = estimate.room
  live sources = estimate.sources()
  live picked = @sources.first_where(source => picking.is_picked(source.cut.piece))

  // A narrow room gets margins, so that it isn't drawn taller than the screen.
  live width = max(@room.width(), @room.height() * 3)
  live margin = (@width - @room.width()) / 2 + @width / 50
  live text_size = @width / 66
  live tag_size = min(@text_size, estimate.paper.width * 2 / 5)
  live top = -@room.height() - @text_size * 3

  <section class="stack">
    <header>
      <h2>"The room, unfolded"</h2>
      <p class="caption note" role="status">
        if @picked is some(source) {
          <span class="tag">{picking.describe(source)}</span>
        } else {
          "Pick a strip to find it on its roll."
        }
      </p>
    </header>
    <Zoomable label="The unfolded room" class="frame">
      <svg
        id="room"
        viewBox="{-@margin} {@top} {@room.width() + 2 * @margin} {@text_size * 4 - @top}"
        font-size={@tag_size}
      >
        for source in @sources key source.cut.piece.label() {
          <HungPaper estimate={estimate} source={source}/>
        }
        <Openings room={@room}/>
        <CutAway estimate={estimate}/>
        for index, wall in @room.walls key index {
          <WallOutline number={index + 1} wall={wall} text_size={@text_size}/>
        }
        if @picked is some(source) { <Area class="highlight" rect={source.cut.piece.rect()}/> }
        for source in @sources key source.cut.piece.label() {
          <Tag source={source} size={@tag_size}/>
        }
      </svg>
    </Zoomable>
    <p class="note">
      <span class="swatch fate-cut_away"></span>
      " Pink paper is bought and then cut away, since an opening only saves a strip that it fully spans."
    </p>
  </section>
}

view Area(rect: Rect, ...rect) {
  <rect x={rect.left} y={-rect.top} width={rect.width()} height={rect.height()} .../>
}

// The pattern is drawn from where the piece lies on its roll, and not from where it ought to be. So
// the seams only match here if they would on the wall.
view HungPaper(estimate: Estimate, source: Source) {
  rect = source.cut.piece.rect()
  roll = estimate.rolls[source.roll_number - 1]
  phase = (roll.phase + source.cut.start + estimate.trim).floor_mod(estimate.paper.period())

  <rect
    class="hung papered"
    transform="translate({rect.left} {-rect.top - phase})"
    y={phase}
    width={rect.width()}
    height={rect.height()}
    data-tip={picking.describe(source)}
    on.click={picking.toggle(source.cut.piece)}
  />
}

view CutAway(estimate: Estimate) {
  for index, rect in estimate.cut_away() key index {
    <Area class="cut-away fate-cut_away" rect={rect}/>
  }
}

view WallOutline(number: Int, wall: Rect, text_size: Int) {
  <Area class="wall" rect={wall}/>
  <text
    class="wall-name"
    x={wall.left + wall.width() / 2}
    y={-wall.top - text_size}
    font-size={text_size}
  >
    if wall.width() > text_size * 10 {
      "Wall {number} · {state.units.length(wall.width())}"
    } else if wall.width() > text_size * 4 {
      "Wall {number}"
    }
  </text>
}

view Tag(source: Source, size: Int) {
  piece = source.cut.piece
  rect = piece.rect()
  width = size * (3 + 4 * piece.label().size) / 7

  <g
    class="number"
    class.picked={picking.is_picked(piece)}
    transform="translate({(rect.left + rect.right) / 2} {-(rect.bottom + rect.top) / 2})"
  >
    <rect x={-width / 2} y={-size * 7 / 10} width={width} height={size * 7 / 5} rx={size / 3}/>
    <text>{piece.label()}</text>
  </g>
}

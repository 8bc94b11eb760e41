// The room's drawing, with its caption and its controls.
import extra/zoomable { Zoom, Zoomable }

import ../rules/estimate { Estimate, Source }
import ../rules/ledger
import ../rules/room { Rect }
import ../rules/slivers
import ./fates
import ./picking
import ./plumb_note { PlumbNote }
import ./room_drawing { RoomDrawing, frame_round }

pub view RoomSection(estimate: Estimate) {
  var stops_at_area = false
  var zoom = first_zoom(frame_round(estimate.room))

  live by_area = ledger.rolls_by_area(estimate)
  live rolls_hung = if @stops_at_area { @by_area } else { estimate.rolls.size }
  live sources = estimate.sources()
  live frame = frame_round(estimate.room)

  <section class="stack room">
    <header>
      <h2>"The room, unfolded"</h2>
      <Caption sources={@sources} has_openings={not estimate.room.openings.is_empty()}/>
    </header>
    <div class="frame" style.aspect-ratio="{@frame.width()} / {@frame.height()}">
      <Zoomable label="The unfolded room" zoom={edit @zoom} fills>
        <RoomDrawing estimate={estimate} sources={@sources} rolls_hung={@rolls_hung}/>
      </Zoomable>
    </div>
    <footer>
      <p class="note">
        <fates.Key fate={:cut_away}/>": an opening only saves paper where it spans a whole strip."
        if not slivers.of(estimate).is_empty() {
          <span class="sliver-key"><span aria-hidden="true">"▲"</span>" Sliver"</span>
        }
      </p>
      if @by_area < estimate.rolls.size {
        <label>
          <input type="checkbox" role="switch" checked={edit @stops_at_area}/>
          "Stop after {@by_area.with_noun("roll", "rolls")}"
        </label>
      }
    </footer>
    <PlumbNote estimate={estimate}/>
  </section>
}

// A whole room is too small to read on a phone, so there it starts close up, at the first wall.
fn first_zoom(frame: Rect) -> Zoom {
  if not Window.matches_media("(width < 40rem)") { return Zoom.new() }
  scale = F64(frame.width()) / F64(frame.height()) / 1.6
  Zoom.new(scale: scale, x: 0.5 / scale)
}

view Caption(sources: [Source], has_openings: Bool) {
  var gesture = if Window.matches_media("(pointer: coarse)") { "Hold and drag" } else { "Drag" }

  <p class="caption note" role="status">
    if sources.first_where(source => picking.is_picked(source.cut.piece)) is some(picked) {
      <span class="tag">{picking.describe(picked)}</span>
    } else if has_openings {
      "{@gesture} a door or a window, or pick a strip to find it on its roll."
    } else {
      "Pick a strip to find it on its roll."
    }
  </p>
}

// The doors and windows in the room's drawing, which can be dragged along their walls.
import page

import extra/sortable/dragging

import ../rules/placing
import ../rules/room { Opening, Room }
import ../state
import ../rules/units { mm, to_mm }

data Place { wall: Size, index: Size }

// A drag moves by whole centimeters.
const step = 10 * mm

// `drawing_width` is how many millimeters the whole drawing stands for.
pub view Openings(room: Room, drawing_width: Int) {
  var pressed_at = 0.0
  var counts_at_press = List<Int>()
  var held: Place? = none

  live counts = state.project.walls.map(wall => Int(wall.openings.size))
  live drag = dragging.drag<Place>(
    on.lift: lift(value),
    on.follow: follow(),
    on.drop: state.keep_trial(),
    on.cancel: state.drop_trial(),
  )

  fn press(place: Place, event: PointerEvent) {
    // The frame would otherwise pan the drawing too.
    event.stop_propagation()
    if @drag.begin(place, event.handle) {
      @pressed_at = event.client_x
      @counts_at_press = @counts
    }
  }

  fn lift(place: Place) {
    // If a wall or an opening has come or gone since the press, this is no longer its place.
    if @counts != @counts_at_press { return @drag.stop() }

    @held = place
    move(place)
  }

  // Undo, or a change in another tab, may have ended the trial.
  fn follow() {
    if state.is_trying and @held is some(place) { move(place) }
  }

  fn move(place: Place) {
    drawing = page.rect("#room") else return
    millimeters = (@drag.pointer.x - @pressed_at) * F64(drawing_width) / drawing.width
    steps = (millimeters / to_mm(step)).round().to_int() else return
    state.try_out(it => placing.slide(edit it.walls[place.wall], place.index, steps * step))

    // A refusal takes the drawing away, so there will be no drop to wait for.
    if state.outcome is :refused(_) { state.keep_trial() }
  }

  for wall_index, wall in state.project.walls key wall_index {
    for index, opening in wall.openings key index {
      rect = opening.rect(room.walls[wall_index].left)
      <g
        class="opening {opening.kind.name}"
        class.misfit={wall.misfit(index) is not none}
        transform="translate({to_mm(rect.left)} {to_mm(-rect.top)})"
        on.pointerdown={press(Place { wall: wall_index, index }, event)}
        on.touchmove={if @drag.is_lifted { event.prevent_default() }}
      >
        <Joinery opening={opening}/>
      </g>
    }
  }
}

// This is drawn on a square of 100, and stretched to the opening's size.
view Joinery(opening: Opening) {
  <g transform="scale({to_mm(opening.width) / 100.0} {to_mm(opening.height) / 100.0})">
    <rect class="casing" width="100" height="100"/>
    match opening.kind {
      :door => {
        <rect class="panel" x="8" y="3.5" width="84" height="96.5"/>
        <rect class="panel" x="22" y="11" width="56" height="36"/>
        <rect class="panel" x="22" y="58" width="56" height="33"/>
        <rect class="handle" x="72" y="51.5" width="14" height="1.8"/>
      }
      :window => for x in [6, 52] {
        <rect class="pane" x={x} y="6" width="42" height="28"/>
        <rect class="pane" x={x} y="38" width="42" height="56"/>
      }
    }
  </g>
}

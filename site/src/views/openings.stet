// The doors and windows in the room's drawing.
import ../rules/room { Opening, Room }
import ../state

pub view Openings(room: Room) {
  for wall_index, wall in state.project.walls key wall_index {
    for index, opening in wall.openings key index {
      rect = opening.rect(room.walls[wall_index].left)
      <g
        class="opening {opening.kind.name}"
        class.misfit={wall.misfit(index) is not none}
        transform="translate({rect.left} {-rect.top})"
      >
        <Joinery opening={opening}/>
      </g>
    }
  }
}

// This is drawn on a square of 100, and stretched to the opening's size.
view Joinery(opening: Opening) {
  <g transform="scale({F64(opening.width) / 100.0} {F64(opening.height) / 100.0})">
    <rect class="casing" width="100" height="100"/>
    match opening.kind {
      :door => {
        <rect class="panel" x="8" y="3.5" width="84" height="96.5"/>
        <rect class="panel" x="22" y="11" width="56" height="36"/>
        <rect class="panel" x="22" y="58" width="56" height="33"/>
        <rect class="handle" x="72" y="51.5" width="14" height="1.8"/>
      }
      :window => for x in [6, 52] {
        <rect class="pane" x={x} y="6" width="42" height="28"/>
        <rect class="pane" x={x} y="38" width="42" height="56"/>
      }
    }
  </g>
}

// The buttons along the top of the page.
import icons { Icon }
import widgets/menus

import ../examples
import ../rules/project { Project }
import ../rules/units { Units }
import ../state
import ./sharing { ShareButton }

pub view Toolbar() {
  <div class="row toolbar">
    <button
      class="ghost icon"
      aria-label="Undo"
      data-tip="Undo"
      disabled={not state.can_undo}
      on.click={state.go_back()}
    >
      <Icon name={icons.undo_2}/>
    </button>
    <button
      class="ghost icon"
      aria-label="Redo"
      data-tip="Redo"
      disabled={not state.can_redo}
      on.click={state.go_forward()}
    >
      <Icon name={icons.redo_2}/>
    </button>
    <ShareButton/>
    <menus.Menu class="ghost">
      view label() { "Start from" <Icon name={icons.chevron_down}/> }
      for example in examples.all {
        <menus.MenuItem on.click={state.start_from(example.project)}>
          {example.title}
        </menus.MenuItem>
      }
      for index, room in state.earlier_rooms key index {
        <menus.MenuItem on.click={state.start_from(room)}>
          "Earlier room {index + 1}: {describe(room)}"
        </menus.MenuItem>
      }
    </menus.Menu>
    <div class="segmented" role="group" aria-label="Units">
      for choice in Units.all {
        <button
          aria-label={choice.label}
          aria-pressed={state.units == choice}
          on.click={state.set_units(choice)}
        >
          {choice.symbol}
        </button>
      }
    </div>
  </div>
}

fn describe(room: Project) -> Text {
  width = state.units.distance(room.walls.sum(wall => wall.width))
  "{room.walls.size.with_noun("wall", "walls")}, {width}"
}

// The fields for the walls, and for their doors and windows.
import icons { Icon }

import ../rules/centering { Target }
import ../rules/placing
import ../rules/room {
  Misfit, Opening, OpeningKind, Wall, max_extent, max_openings, max_walls, min_extent,
}
import ../state
import ./length_field { LengthField }
import ./wording { explain, target_name }

pub view WallsForm() {
  live walls = state.project.walls

  <div class="stack" tabindex="-1">
    <p class="note">"Go round from left to right, starting where the first strip will hang."</p>
    for index, wall in @walls key index { <WallFields index={index} wall={wall}/> }
    <button disabled={@walls.size == max_walls} on.click={add_wall()}>
      <Icon name={icons.plus}/>"Add a wall"
    </button>
  </div>
}

// Most rooms are rectangles, so a new wall is the size of the one across from it.
fn add_wall() {
  state.change(it => {
    opposite = it.walls[max(it.walls.size - 2, 0)]
    it.walls.push(Wall { width: opposite.width, height: opposite.height })
  })
}

view WallFields(index: Size, wall: Wall) {
  var is_height_edited = false
  live name = target_name(Target { wall: index }, state.project.walls)

  fn set_height(height: Int) {
    state.change(it => it.walls[index].height = height)
    @is_height_edited = true
  }

  fn share_height() {
    state.change(it => for edit other in it.walls { other.height = wall.height })
    @is_height_edited = false
  }

  <div class="wall" role="group" aria-label={@name}>
    <Heading
      name={@name}
      can_remove={state.project.walls.size > 1}
      on.remove={state.change(it => it.remove_wall(index))}
    >
      <h3>{@name}</h3>
      if @is_height_edited and state.project.walls.any(other => other.height != wall.height) {
        <button class="link" on.click={share_height()}>"Give all walls this height"</button>
      }
    </Heading>
    <div class="fields">
      <LengthField
        label="Width"
        name="{@name} width"
        length={wall.width}
        least={min_extent}
        most={max_extent}
        on.set={state.change(it => it.walls[index].width = value)}
      />
      <LengthField
        label="Height"
        name="{@name} height"
        length={wall.height}
        least={min_extent}
        most={max_extent}
        on.set={set_height(value)}
      />
    </div>
    for at, opening in wall.openings key at {
      <OpeningFields
        name={target_name(Target { wall: index, opening: at }, state.project.walls)}
        title={wall.opening_name(at)}
        opening={opening}
        misfit={wall.misfit(at)}
        on.set={state.change(it => it.walls[index].openings[at] = value)}
        on.remove={state.change(it => it.remove_opening(index, at))}
      />
    }
    <div class="row">
      for kind in OpeningKind.all {
        <button
          class="small"
          aria-label="Add a {kind.name} to {@name}"
          disabled={wall.openings.size == max_openings}
          on.click={state.change(it => placing.add_opening(edit it.walls[index], kind))}
        >
          <Icon name={icons.plus}/>{kind.label}
        </button>
      }
    </div>
  </div>
}

view OpeningFields(
  name: Str,
  title: Str,
  opening: Opening,
  misfit: Misfit?,
  on.set: Opening,
  on.remove,
) {
  <div class="opening-fields">
    <Heading name={name} on.remove={on.remove()}>
      <h4>{title}</h4>
      if misfit is some(reason) { <span class="badge danger">{explain(reason)}</span> }
    </Heading>
    <div class="fields">
      <LengthField
        label="Width"
        name="{name} width"
        length={opening.width}
        least={min_extent}
        most={max_extent}
        on.set={on.set(Opening { ..opening, width: value })}
      />
      <LengthField
        label="Height"
        name="{name} height"
        length={opening.height}
        least={min_extent}
        most={max_extent}
        on.set={on.set(Opening { ..opening, height: value })}
      />
      <LengthField
        label="From left corner"
        name="{name} from left corner"
        length={opening.left}
        most={max_extent}
        on.set={on.set(Opening { ..opening, left: value })}
      />
      if opening.kind is :window or opening.sill > 0 {
        <LengthField
          label="Above floor"
          name="{name} above floor"
          length={opening.sill}
          most={max_extent}
          on.set={on.set(Opening { ..opening, sill: value })}
        />
      }
    </div>
  </div>
}

// Anything that an entry can bring up goes in this row, so that the buttons below don't move
// between a press and its release.
view Heading(name: Str, can_remove: Bool = true, children: view(), on.remove) {
  <div class="heading">
    children()
    <button
      class="ghost icon small"
      aria-label="Remove {name}"
      disabled={not can_remove}
      on.click={on.remove()}
    >
      <Icon name={icons.x}/>
    </button>
  </div>
}

// The fields for what to center the pattern on.
import ../rules/centering { Anchor, Centering, Target }
import ../rules/room { Wall }
import ../state
import ./choice { Choice }
import ./wording { target_name }

pub view CenteringForm() {
  live walls = state.project.walls
  live chosen = state.project.centering

  <label>
    "Center on"
    <select
      aria-label="Center on"
      value={@chosen.map(it => target_name(it.target, @walls)) else ""}
      on.change={center_on(value)}
    >
      <option value="">"Nothing"</option>
      for name in targets(@walls).map(target => target_name(target, @walls)) {
        <option value={name}>{name}</option>
      }
    </select>
  </label>
  if @chosen is some(current) {
    <fieldset>
      <legend>"At its middle"</legend>
      <Choice
        group="anchor"
        title="A strip's middle"
        detail="For a motif in the middle of the paper."
        is_chosen={current.anchor is :strip}
        on.choose={set_anchor(:strip)}
      />
      <Choice
        group="anchor"
        title="A seam"
        detail="For a motif that's split at the paper's edges."
        is_chosen={current.anchor is :seam}
        on.choose={set_anchor(:seam)}
      />
    </fieldset>
  }
}

fn targets(walls: [Wall]) -> List<Target> {
  var all = List<Target>()
  for index, wall in walls {
    all.push(Target { wall: index })
    for opening in 0..wall.openings.size { all.push(Target { wall: index, opening }) }
  }

  all
}

fn center_on(name: Str) {
  state.change(it => {
    anchor = it.centering?.anchor else Anchor.strip
    named = targets(it.walls).first_where(target => target_name(target, it.walls) == name)
    it.centering = named.map(target => Centering { target, anchor })
  })
}

fn set_anchor(anchor: Anchor) {
  state.change(it => it.centering = it.centering.map(chosen => Centering { ..chosen, anchor }))
}

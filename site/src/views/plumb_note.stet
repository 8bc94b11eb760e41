// Says how to get the paper centered, or why it isn't.
import ../rules/estimate { Estimate }
import ../rules/plumb { PlumbLine }
import ../state
import ./wording { explain, target_name }

pub view PlumbNote(estimate: Estimate) {
  if estimate.center is not none and state.project.centering is some(centering) {
    name = target_name(centering.target, estimate.walls)
    found = plumb.line(estimate)

    <p class="plumb-note">
      {say_centered(found, name)}
      if found is some(line) {
        " Draw the plumb line " <b>{state.units.length(line.from_corner)}</b>
        " from Wall {line.wall + 1}'s left corner, at {place_of(line)}."
      }
    </p>
  }
  <MisfitNote/>
}

fn say_centered(found: PlumbLine?, name: Str) -> Text {
  match found {
    some(line) if line.mark is :seam => {
      "Strips {line.strip.number - 1} and {line.strip.number} meet at the middle of {name}."
    }
    some(line) if line.mark is not :nearest_edge =>
      "Strip {line.strip.number} is centered on {name}."
    else => "The pattern is centered on {name}."
  }
}

fn place_of(line: PlumbLine) -> Text {
  match line.mark {
    :seam => "that seam"
    :left_edge => "the strip's left edge"
    :middle => "the strip's middle"
    :nearest_edge => "strip {line.strip.number}'s left edge"
  }
}

pub view MisfitNote() {
  target = state.project.centering?.target else return
  index = target.opening else return
  misfit = state.project.walls[target.wall].misfit(index) else return

  <p class="plumb-note warning">
    "{target_name(target, state.project.walls)} can't be centered on, since it "
    "{explain(misfit).lower_ascii()}. Until it fits, the first strip has the slider's width."
  </p>
}

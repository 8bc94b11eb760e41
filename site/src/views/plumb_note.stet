// Says how to get the paper centered, or why it isn't.
import ../rules/estimate { Estimate }
import ../rules/plumb
import ../state
import ./wording { explain, target_name }

pub view PlumbNote(estimate: Estimate) {
  if plumb.line(estimate) is some(line) and state.project.centering is some(centering) {
    name = target_name(centering.target, estimate.walls)
    number = line.strip.number
    place = match line.mark {
      :seam => "that seam"
      :left_edge => "the strip's left edge"
      :middle => "the strip's middle"
    }

    <p class="plumb-note">
      if line.mark is :seam {
        "Strips {number - 1} and {number} meet at the middle of {name}. "
      } else {
        "Strip {number} is centered on {name}. "
      }
      "Draw the plumb line " <b>{state.units.length(line.from_corner)}</b>
      " from Wall {line.wall + 1}'s left corner, at {place}."
    </p>
  }
  <MisfitNote/>
}

pub view MisfitNote() {
  target = state.project.centering?.target else return
  index = target.opening else return
  misfit = state.project.walls[target.wall].misfit(index) else return

  <p class="plumb-note warning">
    "{target_name(target, state.project.walls)} can't be centered on, since it "
    "{explain(misfit).lower_ascii()}. Until it fits, the first strip has the slider's width."
  </p>
}

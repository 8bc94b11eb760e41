// The fields for how the paper will be hung.
import ../rules/paper { max_overlap, max_trim }
import ../rules/units { mm }
import ../state
import ./centering_form { CenteringForm }
import ./choice { Choice }
import ./length_field { LengthField }
import ./plumb_note { MisfitNote }
import ./width_finder { WidthFinder }

pub view HangingForm() {
  live hanging = state.project.hanging
  live first_width = state.units.length(@hanging.first_width(state.project.paper.width))

  <div class="stack">
    <LengthField
      label="Trim at each end"
      length={@hanging.trim}
      most={max_trim}
      on.set={state.change(it => it.hanging.trim = value)}
    />
    <p class="note">
      "No ceiling is quite level, so each piece is cut long and trimmed on the wall."
    </p>
    <fieldset>
      <legend>"At a corner"</legend>
      <Choice
        group="corners"
        title="Carry the strip round"
        detail="The pattern runs on to the next wall."
        is_chosen={@hanging.corners is :wrap}
        on.choose={state.change(it => it.hanging.corners = :wrap)}
      />
      <Choice
        group="corners"
        title="Start a fresh strip"
        detail="For crooked corners or separate walls."
        is_chosen={@hanging.corners is :fresh_strip}
        on.choose={state.change(it => it.hanging.corners = :fresh_strip)}
      />
    </fieldset>
    <LengthField
      label="Overlap at corners"
      length={@hanging.overlap}
      most={max_overlap}
      on.set={state.change(it => it.hanging.overlap = value)}
    />
    <p class="note">
      "No corner is plumb, so {state.units.number(10 * mm)} to {state.units.length(25 * mm)} is "
      "usual. It applies only when strips are carried round."
    </p>
    <CenteringForm/>
    <label>
      "First strip's width: {@first_width}"
      <input
        type="range"
        aria-label="First strip's width"
        aria-valuetext={@first_width}
        min="10"
        max="100"
        disabled={state.project.centering is not none}
        value={@hanging.first_strip_percent}
        on.input={state.try_out(it => it.hanging.first_strip_percent = value)}
        on.change={state.keep_trial()}
      />
    </label>
    if state.project.centering is none {
      <p class="note">
        "A narrower first strip moves the seams after it. That can let a window span one more strip, "
        "and sometimes saves a roll."
      </p>
    } else if state.project.center() is none {
      <MisfitNote/>
    } else {
      <p class="note">"Centering narrows the first strip for you, so this width isn't used."</p>
    }
    <WidthFinder/>
  </div>
}

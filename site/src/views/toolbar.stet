// The buttons along the top of the page.
import ../rules/units { Units }
import ../state

pub view Toolbar() {
  <div class="row toolbar">
    <div class="segmented" role="group" aria-label="Units">
      for choice in Units.all {
        <button
          aria-label={choice.label}
          aria-pressed={state.units == choice}
          on.click={state.set_units(choice)}
        >
          {choice.symbol}
        </button>
      }
    </div>
  </div>
}

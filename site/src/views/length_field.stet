// A field for one length. It turns down what it can't use and says why, so the number that it shows
// is always the one in the estimate.
import widgets/toasts

import ../state

// `name` tells the field from others with the same label, as in "Wall 2 width".
pub view LengthField(
  label: Str,
  name: Str? = none,
  length: Int,
  least: Int = 0,
  most: Int,
  on.set: Int,
) {
  // What she has typed and not yet entered. The figures that are shown may be rounded, so typing
  // the same ones is an entry too, though the browser reports no change.
  var draft: Text? = none

  fn enter() {
    typed = @draft.take() else return
    match state.units.read(typed) {
      some(entry) if least <= entry <= most => on.set(entry)
      some(_) => refuse(typed, state.units.range(least, most))
      none => refuse(typed, "a length such as {state.units.hint}")
    }
  }

  // A message in the form would move the button that's being pressed as the field is left.
  fn refuse(typed: Str, wanted: Str) {
    entry = if typed.is_blank() { "blank" } else { "“{typed.first_bytes(40)}”" }
    toasts.show("{name else label} can't be {entry}. Enter {wanted}.", kind: :error, duration: 8s)
  }

  <label>
    {label}
    <span class="input">
      <input
        aria-label={name else label}
        inputmode={if state.units is :metric { "decimal" } else { "text" }}
        autocomplete="off"
        value={@draft else state.units.number(length)}
        on.input={@draft = value}
        on.change={enter()}
        on.keydown.enter={enter()}
        on.blur={enter()}
      />
      <span>{state.units.symbol}</span>
    </span>
  </label>
}

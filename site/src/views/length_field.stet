// A field for one length. It turns down what it can't use and says why, so the number that it shows
// is always the one in the estimate.
import ../state

// `name` tells the field from others with the same label, as in "Wall 2 width".
pub view LengthField(
  label: Str,
  name: Str? = none,
  mm: Int,
  least: Int = 0,
  most: Int,
  on.set: Int,
) {
  var problem: Text? = none

  fn enter(typed: Str) {
    @problem = none
    match state.units.read(typed) {
      some(length) if least <= length <= most => on.set(length)
      some(_) => refuse(typed, state.units.range(least, most))
      none => refuse(typed, "a length such as {state.units.hint}")
    }
  }

  fn refuse(typed: Str, wanted: Str) {
    opener = if typed.is_blank() { "This can't be blank." } else { "Can't use “{typed}”." }
    @problem = "{opener} Enter {wanted}."
  }

  task forget_old_problem {
    restart on mm, state.units

    @problem = none
  }

  <label>
    {label}
    <span class="input">
      <input
        aria-label={name else label}
        inputmode={if state.units is :metric { "decimal" } else { "text" }}
        autocomplete="off"
        value={state.units.number(mm)}
        on.change={enter(value)}
      />
      <span>{state.units.symbol}</span>
    </span>
  </label>
  if @problem is some(problem) { <p class="problem danger" role="alert">{problem}</p> }
}

// The fields for what the roll's label says, and for how much of each roll is spoiled.
import icons { Icon }
import widgets/menus

import ../rules/paper { RollLength, RollWidth }
import ../state
import ./choice { Choice }
import ./length_field { LengthField }
import ../rules/units { foot, inch, mm }

table RollSize  | label: Str                       | width: RollWidth | length: RollLength {
  european      | "European, 53 cm × 10.05 m"      | 530 * mm         | 10_050 * mm
  british       | "British, 52 cm × 10 m"          | 520 * mm         | 10_000 * mm
  european_wide | "European wide, 70 cm × 10.05 m" | 700 * mm         | 10_050 * mm
  american      | "US double, 20 1/2 in × 33 ft"   | 41 * inch / 2    | 33 * foot
  american_wide | "US wide double, 27 in × 27 ft"  | 27 * inch        | 27 * foot
}

pub view PaperForm() {
  live chosen = state.project.paper

  <div class="stack">
    <p class="note">"You'll find these on the roll's label, or in the shop's listing."</p>
    <div class="fields">
      <LengthField
        label="Roll width"
        length={@chosen.width}
        least={paper.min_roll_width}
        most={paper.max_roll_width}
        on.set={state.change(it => it.paper.width = value)}
      />
      <LengthField
        label="Roll length"
        length={@chosen.length}
        least={paper.min_roll_length}
        most={paper.max_roll_length}
        on.set={state.change(it => it.paper.length = value)}
      />
    </div>
    <RollSizes/>
    <LengthField
      label="Pattern repeat"
      length={@chosen.repeat}
      most={paper.max_repeat}
      on.set={state.change(it => it.paper.repeat = value)}
    />
    <p class="note">
      "The distance after which the pattern recurs. Enter 0 if there's nothing to match."
    </p>
    if @chosen.repeat > 0 { <PatternChoices/> }
    <LengthField
      label="Spoiled at each roll's start"
      length={@chosen.spoiled}
      most={paper.max_spoiled}
      on.set={state.change(it => it.paper.spoiled = value)}
    />
    <p class="note">
      "A roll's outer turn is often scuffed, or marked by its tape and label. One turn is about "
      if state.units is :metric { "25 cm." } else { "10 in." }
    </p>
  </div>
}

view RollSizes() {
  fn use(size: RollSize) {
    state.change(it => (it.paper.width, it.paper.length) = (size.width, size.length))
  }

  <menus.Menu>
    view label() { "Common roll sizes" <Icon name={icons.chevron_down}/> }
    for size in RollSize.all {
      <menus.MenuItem on.click={use(size)}>{size.label}</menus.MenuItem>
    }
  </menus.Menu>
}

view PatternChoices() {
  live chosen = state.project.paper

  <fieldset>
    <legend>"Neighboring strips match"</legend>
    <Choice
      group="matching"
      title="Straight across"
      detail="The pattern is level on every strip."
      is_chosen={@chosen.matching is :straight}
      on.choose={state.change(it => it.paper.matching = :straight)}
    />
    <Choice
      group="matching"
      title="Half a repeat lower"
      detail="Sold as half drop, offset or “64/32”."
      is_chosen={@chosen.matching is :half_drop}
      on.choose={state.change(it => it.paper.matching = :half_drop)}
    />
  </fieldset>
  <fieldset>
    <legend>"Each roll begins"</legend>
    <Choice
      group="roll-start"
      title="Anywhere in the pattern"
      detail="The safe choice. It allows one repeat a roll."
      is_chosen={@chosen.roll_start is :anywhere}
      on.choose={state.change(it => it.paper.roll_start = :anywhere)}
    />
    <Choice
      group="roll-start"
      title="At the pattern's top"
      detail="Only if the maker promises it."
      is_chosen={@chosen.roll_start is :pattern_top}
      on.choose={state.change(it => it.paper.roll_start = :pattern_top)}
    />
  </fieldset>
}

// Each roll laid out flat, with its cuts and its waste.
import ../rules/estimate { Estimate }
import ../rules/ledger { Fate }
import ../rules/roll { Roll }
import ../rules/stretches { Stretch, Waste, sum_of }
import ../state
import ./fates
import ./picking
import ../rules/units { to_mm }

pub view RollsDrawing(estimate: Estimate) {
  <section class="stack" id="rolls">
    <header>
      <h2>"The rolls, cut by cut"</h2>
      <div class="row note">
        for waste in Waste.all {
          if waste is not :spoiled or estimate.paper.spoiled > 0 {
            <fates.Key fate={:waste(waste)}/>
          }
        }
      </div>
    </header>
    <ol>
      for index, roll in estimate.rolls key index {
        <Unrolled number={index + 1} roll={roll} stretches={estimate.stretches(roll)}/>
      }
    </ol>
    if estimate.short_piece_count() > 0 {
      offcuts = estimate.sources().count(source => source.is_offcut)
      <p class="note">
        "Short pieces that come from offcuts: {offcuts} of {estimate.short_piece_count()}."
      </p>
    }
  </section>
}

// A piece is shown with the same length wherever it's cut.
fn shown_length(stretch: Stretch) -> Int {
  if not stretch.is_waste() { return stretch.length }
  state.units.between(stretch.start, stretch.start + stretch.length)
}

view Unrolled(number: Int, roll: Roll, stretches: [Stretch]) {
  length = roll.paper.length
  sum = sum_of(roll)
  end = stretches[stretches.size - 1]

  <li class="roll">
    <h3>
      "Roll {number}"
      // The cutting list has the other stretches' lengths, for those who can't point at them.
      if end.is_waste() {
        <span class="end">" · {state.units.length(shown_length(end))} left"</span>
      }
    </h3>
    <p class="sum">
      "{sum.cut.with_commas()} cut + {sum.waste.with_commas()} waste = {sum.length.with_commas()} mm"
    </p>
    <div class="paper">
      <svg
        viewBox="{to_mm(roll.phase)} 0 {to_mm(length)} {to_mm(roll.paper.width)}"
        preserveAspectRatio="none"
        aria-hidden="true"
      >
        <rect
          class="papered"
          transform="rotate(-90)"
          x={to_mm(-roll.paper.width)}
          y={to_mm(roll.phase)}
          width={to_mm(roll.paper.width)}
          height={to_mm(length)}
        />
      </svg>
      for index, stretch in stretches key index {
        <DrawnStretch stretch={stretch} roll_length={length}/>
      }
    </div>
  </li>
}

view DrawnStretch(stretch: Stretch, roll_length: Int) {
  percent = 100.0 * F64(stretch.length) / F64(roll_length)
  length = state.units.length(shown_length(stretch))

  match stretch.content {
    :piece(piece) => {
      tip = "{picking.name(piece)}: {length}"
      <button
        class="plain stretch cut"
        style.width="{percent}%"
        aria-label={tip}
        data-tip={tip}
        aria-pressed={picking.is_picked(piece)}
        on.click={picking.toggle(piece)}
      >
        <span class="tag">{piece.label()}<small>" · {length}"</small></span>
      </button>
    }
    :waste(waste) => {
      fate = Fate.waste(waste)
      tip = "{fates.title(fate)}: {length}"
      <div
        class="stretch waste fate-{fates.name(fate)}"
        style.width="{percent}%"
        role="img"
        aria-label={tip}
        data-tip={tip}
      >
        <small>{state.units.number(shown_length(stretch))}</small>
      </div>
    }
  }
}

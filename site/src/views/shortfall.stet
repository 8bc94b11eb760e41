// Sets the sum by area beside the real count, and shows where the rest of the paper goes.
import ../rules/estimate { Estimate }
import ../rules/ledger { Entry, Fate }
import ../state
import ./fates
import ../rules/units { to_mm }

// Past this, the numbers under the bar would run together.
const max_ticks = 20

pub view Shortfall(estimate: Estimate) {
  live by_area = ledger.rolls_by_area(estimate)
  live entries = ledger.entries(estimate).filter(entry => entry.length > 0)

  <section class="stack" id="why">
    <h2>
      if @by_area < estimate.rolls.size {
        "Why dividing by area comes up short"
      } else {
        "Where the paper goes"
      }
    </h2>
    <Division estimate={estimate} by_area={@by_area}/>
    <Bar entries={@entries} rolls={estimate.rolls.size} by_area={@by_area}/>
    <ul>
      for entry in @entries {
        <li>
          <b><fates.Key fate={entry.fate}/></b>
          <span class="reason">{explain(entry.fate, estimate)}</span>
          <span class="distance">{state.units.distance(entry.length)}</span>
          <b class="share">{in_rolls(entry.length, estimate.paper.length)}</b>
        </li>
      }
      <li class="total">
        <b>"All the paper"</b>
        <span class="distance">{state.units.distance(@entries.sum(entry => entry.length))}</span>
        <b class="share">{estimate.rolls.size.with_noun("roll", "rolls")}</b>
      </li>
    </ul>
  </section>
}

fn in_rolls(amount: Int, per_roll: Int) -> Text {
  "{(F64(amount) / F64(per_roll)).to_fixed(2)} rolls"
}

view Division(estimate: Estimate, by_area: Int) {
  (wall, roll) = (estimate.room.area(), estimate.paper.area())

  // "5.00 rolls, so 6" would look like a mistake.
  rounded = in_rolls(wall, roll)
  quotient = if rounded == in_rolls(by_area - 1, 1) { "just over {rounded}" } else { rounded }

  <p>
    <b class="division">
      "{state.units.area(wall)} of wall ÷ {state.units.area(roll)} a roll = {quotient}, so {by_area}."
    </b>
    " That sum takes off every door and window, and spreads the paper like paint. But paper goes up "
    "in whole strips, and most of what's trimmed off can't go anywhere else."
  </p>
}

view Bar(entries: [Entry], rolls: Int, by_area: Int) {
  <div aria-hidden="true">
    <div class="bar">
      for entry in entries {
        <div
          class="fate-{fates.name(entry.fate)}"
          style.flex-grow="{to_mm(entry.length)}"
          data-tip={fates.title(entry.fate)}
        ></div>
      }
    </div>
    if rolls <= max_ticks {
      <div class="ticks">
        for number in 1..=rolls {
          <span class.missed={number > by_area}>
            if number == 1 { "Roll 1" } else { "{number}" }
          </span>
        }
      </div>
    }
  </div>
}

fn explain(fate: Fate, estimate: Estimate) -> Text {
  match fate {
    :on_wall => "This is all that dividing by area counts."
    :cut_away => {
      laps = if estimate.has_laps() { ", and the laps at corners" } else { "" }
      "Parts of strips that lie over a door or a window, or past a wall's edge{laps}."
    }
    :trim => "{state.units.length(estimate.hanging.trim)} at both ends of every piece."
    :waste(:spoiled) =>
      "{state.units.length(estimate.paper.spoiled)} cut off the start of every roll."
    :waste(:lead_in) => "Up to one repeat, since a roll may begin anywhere in the pattern."
    :waste(:matching) => "Skipped before a cut, until the pattern comes round."
    :waste(:short_end) if estimate.whole_strip_count() == 0 =>
      "What's left after each roll's last cut."
    :waste(:short_end) =>
      "Too short for another of the longest whole strips, with the pattern matched."
    :waste(:spare) => "Enough for another strip, so keep it for repairs."
  }
}

// The answer: how many rolls to buy, or why there isn't one.
import ../rules/estimate { Estimate }
import ../rules/ledger
import ../rules/paper { Paper }
import ../rules/roll { TooShort }
import ../rules/slivers { Sliver }
import ../state
import ./wording { series }
import ../rules/units { mm }

// More than this many little rolls would be a blur, and not something to count.
const max_rolls_drawn = 30

pub view Verdict(estimate: Estimate) {
  live rolls = estimate.rolls.size
  live by_area = ledger.rolls_by_area(estimate)
  live narrow = slivers.of(estimate)
  live misfits = state.project.walls.sum(wall => wall.openings.size) - estimate.room.openings.size

  <section class="verdict">
    <div role="status">
      <h2>"Buy {@rolls.with_noun("roll", "rolls")}"</h2>
      <p class="muted">{describe_paper(estimate.paper)}</p>
      <p>{describe_pieces(estimate)}</p>
      if @by_area < @rolls {
        <p>
          "Wall area ÷ roll area says {@by_area}, which is "
          <strong>"{(@rolls - @by_area).with_noun("roll", "rolls")} short."</strong>
        </p>
      } else {
        <p>"This time, wall area ÷ roll area says {@by_area} too."</p>
      }
      if not @narrow.is_empty() { <p class="slivers">{describe_slivers(@narrow)}</p> }
      if @misfits > 0 {
        <p class="warning">
          "This ignores {@misfits.with_noun("opening that doesn't", "openings that don't")} fit."
        </p>
      }
    </div>
    if @rolls <= max_rolls_drawn {
      <div class="shelf" aria-hidden="true">
        for number in 1..=@rolls {
          <LittleRoll
            number={number}
            width={estimate.paper.width / mm}
            is_missed={number > @by_area}
          />
        }
      </div>
    }
  </section>
}

fn describe_paper(paper: Paper) -> Text {
  size = "{state.units.number(paper.width)} × {state.units.length(paper.length)}"
  repeat = state.units.length(paper.repeat)
  pattern = match paper.matching {
    _ if paper.repeat == 0 => "no match"
    :straight => "{repeat} repeat, straight match"
    :half_drop => "{repeat} repeat, half drop"
  }

  "{size}, {pattern}, all from one batch."
}

fn describe_pieces(estimate: Estimate) -> Text {
  whole = estimate.whole_strip_count().with_noun("whole strip", "whole strips")
  short = estimate.short_piece_count()
  pieces = if short == 0 {
    whole
  } else {
    "{whole} and {short.with_noun("short piece", "short pieces")}"
  }

  has_spare = ledger.wasted(estimate, :spare) > 0
  spare = if has_spare { "enough left for a spare strip" } else { "no whole strip to spare" }
  "You'll hang {pieces}, with {spare}."
}

fn describe_slivers(narrow: [Sliver]) -> Text {
  numbers = Set.of(narrow.map(sliver => "{sliver.strip.number}")).keys()
  count = narrow.size.with_noun("sliver", "slivers")
  strips = "{if numbers.size == 1 { "strip" } else { "strips" }} {series(numbers)}"
  "{count} under {state.units.length(slivers.good_width)} wide, in {strips}."
}

view LittleRoll(number: Int, width: Int, is_missed: Bool) {
  <div class="little-roll" class.missed={is_missed}>
    <svg viewBox="{number * width / 4} 0 {width / 4} {width}" preserveAspectRatio="none">
      <rect class="papered" x={number * width / 4} width="100%" height="100%"/>
    </svg>
    "{number}"
  </div>
}

pub view Refusal(too_short: TooShort) {
  live rounded = state.units.length(too_short.needed)
  live length = state.units.length(state.project.paper.length)
  live spoiled = if state.project.paper.spoiled > 0 { ", with what's spoiled" } else { "" }
  live needed = if @rounded == @length { "just over {@rounded}" } else { @rounded }

  <section class="verdict refusal">
    <div role="alert">
      <h2>"These rolls are too short"</h2>
      <p>
        "Strip {too_short.piece.label()} has to come in one piece. With its trim and any pattern "
        "matching it takes {@needed} of roll{@spoiled}, and a roll has only {@length}."
      </p>
      <p>"Check the roll's length and the walls' heights."</p>
    </div>
  </section>
}

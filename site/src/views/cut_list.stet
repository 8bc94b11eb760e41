// The list to take to the pasting table.
import fields
import icons { Icon }

import extra/data_table

import ../rules/estimate { Estimate }
import ../rules/parts { Part }
import ../rules/roll { Cut, Roll }
import ../rules/slivers { Sliver }
import ../rules/strips { Strip }
import ../state
import ./wording { series }

// `skip` is the waste since what this piece `follows` on its roll, which is another piece or the
// spoiled start. `place` is where it comes in the order of hanging.
data Line {
  roll: Int,
  place: Int,
  label: Text,
  follows: Text?,
  skip: Int,
  is_skip_exact: Bool,
  length: Int,
  phase: Int,
  notes: Text,
  sliver_marks: List<Text>,
}

Line is fields.Fields

const columns = [
  data_table.column("place", "Piece"),
  data_table.column("roll", "Roll"),
  data_table.column("skip", "Skip", sortable: false),
  data_table.column("length", "Then cut"),
  data_table.column("phase", "Starts into pattern", sortable: false),
  data_table.column("notes", "Notes", sortable: false, cell_class: "wrap"),
]

pub view CutList(estimate: Estimate) {
  // The whole list is one page, so that it can be read straight through and printed.
  var query = data_table.Query { page_size: 100_000 }

  live shown_columns =
    columns.filter(column => column.field != "phase" or estimate.paper.repeat > 0)
  live table = data_table.table(
    lines(estimate),
    line => line.label,
    @shown_columns,
    query: @query,
    default_sort: "roll",
    on.query: @query = value,
  )
  live is_in_cutting_order = @table.sorts.all(sort => sort.field == "roll")

  <section class="stack" id="cuts">
    <header>
      <h2>"The cutting list"</h2>
      <button on.click={Window.print()}><Icon name={icons.printer}/>"Print the plan"</button>
    </header>
    if estimate.paper.spoiled > 0 {
      <p class="note">
        <strong>"Cut {across(0, estimate.paper.spoiled)} off each roll first,"</strong>
        " since its start is spoiled. Each roll's first “Skip” is measured from that cut."
      </p>
    }
    if estimate.paper.repeat > 0 {
      <p class="note">
        if estimate.paper.roll_start is :anywhere {
          "Choose one point of the pattern to call its top. On each roll, skip to where the first "
          "piece starts in the pattern, and measure on from there. "
        }
        "Check each piece against its neighbor before you cut, and write its number on the back."
      </p>
    }
    if estimate.has_laps() {
      <p class="note">
        "A slit strip's parts are given from the left. Run the paper "
        "{across(0, estimate.hanging.lap())} past each corner, and hang the rest from the corner, "
        "over that lap."
      </p>
    }
    <data_table.Table table={@table} label="Cuts" class="cuts">
      view cell(line, field) {
        {cell_text(line, field, @is_in_cutting_order)}
        if field == "notes" {
          for index, text in line.sliver_marks key index {
            " " <span class="badge danger">{text}</span>
          }
        }
      }
    </data_table.Table>
  </section>
}

fn cell_text(line: Line, field: Str, is_in_cutting_order: Bool) -> Text {
  match field {
    "place" => line.label
    "roll" => "{line.roll}"
    "skip" => skip_text(line, is_in_cutting_order)
    "length" => state.units.length(line.length)
    "phase" => state.units.length(line.phase)
    else => line.notes
  }
}

// In any other order, the row above isn't the cut that the skip is measured from.
fn skip_text(line: Line, is_in_cutting_order: Bool) -> Text {
  length = state.units.length(line.skip)
  skip = if line.is_skip_exact { length } else { "up to {length}" }
  match line.follows {
    _ if is_in_cutting_order => skip
    some(label) => "{skip} after {label}"
    none => "{skip} from the start"
  }
}

fn lines(estimate: Estimate) -> List<Line> {
  narrow = slivers.of(estimate)
  var all = List<Line>()
  for index, roll in estimate.rolls {
    var used: Int = roll.paper.spoiled
    var follows: Text? = if used > 0 { "the spoiled start" } else { none }
    for turn, cut in roll.cuts {
      all.push(Line {
        roll: index + 1,
        place: estimate.pieces.find(cut.piece) else panic("only the room's pieces are cut"),
        label: cut.piece.label(),
        follows,
        skip: state.units.between(used, cut.start),
        is_skip_exact: turn > 0 or roll.paper.lead_in() == 0,
        length: cut.piece.length,
        phase: cut.piece.phase,
        notes: notes(estimate, roll, cut),
        sliver_marks: narrow.filter(sliver => sliver.strip == cut.piece.strip).map(mark),
      })

      used = cut.end()
      follows = cut.piece.label()
    }
  }

  all
}

fn notes(estimate: Estimate, roll: Roll, cut: Cut) -> Text {
  strip = cut.piece.strip
  var walls = List<Text>()
  for index, wall in estimate.run.walls {
    if wall.left < strip.right and strip.left < wall.right { walls.push("{index + 1}") }
  }

  var text = if walls.size == 1 { "Wall {walls[0]}" } else { "Walls {walls.join(" and ")}" }
  is_narrowed = strip.width() < roll.paper.width
  if is_narrowed { text += ", {slitting(strip, roll.paper.width)}" }
  parts = estimate.slit_parts(strip)
  if parts.size > 1 {
    text += ", {if is_narrowed { "then" } else { "slit" }} into {series(parts.map(width_of))}"
  }

  if estimate.is_from_offcut(roll, cut) { text += ", from an offcut" }
  text
}

// The side matters, since only an edge that isn't slit matches its neighbor.
fn slitting(strip: Strip, roll_width: Int) -> Text {
  (left, right) = (strip.inset, strip.inset + strip.width())
  var sides = List<Text>()
  if left > 0 { sides.push("{across(0, left)} off the left") }
  if right < roll_width { sides.push("{across(right, roll_width)} off the right") }
  "slit to {across(left, right)} (take {sides.join(" and ")})"
}

fn width_of(part: Part) -> Text { across(part.inset, part.inset + part.width()) }

// A strip's notes already give its width, but not that of a part that's folded round a corner.
fn mark(sliver: Sliver) -> Text {
  if sliver.part.width() == sliver.strip.width() {
    "Sliver"
  } else {
    "Sliver of {width_of(sliver.part)}"
  }
}

// Mixed units can leave a sliver, and "slit to 0 in" would look like a strip that isn't needed.
fn across(from: Int, to: Int) -> Text {
  width = state.units.between(from, to)
  if width == 0 {
    "under {state.units.length(state.units.step)}"
  } else {
    state.units.length(width)
  }
}

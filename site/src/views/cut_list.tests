import test_tabs { BrowserTab, open_tab }

import ../rules/estimate { Estimate }
import ../rules/paper { Hanging, Paper }
import ../rules/project { Project }
import ../rules/room { Wall }
import ../rules/samples { bare_room, random_project, spoiled_project, study }
import ../rules/units { Units, mm }
import ./listed { Row, row_texts }
import ./steps { answer, enter, on_tape, open_study, open_with }

with test_tabs

test "the list has each cut in order, with what to skip before it" {
  tab = open_study()
  expect listed.headings(tab)
    == ["Piece", "Roll", "Skip", "Then cut", "Starts into pattern", "Notes"]
  expect row_texts(tab) == [
    "1 | 1 | 0 cm | 250 cm | 0 cm | Wall 1",
    "3 | 1 | 70 cm | 250 cm | 0 cm | Wall 1",
    "4 | 1 | 70 cm | 250 cm | 0 cm | Wall 2",
    "5a | 1 | 70 cm | 40 cm | 0 cm | Wall 2, from an offcut",
    "6 | 2 | 0 cm | 250 cm | 0 cm | Wall 2, slit to 40 cm (take 10 cm off the right)",
    "5b | 2 | 60 cm | 100 cm | 70 cm | Wall 2",
    "2a | 2 | 70 cm | 50 cm | 0 cm | Wall 1",
  ]
}

test "on a roll that may begin anywhere, only the first skip is uncertain" {
  tab = open_study()
  tab.click("Anywhere in the pattern")
  expect row_texts(tab)[..2]
    == ["1 | 1 | up to 80 cm | 250 cm | 0 cm | Wall 1", "3 | 1 | 70 cm | 250 cm | 0 cm | Wall 1"]
}

test "plain paper has no column for the pattern, and a corner's strip names both walls" {
  tab = open_study()
  enter(tab, "Pattern repeat", "0")
  enter(tab, "Roll width", "100")
  expect listed.headings(tab) == ["Piece", "Roll", "Skip", "Then cut", "Notes"]
  expect row_texts(tab)[1] == "2 | 1 | 0 cm | 250 cm | Walls 1 and 2"
}

test "the list can be put in the order of hanging" {
  tab = open_study()
  listed.sort_by(tab, "Piece")
  expect listed.rows(tab).map(row => row.piece).join(" ") == "1 2a 3 4 5a 5b 6"
}

test "in the order of hanging, a skip says where it's measured from" {
  // 2a is listed first of roll 2's pieces, but is cut last.
  tab = open_study()
  listed.sort_by(tab, "Piece")
  expect row_texts(tab)[..2] == [
    "1 | 1 | 0 cm from the start | 250 cm | 0 cm | Wall 1",
    "2a | 2 | 70 cm after 5b | 50 cm | 0 cm | Wall 1",
  ]
}

const spoiled_study = Project { ..study, paper: Paper { ..study.paper, spoiled: 250 * mm } }

test "a roll's first skip is measured from where its spoiled start is cut off" {
  tab = open_with(spoiled_study)
  expect row_texts(tab)[..2]
    == ["1 | 1 | 55 cm | 250 cm | 0 cm | Wall 1", "3 | 1 | 70 cm | 250 cm | 0 cm | Wall 1"]

  for button in ["Wallpaper", "Anywhere in the pattern"] { tab.click(button) }
  expect row_texts(tab)[..2]
    == ["1 | 1 | up to 80 cm | 250 cm | 0 cm | Wall 1", "3 | 1 | 70 cm | 250 cm | 0 cm | Wall 1"]

  listed.sort_by(tab, "Piece")
  expect row_texts(tab)[0] == "1 | 1 | up to 80 cm after the spoiled start | 250 cm | 0 cm | Wall 1"
  tab.resize(390, 800)
  expect listed.fits_in(tab, 390.0)
}

test "the note to cut off the spoiled start comes first, and is printed" {
  tab = open_with(spoiled_study)
  tab.set_printing(true)
  note = "Cut 25 cm off each roll first, since its start is spoiled. "
    + "Each roll's first “Skip” is measured from that cut."
  expect tab.is_visible(note) and listed.advice(tab)[0] == note
}

// How much the note above the list says to cut off each roll first.
fn cut_off_first(tab: BrowserTab) -> Int {
  note = listed.advice(tab).first_where(it => it.starts_with("Cut ")) else return 0
  length_in(note.cut_text(" off each roll").0.replace("Cut ", ""))
}

fn length_in(cell: Str) -> Int {
  Units.metric.read(cell.strip_prefix("up to ") else cell) else panic("{cell} isn't a length")
}

test "in other rooms too, following the list makes just the cuts that were planned" {
  seed = each(0..18)
  project = if seed < 12 { random_project(seed) } else { spoiled_project(seed) }
  (plan, tab) = (Estimate(project), open_with(project))
  expect answer(tab).starts_with("Buy {plan.rolls.size} roll")

  rows = listed.rows(tab)
  expect rows.size == plan.pieces.size
  expect rows.all(row => (row.phase is none) == (project.paper.repeat == 0))
  for index, roll in plan.rolls {
    var unrolled = cut_off_first(tab), made = List<(Text, Int, Int, Int)>()
    for row in rows.filter(it => it.roll == "{index + 1}") {
      (start, length) = (unrolled + length_in(row.skip), length_in(row.length))
      made.push((row.piece, start, length, row.phase.map(it => length_in(it)) else 0))
      unrolled = start + length
    }

    expect made == roll.cuts.map(
      it => (it.piece.label(), on_tape(it.start), it.piece.length, on_tape(it.piece.phase))
    )
  }
}

// Where someone who follows the list starts this row's cut. Unless she's told otherwise, she
// measures from the last cut that's listed above it for the same roll.
fn start_of(rows: [Row], index: Size) -> Int {
  Row { roll, skip: cell, .. } = rows[index]
  if cell.strip_suffix(" from the start") is some(first_skip) { return length_in(first_skip) }

  (skip, after) = cell.cut_text(" after ")
  found = match after {
    some(label) => rows.find_where(other => other.piece == label and other.roll == roll)
    none => rows[..index].find_last_where(other => other.roll == roll)
  }

  previous = found else return length_in(skip)
  start_of(rows, previous) + length_in(rows[previous].length) + length_in(skip)
}

test "however the list is sorted, following it starts each cut where it was planned" {
  project = random_project(each(0..12))
  (sources, tab) = (Estimate(project).sources(), open_with(project))
  for heading in listed.orders(tab) {
    for _ in 0..2 {
      listed.sort_by(tab, heading)
      rows = listed.rows(tab)
      for source in sources {
        index = rows.find_where(row => row.piece == source.cut.piece.label())
        expect index.map(it => start_of(rows, it)) == on_tape(source.cut.start)
      }
    }
  }
}

test "a strip that's cut short at the room's end is slit on its right" {
  expect open_study().is_visible("Wall 2, slit to 40 cm (take 10 cm off the right)")
}

// How much the notes say to take off this side.
fn taken_off(notes: Str, side: Str) -> Int {
  (before, some(_)) = notes.cut_text(" cm off the {side}") else return 0
  length_in(before.cut_last(' ').1 else before)
}

test "slitting as the list says leaves just the part of the paper that was planned" {
  project = random_project(each(0..12))
  (plan, tab) = (Estimate(project), open_with(project))
  notes = listed.notes(tab)
  kept = notes.map(it => (taken_off(it, "left"), project.paper.width - taken_off(it, "right")))
  strips = plan.rolls.flat_map(roll => roll.pieces()).map(piece => piece.strip)
  expect kept == strips.map(strip => (on_tape(strip.inset), on_tape(strip.inset + strip.width())))
}

test "a narrowed first strip that a corner cuts short is told to lose both sides" {
  walls = [Wall { width: 150 * mm, height: 2400 * mm }]
  tab = open_with(Project { ..study, walls, hanging: Hanging { first_strip_percent: 40 } })
  expect tab.is_visible("Wall 1, slit to 15 cm (take 30 cm off the left and 5 cm off the right)")
}

test "on a phone, the whole list can be read without scrolling sideways" {
  tab = open_tab("/")
  tab.resize(390, 800)
  expect tab.is_visible("Wall 4, slit to 15 cm (take 38 cm off the right)")
  expect listed.cell_count(tab) == 29 * 6 and listed.fits_in(tab, 390.0)
}

test "on a phone, the longest notes and skips fit too" {
  hanging = Hanging { overlap: 21 * mm, first_strip_percent: 99 }
  tab = open_with(Project { ..bare_room([50, 51, 52, 53, 54, 900]), paper: study.paper, hanging })
  tab.click("Inches")
  listed.sort_by(tab, "Piece")
  tab.resize(390, 800)
  expect listed.sliver_marks(tab).size == 5 and listed.fits_in(tab, 390.0)
}

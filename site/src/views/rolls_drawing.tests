import test_tabs { css, open_tab }

import ../rules/estimate { Estimate }
import ../rules/samples { random_project }
import ../rules/units { Units, mm }
import ./listed
import ./steps { on_tape, open_study, open_with, stretches_on }
import ../rules/paper { Paper }
import ../rules/project { Project }
import ../rules/room { Opening, Wall }

with test_tabs

test "each roll shows its cuts and waste, and they add up" {
  tab = open_study()
  expect stretches_on(tab, 1) == [
    "Strip 1: 250 cm", "Matching: 70 cm", "Strip 3: 250 cm", "Matching: 70 cm", "Strip 4: 250 cm",
    "Matching: 70 cm", "Piece 5a: 40 cm",
  ]
  expect stretches_on(tab, 2) == [
    "Strip 6: 250 cm", "Matching: 60 cm", "Piece 5b: 100 cm", "Matching: 70 cm", "Piece 2a: 50 cm",
    "Spare: 470 cm",
  ]
  expect tab.texts(css(".roll .sum"))
    == ["7,900 cut + 2,100 waste = 10,000 mm", "4,000 cut + 6,000 waste = 10,000 mm"]
  expect tab.is_visible("Short pieces that come from offcuts: 1 of 3.")
}

test "a cut is drawn where it lies on the roll" {
  tab = open_study()
  roll = tab.bounding_box(css(".roll:nth-child(2) .paper"))
  cut = tab.bounding_box("Piece 5b: 100 cm")
  expect ((cut.x - roll.x) / roll.width).to_fixed(3) == "0.310"
  expect (cut.width / roll.width).to_fixed(3) == "0.100"
}

test "a piece that's picked on its roll is picked on the wall, and the other way round" {
  tab = open_study()
  tab.click("Piece 5a: 40 cm")
  expect tab.texts(css("#room .number.picked")) == ["5a"]
  expect tab.texts(css(".caption")) == ["Piece 5a: 40 cm from an offcut of roll 1"]

  tab.click(css("#room .hung[data-tip^='Strip 6']"))
  expect tab.name_of(css(".cut[aria-pressed=true]")) == "Strip 6: 250 cm"
  expect tab.texts(css(".caption")) == ["Strip 6: 250 cm from roll 2"]

  tab.click("Strip 6: 250 cm")
  expect tab.count(css("#room .number.picked")) == 0
}

test "a roll's pattern is drawn from the point where its first piece needs it" {
  // Roll 2 opens with strip 6, which starts half a repeat in.
  tab = open_study()
  tab.click("Half a repeat lower")
  tab.click("Anywhere in the pattern")
  expect stretches_on(tab, 2)[..2] == ["Finding the pattern: 80 cm", "Strip 6: 250 cm"]
  expect tab.attribute(css(".roll:nth-child(2) svg"), "viewBox") == "400 0 10000 500"
}

test "in other rooms too, the lengths shown on a roll add up to it, to the millimeter" {
  project = random_project(each(0..12))
  (plan, tab, length) = (Estimate(project), open_with(project), project.paper.length)
  sums = tab.texts(css(".roll .sum"))
  expect sums.size == plan.rolls.size
  for index, roll in plan.rolls {
    shown = stretches_on(tab, index + 1).filter_map(name => Units.metric.read(try name.cut(':').1))
    marked = plan.stretches(roll).map(it => on_tape(it.start + it.length) - on_tape(it.start))
    expect shown == marked and shown.sum() == length
    cut = roll.pieces().sum(piece => piece.length)
    expect sums[index].replace(",", "")
      == "{cut / mm} cut + {(length - cut) / mm} waste = {length / mm} mm"
  }
}

test "a roll's end is given in words, since it may be too narrow to hold its number" {
  expect open_tab("/").has_text(css(".roll:nth-child(2) h3"), "22 cm")
}

test "every length in a roll's tooltips can be read without a pointer" {
  tab = open_with(random_project(each(0..12)))
  rows = listed.rows(tab)
  for index, heading in tab.texts(css(".roll h3")) {
    cells = rows.filter(row => row.roll == "{index + 1}").map(row => "{row.skip} {row.length}")
    written = "{heading} {cells.join(" ")}"
    lengths = stretches_on(tab, index + 1).map(tip => "{tip.cut(':').1 else tip}")
    expect lengths.filter(length => not written.contains(length)) == []
  }
}

test "a roll with no whole strip has no offcuts" {
  window = Opening { kind: :window, left: 0, sill: 900 * mm, width: 1000 * mm, height: 1200 * mm }
  walls = [Wall { width: 1000 * mm, height: 2400 * mm, openings: [window] }]
  tab = open_with(Project { walls, paper: Paper { width: 500 * mm, length: 5000 * mm } })
  expect tab.count(css(".roll")) == 1
  expect stretches_on(tab, 1)[..4]
    == ["Piece 1b: 100 cm", "Piece 2b: 100 cm", "Piece 1a: 40 cm", "Piece 2a: 40 cm"]
  expect tab.is_visible("Short pieces that come from offcuts: 0 of 4.")
  expect listed.notes(tab) == List.filled(4, "Wall 1")
}

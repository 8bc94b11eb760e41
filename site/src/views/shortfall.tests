import test_tabs { css, open_tab }

import ./listed
import ./steps { answer, breakdown, enter, open_example, open_study, open_with, start_from }
import ../rules/paper { Hanging, Paper }
import ../rules/project { Project }
import ../rules/room { Opening, Wall }
import ../rules/samples { bare_room }
import ../rules/units { mm }

with test_tabs

test "the sum by area, and the paper that it leaves out, are as worked by hand" {
  tab = open_study()
  expect tab.texts(css(".division")) == ["4.16 m² of wall ÷ 5.00 m² a roll = 0.83 rolls, so 1."]
  expect breakdown(tab) == [
    "On the wall | 8.320 m | 0.83 rolls",
    "Cut away | 2.880 m | 0.29 rolls",
    "Trim | 0.700 m | 0.07 rolls",
    "Matching | 3.400 m | 0.34 rolls",
    "Spare | 4.700 m | 0.47 rolls",
    "All the paper | 20.000 m | 2 rolls",
  ]
  tab.click("Inches")
  expect tab.texts(css(".division")) == ["44.8 ft² of wall ÷ 53.8 ft² a roll = 0.83 rolls, so 1."]
}

test "a sum that's barely over a whole roll says so" {
  tab = open_study()
  enter(tab, "Roll length", "831")
  expect tab.has_text(css(".division"), "= just over 1.00 rolls, so 2.")
}

test "the bar is drawn to scale" {
  tab = open_study()
  whole = tab.bounding_box(css("#why .bar")).width
  meters =
    tab.bounding_boxes(css("#why .bar div")).map(box => (20.0 * box.width / whole).to_fixed(1))
  expect meters == ["8.3", "2.9", "0.7", "3.4", "4.7"]
  expect tab.texts(css(".ticks .missed")) == ["2"]
}

test "the bar's rolls are numbered if there are no more than 20" {
  (last_wall, rolls, numbers) = each((2400, 20, 20), (2401, 21, 0))
  tab = open_with(bare_room([20_000, 20_000, last_wall]))
  expect answer(tab) == "Buy {rolls} rolls" and tab.count(css("#why .ticks span")) == numbers
}

test "little rolls are drawn by the answer if there are no more than 30" {
  (last_wall, rolls, little) = each((3600, 30, 30), (3601, 31, 0))
  tab = open_with(bare_room([20_000, 20_000, 20_000, last_wall]))
  expect answer(tab) == "Buy {rolls} rolls" and tab.count(css(".little-roll")) == little
  expect tab.count(css("#rolls .roll")) == rolls
}

test "where area gives the right count, the page doesn't say that it comes up short" {
  tab = open_example("Four bare walls")
  expect tab.texts(css("#why h2")) == ["Where the paper goes"]
  expect not tab.has_text(css("main"), "Stop after")

  start_from(tab, "A bedroom")
  expect tab.texts(css("#why h2")) == ["Why dividing by area comes up short"]
  expect tab.has_text(css("main"), "Stop after")
}

test "the room can be shown with only the rolls that area asks for" {
  tab = open_study()
  expect tab.count(css("#room .bare")) == 0
  tab.click("Stop after 1 roll")
  expect tab.texts(css("#room .number.bare")) == ["2a", "5b", "6"]
  expect tab.count(css("#room .papered")) == 4
}

test "the answer says whether there's a strip to spare" {
  expect open_tab("/", browser: "other").has_text(css(".verdict"), "with no whole strip to spare.")
  expect open_study().has_text(css(".verdict"), "with enough left for a spare strip.")
}

test "a roll's end isn't spare if it could give a strip for the lower wall alone" {
  walls = [Wall { width: 500 * mm, height: 2400 * mm }, Wall { width: 500 * mm, height: 1000 * mm }]
  tab = open_with(Project { walls, paper: Paper { width: 500 * mm, length: 5000 * mm } })
  expect answer(tab) == "Buy 1 roll"
  expect listed.lengths(tab) == ["250 cm", "110 cm"]
  expect breakdown(tab) == [
    "On the wall | 3.400 m | 0.68 rolls",
    "Trim | 0.200 m | 0.04 rolls",
    "Roll ends | 1.400 m | 0.28 rolls",
    "All the paper | 5.000 m | 1 roll",
  ]
}

test "what's said of the roll ends is true, even of a room with no whole strips" {
  door = Opening { kind: :door, left: 0, width: 500 * mm, height: 2000 * mm }
  (doors, reason) = each(
    (0, "Too short for another of the longest whole strips, with the pattern matched."),
    (1, "What's left after each roll's last cut."),
  )
  walls = [Wall { width: 500 * mm, height: 2400 * mm, openings: List.filled(doors, door) }]
  tab = open_with(Project { walls, paper: Paper { width: 500 * mm, length: 4000 * mm } })
  expect tab.texts(css("#why .reason")).last() == some(reason)
}

test "a spare strip is promised only once one of the longest would fit" {
  (length, promise, row) = each(
    (10_050, "no whole strip to spare", "Roll ends | 1.550 m | 0.15 rolls"),
    (10_999, "no whole strip to spare", "Roll ends | 2.499 m | 0.23 rolls"),
    (11_000, "enough left for a spare strip", "Spare | 2.500 m | 0.23 rolls"),
  )
  tab = open_with(Project {
    walls: [
      Wall { width: 1590 * mm, height: 2400 * mm },
      Wall { width: 530 * mm, height: 900 * mm },
    ],
    paper: Paper { width: 530 * mm, length: length * mm },
    hanging: Hanging { corners: :fresh_strip },
  })

  expect answer(tab) == "Buy 1 roll" and tab.has_text(css(".verdict"), "with {promise}.")
  expect breakdown(tab).filter(it => it.starts_with("Roll ends") or it.starts_with("Spare"))
    == [row]
}

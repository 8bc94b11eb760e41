import test_tabs { css, open_blank_tab, open_tab }

import ./rules/paper { Paper }
import ./rules/project { Project }
import ./rules/room { Opening, Wall }
import ./views/listed
import ./views/steps { answer, enter, open_example, open_with }
import ./rules/units { mm }

with test_tabs

test "the first screen answers for an example bedroom" {
  // 13.4 m of wall takes 26 strips, of which openings spare four. A roll gives three.
  tab = open_tab("/")
  expect tab.texts(css(".verdict h2, .verdict p")) == [
    "Buy 8 rolls",
    "53 × 1005 cm, 64 cm repeat, half drop, all from one batch.",
    "You'll hang 22 whole strips and 7 short pieces, with no whole strip to spare.",
    "Wall area ÷ roll area says 6, which is 2 rolls short.",
  ]
  expect tab.texts(css(".little-roll.missed")) == ["7", "8"]
  expect tab.texts(css("#room .number")).join(" ")
    == "1 2a 3 4 5 6 7 8 9 10 11 12 13 14 15 16a 16b 17a 17b 18 19 20 21 22 23a 23b 24 25 26"
}

test "the example in README.md runs as it's shown" {
  tab = open_example("One feature wall")
  enter(tab, "Wall 1 width", "260")
  enter(tab, "Wall 1 height", "240")
  tab.click("Add a door to Wall 1")
  expect (tab.value("Wall 1 door width"), tab.value("Wall 1 door height")) == ("86", "205")
  enter(tab, "Wall 1 door from left corner", "40")
  tab.click("Wallpaper")
  enter(tab, "Pattern repeat", "64")
  expect tab.texts(css(".verdict h2, .verdict p")) == [
    "Buy 2 rolls",
    "53 × 1005 cm, 64 cm repeat, straight match, all from one batch.",
    "You'll hang 4 whole strips and 1 short piece, with enough left for a spare strip.",
    "Wall area ÷ roll area says 1, which is 1 roll short.",
  ]
  expect listed.row_texts(tab) == [
    "1 | 1 | up to 64 cm | 250 cm | 0 cm | Wall 1",
    "3 | 1 | 6 cm | 250 cm | 0 cm | Wall 1",
    "4 | 1 | 6 cm | 250 cm | 0 cm | Wall 1",
    "2a | 1 | 6 cm | 45 cm | 0 cm | Wall 1, from an offcut",
    "5 | 2 | up to 64 cm | 250 cm | 0 cm | Wall 1, slit to 48 cm (take 5 cm off the right)",
  ]
}

test "the page fits a phone, where the count stays in sight beside the fields" {
  tab = open_blank_tab()
  tab.resize(360, 740)
  tab.visit("/")
  expect not tab.overflows_horizontally(css("html"))
  expect tab.bounding_boxes(css("#room .hung"))[0].width > 25.0

  tab.focus("Wall 2 width")
  count = tab.bounding_box(css(".running-count", text: "8 rolls"))
  expect 0.0 < count.y < 740.0 - count.height
}

test "a wall that's all door needs no rolls" {
  door = Opening { kind: :door, left: 0, width: 900 * mm, height: 2000 * mm }
  wall = Wall { width: 900 * mm, height: 2000 * mm, openings: [door] }
  tab = open_with(Project { walls: [wall], paper: Paper { width: 530 * mm, length: 10_050 * mm } })
  expect answer(tab) == "Buy 0 rolls" and tab.count(css(".roll")) == 0
}

test "the longest room, in the narrowest paper, is planned and drawn" {
  set_time_limit(120s)
  walls = List.filled(12, Wall { width: 20_000 * mm, height: 2400 * mm })
  tab = open_with(Project {
    walls,
    paper: Paper { width: 250 * mm, length: 10_050 * mm, repeat: 640 * mm },
  })

  expect answer(tab) == "Buy 320 rolls"
  expect listed.rows(tab).size == 960
}

test "clicking and typing at random breaks nothing" {
  set_time_limit(120s)
  tab = open_tab("/")
  tab.run_random_steps(150)
  expect tab.count(css(".verdict")) == 1
}

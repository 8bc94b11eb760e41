import test_tabs { BrowserTab, css, open_tab }

import ../rules/project { Project }
import ../rules/room { Opening, Wall }
import ../rules/samples { bare_room }
import ../rules/units { mm }
import ./listed
import ./steps { answer, breakdown, copy_link, enter, open_with, stretches_on }

with test_tabs

const field = "Spoiled at each roll's start"

fn open_paper_tab(project: Project) -> BrowserTab {
  tab = open_with(project)
  tab.click("Wallpaper")
  tab
}

fn open_four_bare_walls() -> BrowserTab {
  tab = open_tab("/")
  for button in ["Start from", "Four bare walls", "Wallpaper"] { tab.click(button) }
  tab
}

// The door leaves piece 1a, which is cut 30 cm long. The other four strips are 240.
fn open_door_wall() -> BrowserTab {
  door = Opening { kind: :door, left: 0, width: 600 * mm, height: 2100 * mm }
  wall = Wall { width: 2650 * mm, height: 2300 * mm, openings: [door] }
  open_paper_tab(Project { ..bare_room([2650]), walls: [wall] })
}

fn key(tab: BrowserTab) -> List<Text> { tab.texts(css("#rolls header .row > span")) }

test "a roll gives four strips until more than 5 cm is spoiled, and the count by area stays" {
  tab = open_four_bare_walls()
  expect (tab.value(field), answer(tab)) == ("0", "Buy 6 rolls")
  expect listed.lengths(tab) == List.filled(23, "250 cm")
  expect tab.has_text(css("aside"), "One turn is about 25 cm.")
  by_area = tab.texts(css(".division"))
  expect by_area == ["28.80 m² of wall ÷ 5.33 m² a roll = 5.41 rolls, so 6."]

  enter(tab, field, "5")
  expect answer(tab) == "Buy 6 rolls" and tab.texts(css(".division")) == by_area
  expect breakdown(tab).has("Spoiled | 0.300 m | 0.03 rolls")

  enter(tab, field, "5.1")
  expect answer(tab) == "Buy 8 rolls" and tab.texts(css(".division")) == by_area
  expect breakdown(tab).has("Spoiled | 0.408 m | 0.04 rolls")
  expect tab.is_visible("5.1 cm cut off the start of every roll.")
  expect tab.value("Roll length") == "1005"
}

test "a spoiled length that's over 100 cm, or negative, is refused" {
  tab = open_four_bare_walls()
  enter(tab, field, "100.1")
  expect tab.is_visible("{field} can't be “100.1”. Enter 0 to 100 cm.")
  enter(tab, field, "-1")
  expect tab.has_text(css(".toasts"), "{field} can't be “-1”.") and tab.value(field) == "0"
  enter(tab, field, "100")
  expect tab.value(field) == "100" and stretches_on(tab, 8)[0] == "Spoiled: 100 cm"

  tab.click("Inches")
  enter(tab, field, "40")
  expect tab.is_visible("{field} can't be “40”. Enter 0 to 39 in.")
}

test "the spoiled paper is drawn first, and has a key, a row and a note, until it's undone" {
  tab = open_paper_tab(bare_room([1590]))
  enter(tab, field, "30")
  expect answer(tab) == "Buy 1 roll"
  expect stretches_on(tab, 1) == [
    "Spoiled: 30 cm", "Strip 1: 250 cm", "Strip 2: 250 cm", "Strip 3: 250 cm", "Roll ends: 225 cm",
  ]
  expect tab.texts(css(".roll .end, .roll .sum"))
    == ["· 225 cm left", "7,500 cut + 2,550 waste = 10,050 mm"]
  expect key(tab) == ["Spoiled", "Finding the pattern", "Matching", "Roll ends", "Spare"]
  expect breakdown(tab) == [
    "On the wall | 7.200 m | 0.72 rolls",
    "Trim | 0.300 m | 0.03 rolls",
    "Spoiled | 0.300 m | 0.03 rolls",
    "Roll ends | 2.250 m | 0.22 rolls",
    "All the paper | 10.050 m | 1 roll",
  ]
  expect listed.advice(tab)[0].starts_with("Cut 30 cm off each roll first,")
  expect listed.skips(tab) == ["0 cm", "0 cm", "0 cm"]

  tab.click("Undo")
  expect tab.value(field) == "0" and tab.texts(css(".roll .end")) == ["· 255 cm left"]
  expect key(tab) == ["Finding the pattern", "Matching", "Roll ends", "Spare"]
  expect not tab.texts(css("main")).join(" ").lower_ascii().contains("spoiled")
}

test "a short piece isn't cut from the spoiled paper, even if it would fit there" {
  tab = open_door_wall()
  enter(tab, field, "15")
  expect answer(tab) == "Buy 1 roll" and tab.count(css(".roll .end")) == 0
  expect listed.lengths(tab) == ["240 cm", "240 cm", "240 cm", "240 cm", "30 cm"]
  expect stretches_on(tab, 1).last() == "Piece 1a: 30 cm"

  enter(tab, field, "30")
  expect answer(tab) == "Buy 2 rolls"
  expect stretches_on(tab, 2)[..2] == ["Spoiled: 30 cm", "Piece 1a: 30 cm"]
}

test "in inches, a sixteenth more spoiled takes another roll" {
  tab = open_with(bare_room([1000]))
  tab.click("Inches")
  enter(tab, "Wall 1 width", "82")
  enter(tab, "Wall 1 height", "94")
  tab.click("Hanging")
  enter(tab, "Trim at each end", "2")
  tab.click("Wallpaper")
  enter(tab, "Roll width", "20 1/2")
  enter(tab, "Roll length", "396")
  expect tab.has_text(css("aside"), "One turn is about 10 in.")

  enter(tab, field, "4")
  expect answer(tab) == "Buy 1 roll" and listed.lengths(tab) == List.filled(4, "98 in")
  enter(tab, field, "4 1/16")
  expect answer(tab) == "Buy 2 rolls" and stretches_on(tab, 2)[0] == "Spoiled: 4 1/16 in"
}

test "a roll that's too short counts what's spoiled, and a common size leaves that as it is" {
  tab = open_paper_tab(bare_room([1000]))
  enter(tab, "Roll length", "270")
  enter(tab, field, "20")
  expect answer(tab) == "Buy 2 rolls"

  enter(tab, field, "21")
  expect answer(tab) == "These rolls are too short"
  expect tab.has_text(
    css(".refusal"),
    "it takes 271 cm of roll, with what's spoiled, and a roll has only 270 cm.",
  )

  tab.click("Common roll sizes")
  tab.click("European, 53 cm × 10.05 m")
  expect (answer(tab), tab.value(field)) == ("Buy 1 roll", "21")
}

test "the spoiled length outlasts a reload, and goes in a link" {
  tab = open_door_wall()
  enter(tab, field, "30")
  tab.reload()
  friend = open_tab(copy_link(tab), browser: "friend")
  friend.click("Open it")
  for opened in [tab, friend] {
    opened.click("Wallpaper")
    expect (answer(opened), opened.value(field)) == ("Buy 2 rolls", "30")
  }
}

// Rooms that are measured in inches, and whose plans turn on less than a millimeter.
import test_tabs { BrowserTab, css, open_tab }

import ./views/listed
import ./views/steps { answer, copy_link, enter, saved_project, strip_numbers }
import ./rules/units { inch }

with test_tabs

// One bare wall with 2 in of trim. The match is straight, and a roll may begin anywhere.
fn open_wall(size: (Str, Str), roll: (Str, Str), repeat: Str = "0") -> BrowserTab {
  tab = open_tab("/")
  for button in ["Start from", "One feature wall", "Inches"] { tab.click(button) }
  enter(tab, "Wall 1 width", size.0)
  enter(tab, "Wall 1 height", size.1)
  tab.click("Hanging")
  enter(tab, "Trim at each end", "2")
  tab.click("Wallpaper")
  enter(tab, "Roll width", roll.0)
  enter(tab, "Roll length", roll.1)
  enter(tab, "Pattern repeat", repeat)
  tab
}

// A strip is 124 in, which is 1/4 in more than 15 repeats.
fn open_ten_foot_wall() -> BrowserTab {
  open_wall(("12 ft", "10 ft"), ("20 1/2", "33 ft"), repeat: "8 1/4")
}

fn slits(tab: BrowserTab) -> List<Text> {
  listed.notes(tab).filter(notes => notes.contains("slit"))
}

test "a strip that's just over 15 repeats waits for the 16th, on a roll that's typed or picked" {
  tab = open_ten_foot_wall()
  if each(false, true) {
    tab.click("Common roll sizes")
    tab.click("US double, 20 1/2 in × 33 ft")
  }

  expect answer(tab) == "Buy 4 rolls"
  expect listed.lengths(tab) == List.filled(8, "124 in")
  expect listed.skips(tab).chunks(2).map(roll => roll.join(", "))
    == List.filled(4, "up to 8 1/4 in, 8 in")
  expect slits(tab) == ["Wall 1, slit to 1/2 in (take 20 in off the right) Sliver"]
  expect tab.texts(css(".roll .end")) == List.filled(4, "· 131 3/4 in left")
  expect tab.has_text(css(".verdict"), "with no whole strip to spare.")
}

test "a height with a dot after its feet keeps its inches" {
  tab = open_tab("/")
  for button in ["Start from", "Four bare walls", "Inches"] { tab.click(button) }
  enter(tab, "Wall 1 height", "7ft.11in")
  tab.click("Give all walls this height")
  expect (tab.value("Wall 4 height"), answer(tab)) == ("95", "Buy 8 rolls")
  expect listed.lengths(tab) == List.filled(23, "98 15/16 in")
}

test "a wall that's just eight strips wide takes no ninth" {
  tab = open_wall(("144", "96"), ("18", "18 ft"))
  expect (answer(tab), listed.lengths(tab).size, slits(tab).size) == ("Buy 4 rolls", 8, 0)

  tab.click("Walls")
  enter(tab, "Wall 1 width", "144 1/16")
  expect (answer(tab), listed.lengths(tab).size) == ("Buy 5 rolls", 9)
  expect slits(tab) == ["Wall 1, slit to 1/16 in (take 17 15/16 in off the right) Sliver"]

  enter(tab, "Wall 1 width", "135")
  tab.click("Hanging")
  tab.type("First strip's width", "50")
  expect (answer(tab), listed.lengths(tab).size) == ("Buy 4 rolls", 8)
}

test "a door that ends just at a seam spans its strip" {
  tab = open_wall(("123", "96"), ("20 1/2", "33 ft"))
  tab.click("Walls")
  tab.click("Add a door to Wall 1")
  enter(tab, "Wall 1 door width", "32")
  enter(tab, "Wall 1 door height", "80")
  enter(tab, "Wall 1 door from left corner", "50")
  expect strip_numbers(tab) == "1 2 3 4a 5 6"
  expect tab.is_visible("Piece 4a: 20 in") and answer(tab) == "Buy 2 rolls"

  enter(tab, "Wall 1 door from left corner", "49 15/16")
  expect strip_numbers(tab) == "1 2 3 4 5 6"
}

test "a half drop that uses a roll to its very end needs no second" {
  tab = open_wall(("41", "96"), ("20 1/2", "237 1/2"), repeat: "25")
  tab.click("Half a repeat lower")
  expect answer(tab) == "Buy 1 roll" and tab.texts(css(".roll h3")) == ["Roll 1"]
  expect listed.lengths(tab) == ["100 in", "100 in"]
    and listed.skips(tab) == ["up to 25 in", "12 1/2 in"]

  enter(tab, "Roll length", "237 7/16")
  expect answer(tab) == "Buy 2 rolls"
}

test "the US roll sizes, and the tall example's paper, are exact" {
  tab = open_tab("/")
  tab.click("Start from")
  tab.click("A tall room with a low bay")
  tall = saved_project(tab).paper
  expect (tall.width, tall.length, tall.repeat) == (27 * inch, 324 * inch, 18 * inch)

  tab.click("Wallpaper")
  for (size, half_inches, inches) in [
    ("US double, 20 1/2 in × 33 ft", 41, 396),
    ("US wide double, 27 in × 27 ft", 54, 324),
  ] {
    tab.click("Common roll sizes")
    tab.click(size)
    paper = saved_project(tab).paper
    expect (2 * paper.width, paper.length) == (half_inches * inch, inches * inch)
  }
}

test "a roll's sum adds up as shown, where rounding each figure wouldn't" {
  // The cuts are 7467.6 mm and the waste is 2590.8, of 10,058.4.
  tab = open_wall(("60", "94"), ("20", "33 ft"))
  expect tab.texts(css(".roll .sum")) == ["7,468 cut + 2,590 waste = 10,058 mm"]
}

test "a sliver that's too thin to show isn't called nothing" {
  // Eight strips come to 3657.6 mm.
  tab = open_wall(("3658 mm", "96"), ("18", "18 ft"))
  expect slits(tab) == ["Wall 1, slit to under 1/16 in (take 18 in off the right) Sliver"]
}

test "a roll that's too short by less than can be shown is said to be" {
  // The strip is 2565.4 mm.
  tab = open_wall(("18", "97"), ("18", "2565 mm"))
  expect tab.has_text(
    css(".refusal"),
    "takes just over 101 in of roll, and a roll has only 101 in.",
  )
}

test "lengths outlast other units, passing through the fields, Undo, Start from, a reload and a link" {
  set_time_limit(120s)
  tab = open_ten_foot_wall()
  entered = saved_project(tab)
  tab.click("Centimeters")
  for topic in ["Walls", "Wallpaper", "Hanging"] {
    tab.click(topic)
    for _ in 0..10 { tab.press("tab") }
  }

  tab.press_in("Trim at each end", "enter")
  expect saved_project(tab) == entered

  enter(tab, "Trim at each end", "9")
  for button in ["Undo", "Start from", "A bedroom"] { tab.click(button) }
  tab.reload()
  for button in ["Start from", "Earlier room 1: 1 wall, 3.658 m"] { tab.click(button) }
  tab.reload()
  expect answer(tab) == "Buy 4 rolls" and saved_project(tab) == entered

  friend = open_tab(copy_link(tab), browser: "friend")
  friend.click("Open it")
  expect answer(friend) == "Buy 4 rolls" and saved_project(friend) == entered
}

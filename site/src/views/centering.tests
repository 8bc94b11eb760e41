import codec
import json
import test_tabs { BrowserTab, css, open_blank_tab, open_tab }

import ../rules/centering { Anchor, Centering, Target }
import ../rules/paper { Hanging, Paper }
import ../rules/project { Project }
import ../rules/room { Opening, Wall }
import ../rules/samples { bare_room, common_roll, door_of, wall_of, window_room }
import ../rules/units { inch }
import ./listed { notes_of }
import ./steps { answer, copy_link, enter, open_with, saved_project, strip_numbers }

with test_tabs

const slider = "First strip's width"
const window_field = "Wall 2 window from left corner"

fn plumb_note(tab: BrowserTab) -> Text { tab.texts(css("main .plumb-note")).join(" ") }

fn center(tab: BrowserTab, target: Str) {
  tab.click("Hanging")
  tab.type("Center on", target)
}

test "a wall in inches is centered on a seam, or on a strip" {
  tab = open_with(Project {
    walls: [Wall { width: 144 * inch, height: 96 * inch }],
    paper: Paper { width: 41 * inch / 2, length: 396 * inch },
    hanging: Hanging { trim: 2 * inch },
  })

  tab.click("Inches")
  center(tab, "Wall 1")
  expect (answer(tab), strip_numbers(tab)) == ("Buy 3 rolls", "1 2 3 4 5 6 7 8 9")
  expect notes_of(tab, "1") == "Wall 1, slit to 1/4 in (take 20 1/4 in off the left) Sliver"
  expect notes_of(tab, "9") == "Wall 1, slit to 1/4 in (take 20 1/4 in off the right) Sliver"
  expect tab.is_visible("2 slivers under 3 15/16 in wide, in strips 1 and 9.")
  expect plumb_note(tab)
    == "Strip 5 is centered on Wall 1. "
      + "Draw the plumb line 61 3/4 in from Wall 1's left corner, at the strip's left edge."

  tab.click("A seam")
  expect (answer(tab), strip_numbers(tab)) == ("Buy 3 rolls", "1 2 3 4 5 6 7 8")
  expect notes_of(tab, "1") == "Wall 1, slit to 10 1/2 in (take 10 in off the left)"
  expect notes_of(tab, "8") == "Wall 1, slit to 10 1/2 in (take 10 in off the right)"
  expect tab.count(css(".slivers")) == 0
  expect plumb_note(tab)
    == "Strips 4 and 5 meet at the middle of Wall 1. "
      + "Draw the plumb line 72 in from Wall 1's left corner, at that seam."
}

test "a window is centered on, and its plumb line is drawn and printed" {
  tab = open_with(Project { ..window_room, centering: none })
  expect plumb_note(tab) == "" and tab.count(css("#room .plumb")) == 0
  center(tab, "Wall 2 window")
  expect tab.texts(css("aside option")) == ["Nothing", "Wall 1", "Wall 2", "Wall 2 window"]
  expect strip_numbers(tab) == "1 2 3 4 5 6 7a 7b 8 9 10"
  expect tab.attribute(css("#room .plumb"), "x1") == "3135"

  tab.click("A seam")
  expect saved_project(tab) == window_room and answer(tab) == "Buy 3 rolls"
  expect notes_of(tab, "5") == "Walls 1 and 2, slit into 19 cm and 34 cm"
  expect tab.is_visible("1 sliver under 10 cm wide, in strip 11.")
  expect tab.attribute(css("#room .plumb"), "x1") == "3400"
  tab.set_printing(true)
  expect tab.is_visible(
    "Strips 7 and 8 meet at the middle of Wall 2 window. "
      + "Draw the plumb line 140 cm from Wall 2's left corner, at that seam."
  )
}

test "on a wall that's narrower than a strip, the plumb line is at the strip's middle" {
  tab = open_with(bare_room([1000, 400]))
  center(tab, "Wall 2")
  expect plumb_note(tab)
    == "Strip 3 is centered on Wall 2. "
      + "Draw the plumb line 20 cm from Wall 2's left corner, at the strip's middle."
}

// One wall, which is centered on its door.
fn open_doorway(width: Int, door: Opening, anchor: Anchor) -> BrowserTab {
  open_with(Project {
    walls: [wall_of(width, 2400, [door])],
    paper: common_roll,
    centering: Centering { target: Target { wall: 0, opening: 0 }, anchor },
  })
}

const pattern_note = "The pattern is centered on Wall 1 door."

test "beside a door that runs from floor to ceiling, the plumb line is at a strip that's hung" {
  (door_width, left, anchor, line, strip, drawn) = each(
    (1200, 1400, Anchor.strip, "120.5", 4, "1205"),
    (1200, 1400, Anchor.seam, "94", 3, "940"),
    (1200, 0, Anchor.strip, "139.5", 4, "1395"),
    (600, 1700, Anchor.seam, "147", 4, "1470"),
  )
  tab = open_doorway(4000, door_of(door_width, 2400, left: left), anchor)
  expect plumb_note(tab)
    == "{pattern_note} Draw the plumb line {line} cm from Wall 1's left corner, at strip {strip}'s left edge."
  expect tab.attribute(css("#room .plumb"), "x1") == some(drawn)
  if left == 1400 { expect answer(tab) == "Buy 2 rolls" }
}

test "with wall above the door, the centered strip keeps its plumb line" {
  expect plumb_note(open_doorway(4000, door_of(1200, 2050, left: 1400), :strip))
    == "Strip 5 is centered on Wall 1 door. "
      + "Draw the plumb line 173.5 cm from Wall 1's left corner, at the strip's left edge."
}

test "if no strip's edge has wall to draw on, there's no plumb line" {
  tab = open_doorway(1300, door_of(1200, 2400, left: 50), :strip)
  expect plumb_note(tab) == pattern_note and tab.count(css("#room .plumb")) == 0
}

test "with fresh strips, the window's wall starts with the narrowed strip" {
  tab = open_with(window_room)
  tab.click("Hanging")
  tab.click("Start a fresh strip")
  expect notes_of(tab, "1") == "Wall 1"
  expect notes_of(tab, "5") == "Wall 2, slit to 34 cm (take 19 cm off the left)"
}

test "centering follows the window, and says why if it doesn't fit" {
  tab = open_with(window_room)
  enter(tab, window_field, "100")
  expect notes_of(tab, "1") == "Wall 1, slit to 44 cm (take 9 cm off the left)"

  enter(tab, window_field, "200")
  expect notes_of(tab, "1") == "Wall 1" and tab.count(css("#room .plumb")) == 0
  expect plumb_note(tab)
    == "Wall 2 window can't be centered on, since it runs past the corner. "
      + "Until it fits, the first strip has the slider's width."
  tab.click("Hanging")
  expect tab.texts(css("aside .plumb-note")) == [plumb_note(tab)] and tab.is_disabled(slider)

  tab.click("Walls")
  enter(tab, window_field, "80")
  expect notes_of(tab, "1") == "Wall 1, slit to 24 cm (take 29 cm off the left)"
}

test "centering follows the window while it's dragged" {
  tab = open_with(window_room)
  tab.point_at(css("#room"), 3400.0, -1200.0)
  tab.pointer_down()
  for along in [3500.0, 3600.0] { tab.point_at(css("#room"), along, -1200.0) }
  expect notes_of(tab, "1") == "Wall 1, slit to 44 cm (take 9 cm off the left)"
  tab.pointer_up()
  expect plumb_note(tab).contains("160 cm from Wall 2's left corner")
}

test "the window stays centered when the wall before it is removed" {
  tab = open_with(window_room)
  tab.click("Remove Wall 1")
  expect notes_of(tab, "1") == "Wall 1, slit to 34 cm (take 19 cm off the left)"
  tab.click("Hanging")
  expect tab.value("Center on") == "Wall 1 window"
}

test "removing the window turns centering off, and Undo brings both back" {
  tab = open_with(window_room)
  tab.click(each("Remove Wall 2 window", "Remove Wall 2"))
  tab.click("Hanging")
  expect (notes_of(tab, "1"), plumb_note(tab), tab.value("Center on")) == ("Wall 1", "", "")
  tab.click("Undo")
  expect saved_project(tab) == window_room
  expect tab.value("Center on") == "Wall 2 window" and tab.is_checked("A seam")
}

test "a centered plan is the same after a reload, or by a link" {
  tab = open_with(window_room)
  planned = (listed.rows(tab), plumb_note(tab))
  tab.reload()
  expect (listed.rows(tab), plumb_note(tab)) == planned

  friend = open_tab(copy_link(tab), browser: "friend")
  friend.click("Open it")
  expect (listed.rows(friend), plumb_note(friend)) == planned
}

test "the slider is disabled while centering is on, and keeps its value" {
  tab = open_with(Project { ..window_room, centering: none })
  tab.click("Hanging")
  tab.type(slider, "50")
  center(tab, "Wall 2 window")
  tab.click("A seam")
  expect tab.is_disabled(slider) and tab.value(slider) == "50"

  tab.type("Center on", "Wall 1")
  expect tab.is_checked("A seam")
  tab.type("Center on", "Nothing")
  expect tab.is_enabled(slider) and not tab.is_visible("A seam")
  expect notes_of(tab, "1") == "Wall 1, slit to 26.5 cm (take 26.5 cm off the left)"
}

test "a room that's centered on something that it doesn't have isn't opened" {
  target = each(`"wall":2,"opening":0`, `"wall":1,"opening":1`, `"wall":-1,"opening":0`)
  text = json.encode(window_room).replace(`"wall":1,"opening":0`, target)
  friend = open_tab("/#room={codec.base64(text)}", browser: "friend")
  expect friend.is_visible("That link is damaged, so it wasn't opened.")

  tab = open_blank_tab()
  tab.store(:local, "wallpaper.project", text)
  tab.visit("/")
  expect answer(tab) == "Buy 8 rolls"
}

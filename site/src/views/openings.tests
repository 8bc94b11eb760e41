import json
import test_tabs { BrowserTab, css, open_blank_tab, open_tab, wait }

import ../rules/paper { Paper }
import ../rules/project { Project }
import ../rules/room { Wall }
import ../rules/samples { study }
import ./steps { answer, enter, open_with, strip_numbers }

with test_tabs

const door_field = "Wall 1 door from left corner"

// Points a meter above the floor, this far from the first corner.
fn point(tab: BrowserTab, along: F64) { tab.point_at(css("#room"), along, -1000.0) }

fn hold_door_and_move(tab: BrowserTab, along: F64) {
  point(tab, 800.0)
  tab.pointer_down()
  point(tab, 800.0 + along / 2.0)
  point(tab, 800.0 + along)
}

test "the plan follows a dragged door, and the whole drag is one step to undo" {
  tab = open_tab("/")
  hold_door_and_move(tab, 1000.0)
  expect strip_numbers(tab).starts_with("1 2 3 4a 5 ")
  tab.pointer_up()
  expect tab.value(door_field) == "145"
  tab.click("Undo")
  expect tab.value(door_field) == "45" and tab.is_disabled("Undo")
}

test "a door stops at its wall's corner" {
  tab = open_tab("/")
  hold_door_and_move(tab, 6000.0)
  tab.pointer_up()
  tab.reload()
  expect tab.value(door_field) == "274"
}

test "a shaky click doesn't move a door" {
  tab = open_tab("/")
  hold_door_and_move(tab, 30.0)
  tab.pointer_up()
  expect tab.value(door_field) == "45"
}

test "Escape or Undo ends a drag, and puts the door back" {
  (key, wall_width) = each(("escape", "320"), ("ctrl+z", "310"))
  tab = open_tab("/")
  enter(tab, "Wall 2 width", "320")
  hold_door_and_move(tab, 1000.0)
  expect tab.value(door_field) == "145"
  tab.press(key)
  point(tab, 2200.0)
  tab.pointer_up()
  expect tab.value(door_field) == "45" and tab.value("Wall 2 width") == wall_width
}

test "a finger that rests on a door drags it, unless the browser takes the touch away" {
  is_interrupted = each(false, true)
  tab = open_blank_tab()
  tab.add_touch_screen()
  tab.visit("/")
  tab.finger_down(css("#room"), 800.0, -1000.0)
  wait(1s)
  for along in [1300.0, 1800.0] { tab.finger_move(css("#room"), along, -1000.0) }
  expect tab.value(door_field) == "145"
  if is_interrupted { tab.cancel_touch() } else { tab.finger_up() }
  expect tab.value(door_field) == if is_interrupted { "45" } else { "145" }
}

// These rolls are too short for strip 2, unless the door spans it.
const just_enough = Project {
  walls: [study.walls[0]],
  paper: Paper { ..study.paper, length: 2800 * mm, matching: :half_drop },
}

test "a drag that makes the rolls too short can be undone" {
  tab = open_with(just_enough)
  point(tab, 800.0)
  tab.pointer_down()
  point(tab, 1000.0)
  tab.pointer_up()
  expect answer(tab) == "These rolls are too short" and tab.value(door_field) == "60"
  tab.click("Undo")
  expect answer(tab) == "Buy 3 rolls" and tab.value(door_field) == "40"
}

test "a pressed door that Undo takes away isn't dragged" {
  tab = open_tab("/")
  tab.click("Add a door to Wall 2")
  point(tab, 5100.0)
  tab.pointer_down()
  tab.press("ctrl+z")
  point(tab, 5600.0)
  tab.pointer_up()
  expect tab.is_disabled("Undo") and tab.is_enabled("Redo")
}

fn below_toolbar(tab: BrowserTab) -> Text {
  tab.screen().cut_text("Wall 1").1 else panic("there's always a wall")
}

type Interruption = escape | undo | other_tab | refusal

test "whatever interrupts a drag, and whenever, the room that's shown is the one that's saved" {
  set_time_limit(120s)
  (interruption, is_lifted) = (each(Interruption.all), each(false, true))
  tab = open_with(just_enough)
  enter(tab, "Wall 1 door height", "210")
  point(tab, 800.0)
  tab.pointer_down()
  if is_lifted { point(tab, 700.0) }

  no_door = Project { ..study, walls: [Wall { width: 1500 * mm, height: 2400 * mm }] }
  match interruption {
    :escape => tab.press("escape")
    :undo => tab.press("ctrl+z")
    :other_tab => tab.store(:local, "wallpaper.project", json.encode(no_door))
    :refusal => {}
  }

  point(tab, if interruption is :refusal { 1000.0 } else { 650.0 })
  tab.pointer_up()
  shown = below_toolbar(tab)
  tab.reload()
  expect below_toolbar(tab) == shown
}

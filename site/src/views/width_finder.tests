import test_tabs { BrowserTab, css, open_tab, wait }

import ../examples
import ../rules/paper { Paper }
import ../rules/project { Project }
import ../rules/samples { bare_room, door_wall, window_room }
import ../rules/units { mm }
import ./listed { notes_of }
import ./steps { answer, enter, open_with, saved_project, strip_numbers }

with test_tabs

const find = "Find the best width"
const slider = "First strip's width"

fn begin(project: Project) -> BrowserTab {
  tab = open_with(project)
  tab.click("Hanging")
  tab.click(find)
  tab
}

fn finish(project: Project) -> BrowserTab {
  tab = begin(project)
  wait(1s)
  tab
}

test "it saves a roll by letting the door span two strips, and one Undo takes that back" {
  tab = finish(door_wall)
  expect tab.is_visible("Saved 1 roll. The first strip is now 42.4 cm wide.")
  expect (answer(tab), strip_numbers(tab)) == ("Buy 1 roll", "1 2a 3a 4 5")
  expect saved_project(tab).hanging.first_strip_percent == 80 and not tab.is_visible("Stop")
  tab.click("Undo")
  expect answer(tab) == "Buy 2 rolls" and tab.is_disabled("Undo")
}

test "it saves a sliver" {
  tab = begin(bare_room([3200]))
  expect notes_of(tab, "7") == "Wall 1, slit to 2 cm (take 51 cm off the right) Sliver"
  wait(1s)
  expect tab.is_visible("Saved 1 sliver. The first strip is now 42.4 cm wide.")
  expect notes_of(tab, "7") == "Wall 1, slit to 12.6 cm (take 40.4 cm off the right)"
  expect answer(tab) == "Buy 2 rolls" and tab.count(css(".slivers")) == 0
}

test "in the example bedroom it changes nothing, and says so" {
  tab = finish(examples.bedroom)
  expect tab.is_visible("Nothing saves a roll or a sliver.")
  expect saved_project(tab) == examples.bedroom and tab.is_disabled("Undo")
}

test "a wider strip that does as well is taken, and isn't called a saving" {
  tab = finish(best_width.with_width(bare_room([1200]), 50))
  expect tab.is_visible("Nothing saves a roll or a sliver. The first strip is now 53 cm wide.")
}

test "it says what became of both the rolls and the slivers" {
  before = Trial { percent: 100, rolls: 7, slivers: 2 }
  expect saving(before, Trial { percent: 80, rolls: 5, slivers: 1 })
    == "Saved 2 rolls and 1 sliver."
  expect saving(before, Trial { percent: 80, rolls: 6, slivers: 4 })
    == "Saved 1 roll, but added 2 slivers."
}

test "if the rolls are too short, it finds a width that they'll do for, or says there's none" {
  // With a half drop, this roll is too short for an even strip.
  paper = Paper {
    width: 530 * mm,
    length: 2600 * mm,
    repeat: 600 * mm,
    matching: :half_drop,
    roll_start: :pattern_top,
  }

  (width, said, heading) = each(
    (
      500,
      "Found a width for which these rolls are long enough. The first strip is now 53 cm wide.",
      "Buy 1 roll",
    ),
    (600, "These rolls are too short at every width.", "These rolls are too short"),
  )
  tab = finish(best_width.with_width(Project { ..bare_room([width]), paper }, 50))
  expect tab.is_visible(said) and answer(tab) == heading
}

test "it's disabled while centering is on" {
  tab = open_with(window_room)
  tab.click("Hanging")
  expect tab.is_disabled(find)
  tab.type("Center on", "Nothing")
  expect tab.is_enabled(find)
}

test "a search shows its progress, and can be stopped and begun again" {
  tab = begin(door_wall)
  wait(55ms)
  expect tab.is_visible("5 of 20") and tab.attribute(css("progress"), "max") == "20"
  tab.click("Stop")
  wait(1s)
  expect saved_project(tab) == door_wall and tab.count(css("progress, .toast")) == 0
  expect tab.is_focused(find)

  tab.click(find)
  tab.click("Walls")
  wait(1s)
  expect answer(tab) == "Buy 1 roll"
}

type Edit = field | slide | undo | undone_field | other_tab | example | centering

test "any edit cancels a search, and isn't overwritten by it" {
  tab = open_with(door_wall)
  other = open_tab("/")
  tab.click("Hanging")
  enter(tab, "Trim at each end", "6")
  tab.click(find)
  wait(55ms)
  match Edit.all[each(0..Edit.all.size)] {
    :field => enter(tab, "Trim at each end", "4")
    :slide => tab.type(slider, "95")
    :undo => tab.click("Undo")
    :undone_field => {
      enter(tab, "Trim at each end", "4")
      tab.click("Undo")
    }
    :other_tab => enter(other, "Wall 1 height", "241")
    :example => for button in ["Start from", "Four bare walls"] { tab.click(button) }
    :centering => tab.type("Center on", "Wall 1")
  }

  expect tab.count(css("progress")) == 0
  edited = saved_project(tab)
  wait(1s)
  expect saved_project(tab) == edited and edited.hanging.first_strip_percent != 80
  expect tab.count(css(".toast")) == 0
}

test "a drag cancels a search before it's let go" {
  tab = begin(door_wall)
  tab.point_at(css("#room"), 900.0, -1000.0)
  tab.pointer_down()
  expect tab.count(css("progress")) == 1
  for along in [1000.0, 1100.0] { tab.point_at(css("#room"), along, -1000.0) }
  wait(1s)
  tab.pointer_up()
  saved = saved_project(tab)
  expect (saved.walls[0].openings[0].left, saved.hanging.first_strip_percent) == (600 * mm, 100)
}

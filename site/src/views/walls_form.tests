import test_tabs { css, open_tab, wait }

import ./steps { answer, enter, open_example, saved_project, strip_numbers }

with test_tabs

test "walls can be removed down to the last, and added up to twelve" {
  tab = open_tab("/")
  for _ in 0..3 { tab.click("Remove Wall 2") }
  expect strip_numbers(tab) == "1 2a 3 4 5 6 7" and answer(tab) == "Buy 2 rolls"
  expect tab.is_disabled("Remove Wall 1")
  for _ in 0..11 { tab.click("Add a wall") }
  expect tab.is_disabled("Add a wall") and tab.value("Wall 12 width") == "360"
}

test "a new wall is the size of the one across from it, and has no openings" {
  tab = open_example("A bedroom")
  for _ in 0..2 { tab.click("Add a wall") }
  expect (tab.value("Wall 5 width"), tab.value("Wall 5 height")) == ("360", "250")
  expect (tab.value("Wall 6 width"), tab.value("Wall 6 height")) == ("310", "250")
  expect saved_project(tab).walls.map(wall => wall.openings.size) == [1, 0, 1, 1, 0, 0]
  expect answer(tab) == "Buy 12 rolls"
}

test "the fields move up with their walls when one is removed" {
  tab = open_tab("/")
  tab.click("Remove Wall 1")
  expect tab.value("Wall 1 width") == "310" and tab.value("Wall 2 window width") == "140"
}

test "a door saves a strip only while it spans all of it" {
  tab = open_tab("/")
  enter(tab, "Wall 1 door from left corner", "53")
  expect strip_numbers(tab).starts_with("1 2a 3 ")
  enter(tab, "Wall 1 door from left corner", "53.1")
  expect strip_numbers(tab).starts_with("1 2 3 ")
}

test "an entry that can't be used is explained, and changes nothing" {
  (typed, problem) = each(
    ("wide", "Wall 1 width can't be “wide”. Enter a length such as 240 or 2.4 m."),
    ("3.6", "Wall 1 width can't be “3.6”. Enter 5 to 2000 cm."),
    ("3600", "Wall 1 width can't be “3600”. Enter 5 to 2000 cm."),
    ("", "Wall 1 width can't be blank. Enter a length such as 240 or 2.4 m."),
  )
  tab = open_tab("/")
  enter(tab, "Wall 1 width", typed)
  expect tab.is_visible(problem)
  expect tab.value("Wall 1 width") == "360" and answer(tab) == "Buy 8 rolls"
  enter(tab, "Wall 1 width", "4.25 m")
  wait(10s)
  expect not tab.is_visible(problem) and tab.value("Wall 1 width") == "425"
}

test "one wall's new height can be given to them all" {
  tab = open_tab("/")
  enter(tab, "Wall 2 height", "280")
  expect tab.value("Wall 4 height") == "250"
  tab.click("Give all walls this height")
  expect tab.value("Wall 1 height") == "280" and tab.value("Wall 4 height") == "280"
  expect not tab.is_visible("Give all walls this height")
}

test "a door that no longer fits is flagged, and counted as wall" {
  tab = open_tab("/")
  enter(tab, "Wall 1 width", "120")
  expect tab.is_visible("Runs past the corner")
  expect strip_numbers(tab).starts_with("1 2 3 ") and tab.count(css("#room .misfit")) == 1
  expect tab.is_visible("This ignores 1 opening that doesn't fit.")
  tab.click("Remove Wall 1 door")
  expect tab.count(css("#room .misfit")) == 0
}

test "openings that go above the ceiling or overlap are flagged, until they just fit" {
  tab = open_example("A bedroom")
  enter(tab, "Wall 3 window above floor", "131")
  tab.click("Add a door to Wall 1")
  enter(tab, "Wall 1 door 2 from left corner", "130")
  expect tab.texts(css("[aria-label='Wall 1'] :is(h4, .badge)"))
    == ["Door", "Door 2", "Overlaps another"]
  expect tab.texts(css("[aria-label='Wall 3'] :is(h4, .badge)"))
    == ["Window", "Goes above the ceiling"]
  expect tab.texts(css(".verdict .warning")) == ["This ignores 2 openings that don't fit."]
  expect answer(tab) == "Buy 9 rolls"

  enter(tab, "Wall 3 window above floor", "130")
  enter(tab, "Wall 1 door 2 from left corner", "131")
  expect tab.count(css(".wall .badge, .verdict .warning")) == 0 and answer(tab) == "Buy 8 rolls"
}

test "a wall takes up to eight openings, each with its own name" {
  tab = open_tab("/")
  for _ in 0..7 { tab.click("Add a window to Wall 1") }
  expect tab.is_disabled("Add a door to Wall 1")
  expect tab.value("Wall 1 window from left corner") == "140"
  expect tab.value("Wall 1 window 7 above floor") == "90"
}

test "the click that leaves a field still lands, whatever the entry brings up" {
  (field, typed) = each(("Wall 1 width", "wide"), ("Wall 1 width", "120"), ("Wall 1 height", "280"))
  tab = open_tab("/")
  before = tab.bounding_box("Add a window to Wall 2")
  tab.type(field, typed)
  tab.click("Add a window to Wall 2")
  expect tab.value("Wall 2 window width") == "120"
  tab.click("Remove Wall 2 window")
  expect tab.bounding_box("Add a window to Wall 2") == before
}

test "a window that's lowered to the floor has no piece under it" {
  tab = open_tab("/")
  enter(tab, "Wall 4 window above floor", "0")
  expect strip_numbers(tab).ends_with(" 22 23a 24 25 26")
  expect tab.is_visible("Piece 23a: 140 cm")
}

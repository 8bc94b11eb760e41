// Rooms as earlier versions of the page saved them.
import codec
import json
import test_tabs { BrowserTab, open_blank_tab }

import ./examples
import ./rules/samples { study }
import ./views/listed
import ./views/steps { answer, enter, saved_project, start_from }

with test_tabs

type Way = storage | link | replaced_room

// `size` is what "Start from" says of the room. With `is_in_use`, the page has been open already,
// and has saved its list of replaced rooms again.
fn open_old_save(saved: Str, size: Str, way: Way, is_in_use: Bool = false) -> BrowserTab {
  // An unreadable room gives way to the example bedroom, so the tab starts with another.
  tab = open_blank_tab()
  tab.store(:local, "wallpaper.project", json.encode(study))
  if way is :replaced_room { tab.store(:local, "wallpaper.earlier", "[{saved}]") }
  if is_in_use {
    tab.visit("/")
    start_from(tab, "Four bare walls")
  }

  match way {
    :storage => {
      tab.store(:local, "wallpaper.project", saved)
      tab.visit("/")
    }
    :link => {
      tab.visit("/#room={codec.base64(saved)}")
      tab.click("Open it")
    }
    :replaced_room => {
      tab.visit("/")
      start_from(tab, "Earlier room 1: {size}")
    }
  }

  tab
}

// The example bedroom, from before there was an overlap, a center or a spoiled length to set.
const before_overlap = `{"stet_version":2,"walls":[{"width":2880000,"height":2000000,"openings":[`
  + `{"kind":"door","left":360000,"sill":0,"width":688000,"height":1640000}]},`
  + `{"width":2480000,"height":2000000,"openings":[]},{"width":2880000,"height":2000000,`
  + `"openings":[{"kind":"window","left":800000,"sill":720000,"width":1120000,"height":960000}]},`
  + `{"width":2480000,"height":2000000,"openings":[{"kind":"window","left":800000,"sill":720000,`
  + `"width":800000,"height":960000}]}],"paper":{"width":424000,"length":8040000,"repeat":512000,`
  + `"matching":"half_drop","roll_start":"anywhere"},`
  + `"hanging":{"trim":40000,"corners":"wrap","first_strip_percent":100}}`

const before_spoiled = before_overlap.replace(`percent":100`, `percent":100,"overlap":0`)

// The piece, the roll, the skip and the length, as those pages listed them.
const bedroom_cuts = [
  "1 1 64 260, 3 1 60 260, 4 1 28 260",
  "5 2 64 260, 6 2 28 260, 7 2 28 260, 2a 2 28 55",
  "8 3 64 260, 9 3 28 260, 10 3 28 260, 17a 3 28 50",
  "11 4 64 260, 12 4 28 260, 13 4 28 260, 16a 4 28 50",
  "14 5 64 260, 15 5 28 260, 18 5 28 260, 23a 5 28 50",
  "19 6 64 260, 20 6 28 260, 21 6 28 260",
  "22 7 64 260, 24 7 60 260, 25 7 28 260",
  "26 8 64 260, 16b 8 28 100, 17b 8 60 100, 23b 8 28 100",
]

test "the bedroom as it was saved then keeps its plan, whichever way it's opened" {
  bedroom = each(before_overlap, before_spoiled)
  tab = open_old_save(bedroom, "4 walls, 13.400 m", each(Way.all), is_in_use: each(false, true))
  expect saved_project(tab) == examples.bedroom and answer(tab) == "Buy 8 rolls"
  cuts = listed.rows(tab).map(row => "{row.piece} {row.roll} {row.skip} {row.length}").join(", ")
  expect cuts.replace("up to ", "").replace(" cm", "") == bedroom_cuts.join(", ")
  tab.click("Wallpaper")
  expect tab.value("Spoiled at each roll's start") == "0"
}

// The ten-foot wall of inches.tests, as the page saved it when it rounded each entry to a
// millimeter.
const before_inches = `{"walls":[{"width":3658,"height":3048,"openings":[]}],"paper":{"width":521,`
  + `"length":10058,"repeat":210,"matching":"straight","roll_start":"anywhere"},`
  + `"hanging":{"trim":51,"corners":"wrap","first_strip_percent":100}}`

test "a room that was saved in millimeters opens with them" {
  tab = open_old_save(before_inches, "1 wall, 3.658 m", each(Way.all), is_in_use: each(false, true))
  expect (tab.value("Wall 1 width"), tab.value("Wall 1 height")) == ("365.8", "304.8")
  expect tab.is_visible("52.1 × 1005.8 cm, 21 cm repeat, straight match, all from one batch.")
  expect answer(tab) == "Buy 3 rolls" and listed.lengths(tab) == List.filled(8, "315 cm")
}

test "typing a repeat over the same figures makes it exact" {
  tab = open_old_save(before_inches, "1 wall, 3.658 m", :storage)
  for button in ["Inches", "Wallpaper"] { tab.click(button) }
  expect tab.value("Pattern repeat") == "8 1/4" and answer(tab) == "Buy 3 rolls"
  enter(tab, "Pattern repeat", "8 1/4")
  expect answer(tab) == "Buy 4 rolls"
}

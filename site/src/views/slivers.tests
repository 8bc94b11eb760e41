import test_tabs { BrowserTab, css, open_tab }

import ../rules/samples { bare_room }
import ./listed { notes_of }
import ./steps { enter, open_with }

with test_tabs

fn has_mark(tab: BrowserTab, left: Int, width: Int) -> Bool {
  tab.count(css("#room .sliver rect[x='{left}'][width='{width}']")) == 1
}

test "slivers are counted beside the answer, and marked in the drawing and the list" {
  tab = open_with(bare_room([3450, 2900, 3450, 2900]))
  expect tab.texts(css(".verdict .slivers")) == ["1 sliver under 10 cm wide, in strip 12."]
  expect tab.count(css("#room .sliver")) == 1 and has_mark(tab, 6350, 10)
  expect notes_of(tab, "12") == "Walls 2 and 3 Sliver of 1 cm"

  tab.click("Hanging")
  enter(tab, "Overlap at corners", "2.5")
  expect tab.texts(css(".verdict .slivers")) == ["2 slivers under 10 cm wide, in strips 13 and 25."]
  expect tab.count(css("#room .sliver")) == 2
    and has_mark(tab, 6335, 40)
    and has_mark(tab, 12645, 55)
  expect listed.sliver_marks(tab).size == 2
  expect notes_of(tab, "13") == "Walls 2 and 3, slit into 4 cm and 49 cm Sliver of 4 cm"
  expect notes_of(tab, "25") == "Wall 4, slit to 5.5 cm (take 47.5 cm off the right) Sliver"
}

test "a room with no slivers doesn't mention them" {
  tab = open_tab("/")
  expect not tab.screen().lower_ascii().contains("sliver") and tab.count(css(".sliver")) == 0
}

test "a strip with two slivers is named once, and marked twice" {
  tab = open_with(bare_room([580, 450, 560]))
  expect tab.texts(css(".verdict .slivers")) == ["2 slivers under 10 cm wide, in strip 2."]
  expect notes_of(tab, "2") == "Walls 1 and 2 and 3 Sliver of 5 cm Sliver of 3 cm"
}

import test_tabs { BrowserTab, css }

import ./steps { enter, open_study }

with test_tabs

fn rows(tab: BrowserTab, columns: Size = 6) -> List<Text> {
  tab.texts(css("#cuts tbody td")).chunks(columns).map(row => row.join(" | "))
}

test "the list has each cut in order, with what to skip before it" {
  expect rows(open_study()) == [
    "1 | 1 | 0 cm | 250 cm | 0 cm | Wall 1",
    "3 | 1 | 70 cm | 250 cm | 0 cm | Wall 1",
    "4 | 1 | 70 cm | 250 cm | 0 cm | Wall 2",
    "5a | 1 | 70 cm | 40 cm | 0 cm | Wall 2, from an offcut",
    "6 | 2 | 0 cm | 250 cm | 0 cm | Wall 2, slit to 40 cm",
    "5b | 2 | 60 cm | 100 cm | 70 cm | Wall 2",
    "2a | 2 | 70 cm | 50 cm | 0 cm | Wall 1",
  ]
}

test "on a roll that may begin anywhere, only the first skip is uncertain" {
  tab = open_study()
  tab.click("Anywhere in the pattern")
  expect rows(tab)[..2]
    == ["1 | 1 | up to 80 cm | 250 cm | 0 cm | Wall 1", "3 | 1 | 70 cm | 250 cm | 0 cm | Wall 1"]
}

test "plain paper has no column for the pattern, and a corner's strip names both walls" {
  tab = open_study()
  enter(tab, "Pattern repeat", "0")
  enter(tab, "Roll width", "100")
  expect rows(tab, columns: 5)[1] == "2 | 1 | 0 cm | 250 cm | Walls 1 and 2"
}

test "the list can be put in the order of hanging" {
  tab = open_study()
  tab.click(css("#cuts th:first-child button"))
  expect rows(tab).map(row => row.cut(' ').0).join(" ") == "1 2a 3 4 5a 5b 6"
}

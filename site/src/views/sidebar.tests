import test_tabs { BrowserTab, css, open_tab }

import ./steps { answer, enter, open_example, strip_numbers }

with test_tabs

// One wall with no openings, which takes 12 strips of 240 cm.
fn plain_wall() -> BrowserTab {
  tab = open_tab("/")
  for number in [4, 3, 1] { tab.click("Remove Wall {number}") }
  enter(tab, "Wall 1 width", "636")
  enter(tab, "Wall 1 height", "230")
  tab.click("Wallpaper")
  tab
}

test "the repeat, and where a roll begins, change the count" {
  tab = plain_wall()
  tab.click("Straight across")
  enter(tab, "Pattern repeat", "60")
  expect answer(tab) == "Buy 4 rolls"  // 60 + 4 × 240 is more than a roll's 1005.
  tab.click("At the pattern's top")
  expect answer(tab) == "Buy 3 rolls"
  expect tab.is_visible("This time, wall area ÷ roll area says 3 too.")
  tab.click("Anywhere in the pattern")
  expect answer(tab) == "Buy 4 rolls"
}

test "a half drop can take fewer rolls than a straight match" {
  // Strips follow each other every 288 cm if they match straight, and every 240 with a half drop.
  tab = plain_wall()
  enter(tab, "Roll length", "11 m")
  enter(tab, "Pattern repeat", "96")
  tab.click("Straight across")
  expect answer(tab) == "Buy 4 rolls"
  tab.click("Half a repeat lower")
  expect answer(tab) == "Buy 3 rolls"
}

test "plain paper has no match to choose, and trim can cost it a roll" {
  tab = plain_wall()
  enter(tab, "Pattern repeat", "0")
  expect answer(tab) == "Buy 3 rolls" and not tab.is_visible("Straight across")
  tab.click("Hanging")
  enter(tab, "Trim at each end", "11")
  expect answer(tab) == "Buy 4 rolls"
}

test "a common size fills in the roll's width and length" {
  tab = plain_wall()
  tab.click("Common roll sizes")
  tab.click("US wide double, 27 in × 27 ft")
  expect strip_numbers(tab) == "1 2 3 4 5 6 7 8 9 10"
  tab.click("Inches")
  expect (tab.value("Roll width"), tab.value("Roll length")) == ("27", "324")
  enter(tab, "Roll width", "36")
  tab.click("Centimeters")
  expect tab.value("Roll width") == "91.4" and strip_numbers(tab) == "1 2 3 4 5 6 7"
}

test "the British and the wide European sizes are as they're listed" {
  (size, width, length, rolls, strips) = each(
    ("British, 52 cm × 10 m", "52", "1000", 6, "24 whole strips, with no whole strip to spare"),
    (
      "European wide, 70 cm × 10.05 m",
      "70",
      "1005",
      5,
      "18 whole strips, with enough left for a spare strip",
    ),
  )
  tab = open_example("Four bare walls")
  for button in ["Wallpaper", "Common roll sizes", size] { tab.click(button) }
  expect (tab.value("Roll width"), tab.value("Roll length")) == (width, length)
  expect answer(tab) == "Buy {rolls} rolls" and tab.is_visible("You'll hang {strips}.")
}

test "a roll that can't give one strip is refused until it's corrected" {
  tab = plain_wall()
  enter(tab, "Roll length", "300")
  expect answer(tab) == "These rolls are too short"
  expect tab.has_text(css(".refusal"), "it takes 304 cm of roll, and a roll has only 300 cm.")
  enter(tab, "Roll length", "304")
  expect answer(tab) == "Buy 12 rolls"
}

test "fresh strips at the corners, or a narrower first strip, move the seams" {
  tab = open_tab("/")
  tab.click("Hanging")
  tab.click("Start a fresh strip")
  expect strip_numbers(tab).contains(" 15 16a 16b 17a 17b 18 19 20 21 22 23a 23b 24 25 26")
  tab.type("First strip's width", "50")
  expect tab.has_text(css("aside"), "First strip's width: 26.5 cm")
  expect strip_numbers(tab).starts_with("1 2 3 4 ") and strip_numbers(tab).ends_with(" 27")
  tab.click("Carry the strip round")
  expect strip_numbers(tab).ends_with(" 26")
}

test "the first strip's width is saved once the slider is let go" {
  tab = open_tab("/")
  tab.click("Hanging")
  tab.type("First strip's width", "50")
  tab.reload()
  expect strip_numbers(tab).starts_with("1 2 3 4 ")
}

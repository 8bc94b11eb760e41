import test_tabs { css, open_blank_tab, open_tab, role }

import ./steps { answer, enter, open_example }

with test_tabs

test "the project and the units outlast a reload" {
  tab = open_tab("/")
  tab.click("Inches")
  enter(tab, "Wall 1 width", "12 ft 6 in")
  tab.reload()
  expect tab.value("Wall 1 width") == "150"
}

test "a removed wall comes back with its door, by the button or the keys" {
  tab = open_tab("/")
  expect tab.is_disabled("Undo") and tab.is_disabled("Redo")
  tab.click("Remove Wall 1")
  tab.click("Undo")
  expect tab.value("Wall 1 door width") == "86" and tab.is_disabled("Undo")
  tab.click("Redo")
  expect tab.value("Wall 1 width") == "310"
  tab.press("ctrl+z")
  expect tab.value("Wall 1 width") == "360"
}

test "the keys redo what they've undone" {
  tab = open_example("A bedroom")
  tab.click("Remove Wall 1")
  tab.press("ctrl+z")
  expect tab.value("Wall 1 width") == "360" and tab.is_enabled("Redo")
  tab.press("ctrl+shift+z")
  expect tab.value("Wall 1 width") == "310" and tab.is_disabled("Redo")
}

test "starting from an example can be undone" {
  tab = open_tab("/")
  enter(tab, "Wall 1 width", "412")
  tab.click("Start from")
  tab.click("One feature wall")
  expect answer(tab) == "Buy 3 rolls" and tab.count(css("#room .number")) == 8
  tab.click("Undo")
  expect tab.value("Wall 1 width") == "412"
}

test "a replaced room is listed once, and an example isn't listed again" {
  tab = open_tab("/")
  enter(tab, "Wall 1 width", "412")
  own = "Earlier room 1: 4 walls, 13.920 m"
  for title in ["One feature wall", own, "Four bare walls"] {
    tab.click("Start from")
    tab.click(title)
  }

  tab.click("Start from")
  expect tab.texts(role(:menuitem))[4..] == [own]
}

test "two tabs share the project, and neither can undo the other's work" {
  (first, second) = (open_tab("/"), open_tab("/"))
  enter(first, "Wall 1 width", "400")
  second.type("Wall 2 width", "500")
  enter(first, "Wall 3 width", "450")
  second.press("enter")
  expect [1, 2, 3].map(number => first.value("Wall {number} width")) == ["400", "500", "450"]
  expect first.is_disabled("Undo")
}

test "a saved project that breaks a limit gives way to the example" {
  tab = open_blank_tab()
  tab.store(:local, "wallpaper.project", `{"walls":[],"paper":{"width":530,"length":10050}}`)
  tab.visit("/")
  expect answer(tab) == "Buy 8 rolls"
}

test "the page still estimates when it can't save" {
  tab = open_tab("/")
  tab.set_storage_full(true)
  for _ in 0..3 { tab.click("Remove Wall 2") }
  expect answer(tab) == "Buy 2 rolls"
}

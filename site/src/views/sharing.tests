import codec
import json
import test_tabs { open_blank_tab, open_tab }

import ../rules/samples { study }
import ./steps { answer, enter, open_study, strip_numbers }

with test_tabs

const question = "Open the room in this link?"

fn link_to_study() -> Text {
  tab = open_study()
  tab.click("Copy a link")
  link = tab.copied() else panic("nothing was copied")
  "/#{link.cut('#').1 else panic("the link has no room")}"
}

test "a friend who opens a link gets the same plan, and is asked only once" {
  friend = open_tab(link_to_study(), browser: "friend")
  expect friend.is_visible(question)
  friend.click("Open it")
  friend.reload()
  expect not friend.is_visible(question)
  expect answer(friend) == "Buy 2 rolls" and strip_numbers(friend) == "1 2a 3 4 5a 5b 6"
}

test "a link doesn't cost anyone their own room" {
  link = link_to_study()
  friend = open_tab("/", browser: "friend")
  enter(friend, "Wall 1 width", "444")
  friend.visit(link)
  friend.click("Cancel")
  expect friend.value("Wall 1 width") == "444"
  friend.visit(link)
  friend.click("Open it")
  friend.click("Undo")
  expect friend.value("Wall 1 width") == "444"
}

test "a room that a link replaced can be brought back on another day" {
  link = link_to_study()
  friend = open_tab("/", browser: "friend")
  enter(friend, "Wall 1 width", "444")
  friend.visit(link)
  friend.click("Open it")
  friend.close()

  later = open_tab("/", browser: "friend")
  later.click("Start from")
  later.click("Earlier room 1: 4 walls, 14.240 m")
  expect later.value("Wall 1 width") == "444"
}

test "a link that's been cut short is refused" {
  tab = open_tab(link_to_study().first_bytes(87), browser: "friend")
  expect tab.is_visible("That link is damaged, so it wasn't opened.")
  expect answer(tab) == "Buy 8 rolls"
}

// The proofs are for values that are in range, and these two ways in don't pass through a field.
test "a room with a value that's out of range isn't used, from a link or from storage" {
  (good, bad) = each(
    (`"width":500`, `"width":0`),
    (`"height":2400`, `"height":20001`),
    (`"left":400`, `"left":-1`),
    (`"repeat":800`, `"repeat":-800`),
    (`"trim":50`, `"trim":-50`),
    (`"first_strip_percent":100`, `"first_strip_percent":101`),
  )
  text = json.encode(study).replace(good, bad)
  friend = open_tab("/#room={codec.base64(text)}", browser: "friend")
  expect friend.is_visible("That link is damaged, so it wasn't opened.")

  tab = open_blank_tab()
  tab.store(:local, "wallpaper.project", text)
  tab.visit("/")
  expect answer(tab) == "Buy 8 rolls"
}

import test_tabs { open_tab }

import ./steps { answer, enter, open_study, strip_numbers }

with test_tabs

const question = "Open the room in this link?"

fn link_to_study() -> Text {
  tab = open_study()
  tab.click("Copy a link")
  link = tab.copied() else panic("nothing was copied")
  "/#{link.cut('#').1 else panic("the link has no room")}"
}

test "a friend who opens a link gets the same plan, and is asked only once" {
  friend = open_tab(link_to_study(), browser: "friend")
  expect friend.is_visible(question)
  friend.click("Open it")
  friend.reload()
  expect not friend.is_visible(question)
  expect answer(friend) == "Buy 2 rolls" and strip_numbers(friend) == "1 2a 3 4 5a 5b 6"
}

test "a link doesn't cost anyone their own room" {
  link = link_to_study()
  friend = open_tab("/", browser: "friend")
  enter(friend, "Wall 1 width", "444")
  friend.visit(link)
  friend.click("Cancel")
  expect friend.value("Wall 1 width") == "444"
  friend.visit(link)
  friend.click("Open it")
  friend.click("Undo")
  expect friend.value("Wall 1 width") == "444"
}

test "a link that's been cut short is refused" {
  tab = open_tab(link_to_study().first_bytes(87), browser: "friend")
  expect tab.is_visible("That link is damaged, so it wasn't opened.")
  expect answer(tab) == "Buy 8 rolls"
}

import codec
import json
import random
import test_tabs { BrowserTab, css, open_blank_tab, open_tab, role }

import ../examples
import ../rules/samples { study }
import ./steps { answer, copy_link, enter, open_study, open_with, strip_numbers }
import ../rules/units { mm }

with test_tabs

const question = "Open the room in this link?"

fn link_to_study() -> Text { copy_link(open_study()) }

test "a link has the address that the page was opened at, even if that was by a link" {
  address = each("/", "/index.html", "/?from=shop")
  tab = open_tab(address)
  for button in ["Start from", "One feature wall"] { tab.click(button) }
  link = copy_link(tab)
  expect link.starts_with("{address}#room=")

  friend = open_tab(link, browser: "friend")
  friend.click("Open it")
  expect friend.texts(css("main")) == tab.texts(css("main")) and copy_link(friend) == link
}

test "a friend who opens a link gets the same plan, and is asked only once" {
  friend = open_tab(link_to_study(), browser: "friend")
  expect friend.is_visible(question)
  friend.click("Open it")
  friend.reload()
  expect not friend.is_visible(question)
  expect answer(friend) == "Buy 2 rolls" and strip_numbers(friend) == "1 2a 3 4 5a 5b 6"
}

test "a link doesn't cost anyone their own room" {
  link = link_to_study()
  friend = open_tab("/", browser: "friend")
  enter(friend, "Wall 1 width", "444")
  friend.visit(link)
  friend.click("Cancel")
  expect friend.value("Wall 1 width") == "444"
  friend.visit(link)
  friend.click("Open it")
  friend.click("Undo")
  expect friend.value("Wall 1 width") == "444"
}

test "a room that a link replaced can be brought back on another day" {
  link = link_to_study()
  friend = open_tab("/", browser: "friend")
  enter(friend, "Wall 1 width", "444")
  friend.visit(link)
  friend.click("Open it")
  friend.close()

  later = open_tab("/", browser: "friend")
  later.click("Start from")
  later.click("Earlier room 1: 4 walls, 14.240 m")
  expect later.value("Wall 1 width") == "444"
}

test "a link that's been cut short is refused" {
  tab = open_tab(link_to_study().first_bytes(87), browser: "friend")
  expect tab.is_visible("That link is damaged, so it wasn't opened.")
  expect answer(tab) == "Buy 8 rolls"
}

// The proofs are for values that are in range, and these two ways in don't pass through a field.
test "a room with a value that's out of range isn't used, from a link or from storage" {
  (field, good, bad) = each(
    ("width", 500 * mm, 0),
    ("height", 2400 * mm, 20_000 * mm + 1),
    ("left", 400 * mm, -1),
    ("repeat", 800 * mm, -800 * mm),
    ("repeat", 800 * mm, 800 * mm + 1),
    ("trim", 50 * mm, -50 * mm),
    ("first_strip_percent", 100, 101),
    ("overlap", 0, 40 * mm + 1),
    ("spoiled", 0, 1000 * mm + 1),
    ("spoiled", 0, -1),
  )
  text = json.encode(study).replace("\"{field}\":{good}", "\"{field}\":{bad}")
  friend = open_tab("/#room={codec.base64(text)}", browser: "friend")
  expect friend.is_visible("That link is damaged, so it wasn't opened.")

  tab = open_blank_tab()
  tab.store(:local, "wallpaper.project", text)
  tab.visit("/")
  expect answer(tab) == "Buy 8 rolls"
}

type Step = measure | open_link | start_from_example | reload | change_tabs

// The first wall's width in the room that's open, and in each that's offered after the examples.
fn widths_on_offer(tab: BrowserTab) -> List<Text> {
  var widths: List<Text> = [tab.value("Wall 1 width")]
  tab.click("Start from")
  for title in tab.texts(role(:menuitem))[examples.all.size..] {
    tab.click(title)
    widths.push(tab.value("Wall 1 width"))
    tab.click("Start from")
  }

  widths
}

test "no room that was measured is lost, however it comes to be replaced" {
  set_time_limit(120s)
  var dice = random.new(each(0..6)), tab = open_with(study), other = open_tab("/")
  var measured = List<Text>(), is_own_room = false
  for turn in 0..15 {
    match Step.all[dice.below(Step.all.size)] {
      :measure => {
        // Measuring the same room again corrects it.
        if is_own_room { _ = measured.pop() }
        enter(tab, "Wall 1 width", "{400 + turn}")
        measured.push("{400 + turn}")
        is_own_room = true
      }
      :open_link => {
        tab.visit("/#room={codec.base64(json.encode(study))}")
        tab.click("Open it")
        is_own_room = false
      }
      :start_from_example => {
        tab.click("Start from")
        tab.click("One feature wall")
        is_own_room = false
      }
      :reload => tab.reload()
      :change_tabs => (tab, other) = (other, tab)
    }
  }

  on_offer = widths_on_offer(open_tab("/"))
  expect measured.filter(width => not on_offer.has(width)) == []
}

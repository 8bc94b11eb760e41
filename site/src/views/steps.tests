// Steps that the page tests share.
import json
import test_tabs { BrowserTab, css, open_blank_tab, open_tab }

import ../rules/project { Project }
import ../rules/units { mm }

pub fn open_with(project: Project) -> BrowserTab {
  tab = open_blank_tab()
  tab.store(:local, "wallpaper.project", json.encode(project))
  tab.visit("/")
  tab
}

pub fn start_from(tab: BrowserTab, title: Str) {
  tab.click("Start from")
  tab.click(title)
}

pub fn open_example(title: Str) -> BrowserTab {
  tab = open_tab("/")
  start_from(tab, title)
  tab
}

pub fn saved_project(tab: BrowserTab) -> Project {
  text = tab.stored(:local, "wallpaper.project") else panic("nothing was saved")
  json.try_decode<Project>(text) else panic("what was saved can't be read")
}

pub fn enter(tab: BrowserTab, field: Str, text: Str) {
  tab.type(field, text)
  tab.press("enter")
}

// Copies a link, which has to lead to the tests' site, and returns what follows the host. In
// Chromium, each of a test's browsers has a host of its own under page.test.
pub fn copy_link(tab: BrowserTab) -> Text {
  tab.click("Copy a link")
  link = tab.copied() else panic("nothing was copied")
  (before, address) = link.cut_text("page.test")
  if not before.starts_with("https://") { panic("the link has no scheme") }
  address else panic("the link leads to another site")
}

// The nearest mark on a metric tape.
pub fn on_tape(length: Int) -> Int { (length + mm / 2) / mm * mm }

pub fn answer(tab: BrowserTab) -> Text { tab.texts(css(".verdict h2")).join(" ") }

pub fn strip_numbers(tab: BrowserTab) -> Text { tab.texts(css("#room .number")).join(" ") }

// The cuts and waste that are drawn on the roll with this number.
pub fn stretches_on(tab: BrowserTab, number: Int) -> List<Text> {
  roll = ".roll:nth-child({number})"

  // The roll's first child is its pattern.
  List.filled_by(
    tab.count(css("{roll} .stretch")),
    i => tab.name_of(css("{roll} .stretch:nth-child({i + 2})")),
  )
}

pub fn breakdown(tab: BrowserTab) -> List<Text> {
  tab.texts(css("#why li > :not(.reason)")).chunks(3).map(row => row.join(" | "))
}

// Enters the room that rules/samples.tests calls the study, whose plan was worked out by hand.
pub fn open_study() -> BrowserTab {
  tab = open_tab("/")
  for number in [4, 2] { tab.click("Remove Wall {number}") }
  for (field, text) in [
    ("1 width", "150"),
    ("1 height", "240"),
    ("1 door width", "80"),
    ("1 door height", "200"),
    ("1 door from left corner", "40"),
    ("2 width", "140"),
    ("2 height", "240"),
    ("2 window width", "100"),
    ("2 window from left corner", "30"),
  ] {
    enter(tab, "Wall {field}", text)
  }

  tab.click("Wallpaper")
  enter(tab, "Roll width", "50")
  enter(tab, "Roll length", "10 m")
  enter(tab, "Pattern repeat", "80")
  tab.click("Straight across")
  tab.click("At the pattern's top")
  tab
}

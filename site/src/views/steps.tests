// Steps that the page tests share.
import test_tabs { BrowserTab, css }

pub fn enter(tab: BrowserTab, field: Str, text: Str) {
  tab.type(field, text)
  tab.press("enter")
}

pub fn answer(tab: BrowserTab) -> Text { tab.texts(css(".verdict h2")).join(" ") }

pub fn strip_numbers(tab: BrowserTab) -> Text { tab.texts(css("#room .number")).join(" ") }

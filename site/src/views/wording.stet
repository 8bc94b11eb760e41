// Phrases that several views share.

// "1", "1 and 2", or "1, 2 and 3".
pub fn series(items: [Text]) -> Text {
  last = items.size - 1
  if last == 0 { items[0] } else { "{items[..last].join(", ")} and {items[last]}" }
}

// Reads the cutting list for the page tests. A column is found by its heading.
import test_tabs { BrowserTab, css }

// Plain paper has no `phase`. `notes` includes any marks for slivers.
pub data Row { piece: Text, roll: Text, skip: Text, length: Text, phase: Text?, notes: Text }

pub fn headings(tab: BrowserTab) -> List<Text> { tab.texts(css("#cuts th")) }

pub fn rows(tab: BrowserTab) -> List<Row> {
  columns = headings(tab)
  tab.texts(css("#cuts tbody td")).chunks(columns.size).map(cells => Row {
    piece: cells[place_of("Piece", columns)],
    roll: cells[place_of("Roll", columns)],
    skip: cells[place_of("Skip", columns)],
    length: cells[place_of("Then cut", columns)],
    phase: columns.find("Starts into pattern").map(place => cells[place]),
    notes: cells[place_of("Notes", columns)],
  })
}

fn place_of(heading: Str, columns: [Text]) -> Size {
  columns.find(heading) else panic("the list has no column for {heading}")
}

// Each row, with bars between its cells.
pub fn row_texts(tab: BrowserTab) -> List<Text> {
  rows(tab).map(row => {
    phase = row.phase.map(it => "{it} | ") else ""
    "{row.piece} | {row.roll} | {row.skip} | {row.length} | {phase}{row.notes}"
  })
}

pub fn skips(tab: BrowserTab) -> List<Text> { rows(tab).map(row => row.skip) }
pub fn lengths(tab: BrowserTab) -> List<Text> { rows(tab).map(row => row.length) }
pub fn notes(tab: BrowserTab) -> List<Text> { rows(tab).map(row => row.notes) }

// What the list says of the piece with this label.
pub fn notes_of(tab: BrowserTab, label: Str) -> Text {
  rows(tab).first_where(row => row.piece == label)?.notes else panic("{label} isn't listed")
}

pub fn sliver_marks(tab: BrowserTab) -> List<Text> { tab.texts(css("#cuts .badge")) }

// The paragraphs above the list.
pub fn advice(tab: BrowserTab) -> List<Text> { tab.texts(css("#cuts .note")) }

// The headings that the list can be sorted by.
pub fn orders(tab: BrowserTab) -> List<Text> { tab.texts(css("#cuts th button")) }

pub fn sort_by(tab: BrowserTab, heading: Str) { tab.click(css("#cuts th button", text: heading)) }

// A phone hides the headings, so there the cells can be counted, but not read as rows.
pub fn cell_count(tab: BrowserTab) -> Int { tab.count(css("#cuts tbody td")) }

// Whether every cell, and all that's in it, is within a screen this wide.
pub fn fits_in(tab: BrowserTab, width: F64) -> Bool {
  boxes = tab.bounding_boxes(css("#cuts tbody td, #cuts tbody td *"))
  not tab.overflows_horizontally(css("html"))
    and not tab.overflows_horizontally(css("#cuts .cuts"))
    and boxes.all(box => 0.0 <= box.x and box.x + box.width <= width)
}

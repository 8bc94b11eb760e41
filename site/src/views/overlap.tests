import test_tabs { BrowserTab, css }

import ../rules/estimate { Estimate }
import ../rules/paper { Hanging }
import ../rules/project { Project }
import ../rules/samples { bare_room, fussy_project }
import ../rules/units { mm, to_mm }
import ./listed { notes_of }
import ./steps { answer, enter, open_with }

with test_tabs

const field = "Overlap at corners"

fn open_room() -> BrowserTab {
  tab = open_with(bare_room([3450, 2900, 3450, 2900]))
  tab.click("Hanging")
  tab
}

// Whether a part is drawn from `left` in the room, with the paper from `inset` across it.
fn has_part(tab: BrowserTab, label: Str, left: F64, inset: F64, width: F64) -> Bool {
  place = "[transform^='translate({left - inset} '][x='{inset}'][width='{width}']"
  tab.count(css("#room .hung[data-tip*=' {label}:']{place}")) == 1
}

test "an overlap slits the strips that turn a corner, and each is still one cut" {
  tab = open_room()
  expect (tab.value(field), answer(tab)) == ("0", "Buy 6 rolls")
  expect tab.has_text(css("aside"), "1 to 2.5 cm is usual")
  expect notes_of(tab, "7") == "Walls 1 and 2" and has_part(tab, "7", 3180.0, 0.0, 530.0)

  enter(tab, field, "2.5")
  expect answer(tab) == "Buy 7 rolls" and listed.rows(tab).size == 25
  expect tab.is_visible("Wall area ÷ roll area says 6, which is 1 roll short.")
  expect notes_of(tab, "7") == "Walls 1 and 2, slit into 29.5 cm and 23.5 cm"
  expect notes_of(tab, "19") == "Walls 3 and 4, slit into 33.5 cm and 19.5 cm"

  // The rest of strip 7 starts at the corner, so the seam after it is 23.5 cm along wall 2.
  expect has_part(tab, "7", 3180.0, 0.0, 295.0) and has_part(tab, "7", 3450.0, 295.0, 235.0)
  expect has_part(tab, "8", 3685.0, 0.0, 530.0)
  expect tab.count(css("#room .number")) == 25

  tab.click("Start a fresh strip")
  expect answer(tab) == "Buy 7 rolls" and listed.rows(tab).size == 26
  expect tab.value(field) == "2.5" and not listed.notes(tab).any(it => it.contains("slit into"))
}

test "an overlap that's over 4 cm, or negative, is refused" {
  tab = open_room()
  enter(tab, field, "4")
  enter(tab, field, "4.1")
  expect tab.is_visible("Overlap at corners can't be “4.1”. Enter 0 to 4 cm.")
  enter(tab, field, "-1")
  expect tab.has_text(css(".toasts"), "Overlap at corners can't be “-1”.")
  expect tab.value(field) == "4"

  tab.click("Inches")
  enter(tab, field, "1 5/8")
  expect tab.is_visible("Overlap at corners can't be “1 5/8”. Enter 0 to 1 9/16 in.")
}

test "the overlap is saved, and can be undone" {
  tab = open_room()
  for overlap in ["2.5", "1"] { enter(tab, field, overlap) }
  tab.click("Undo")
  tab.reload()
  tab.click("Hanging")
  expect (tab.value(field), answer(tab)) == ("2.5", "Buy 7 rolls")
}

test "the laps count as cut away, which says so" {
  // Three laps of 2.5 cm and the 47.5 cm off strip 25 come to 2490 mm of roll.
  tab = open_room()
  expect not tab.has_text(css("#why"), "laps")
  enter(tab, field, "2.5")
  expect tab.texts(css("#why li:nth-child(2) > *"))[..3] == [
    "Cut away",
    "Parts of strips that lie over a door or a window, or past a wall's edge, and the laps at corners.",
    "2.490 m",
  ]
}

test "the laps are spoken of only while the room has a corner" {
  tab = open_with(Project { ..bare_room([3450, 2900]), hanging: Hanging { overlap: 25 * mm } })
  cut_away = "Parts of strips that lie over a door or a window, or past a wall's edge"
  expect tab.is_visible("{cut_away}, and the laps at corners.")
  expect listed.advice(tab) == [
    "A slit strip's parts are given from the left. Run the paper 2.5 cm past each corner, "
      + "and hang the rest from the corner, over that lap.",
  ]

  tab.click("Remove Wall 2")
  expect listed.advice(tab).is_empty() and tab.is_visible("{cut_away}.")
}

test "a narrowed strip that turns two corners is narrowed first, and then slit twice" {
  hanging = Hanging { overlap: 20 * mm, first_strip_percent: 80 }
  tab = open_with(Project { ..bare_room([100, 150, 900]), hanging })
  expect notes_of(tab, "1")
    == "Walls 1 and 2 and 3, slit to 42.4 cm (take 10.6 cm off the left), "
      + "then into 12 cm, 17 cm and 13.4 cm"
}

test "in other rooms too, each part is drawn where it hangs" {
  set_time_limit(120s)
  project = fussy_project(each(0..6))
  (plan, tab) = (Estimate(project), open_with(project))
  expect tab.count(css("#room .hung")) == plan.pieces.sum(it => plan.slit_parts(it.strip).size)
  for piece in plan.pieces {
    for part in plan.slit_parts(piece.strip) {
      corner = "[transform^='translate({to_mm(part.left - part.inset)} ']"
      size = "[x='{to_mm(part.inset)}'][width='{to_mm(part.width())}']"
      expect tab.count(css("#room .hung[data-tip*=' {piece.label()}:']{corner}{size}")) == 1
    }
  }
}

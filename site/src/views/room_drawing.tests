import test_tabs { BrowserTab, css, open_tab, wait }

import ../rules/estimate { Estimate }
import ../rules/samples { random_project }
import ./picking
import ./steps { enter, open_example, open_study, open_with }

with test_tabs

fn attributes(tab: BrowserTab, selector: Str, names: [Str]) -> Text {
  names.map(name => tab.attribute(css("#room {selector}"), name) else "missing").join(", ")
}

// The transform says where the pattern's top left corner is, and the rest where the piece is from
// there.
fn paper_of(tab: BrowserTab, piece: Str) -> Text {
  attributes(tab, ".hung[data-tip^='{piece}:']", ["transform", "y", "width", "height"])
}

test "each piece is drawn in its place, with the pattern level across the seams" {
  // The pattern's top is 2450 above the floor, and again every 800 below that.
  tab = open_study()
  expect paper_of(tab, "Strip 4") == "translate(1500 -2450), 50, 500, 2400"
  expect paper_of(tab, "Piece 5a") == "translate(2000 -2450), 50, 500, 300"
  expect paper_of(tab, "Piece 5b") == "translate(2000 -1650), 750, 500, 900"
  expect paper_of(tab, "Strip 6") == "translate(2500 -2450), 50, 400, 2400"
}

test "a half drop is drawn half a repeat lower on every second strip" {
  tab = open_study()
  tab.click("Half a repeat lower")
  tab.click("Anywhere in the pattern")
  expect paper_of(tab, "Strip 3") == "translate(1000 -2450), 50, 500, 2400"
  expect paper_of(tab, "Strip 4") == "translate(1500 -2850), 450, 500, 2400"
  expect paper_of(tab, "Strip 6") == "translate(2500 -2850), 450, 400, 2400"
}

test "a narrowed first strip keeps its right edge, which meets the next strip" {
  tab = open_study()
  tab.click("Hanging")
  tab.type("First strip's width", "40")
  expect paper_of(tab, "Strip 1") == "translate(-300 -2450), 50, 200, 2400"
  expect attributes(tab, ".hung[data-tip^='Strip 1:']", ["x"]) == "300"
  expect tab.is_visible("Wall 1, slit to 20 cm (take 30 cm off the left)")
}

test "an opening is drawn where it is, under the paper that's cut away from it" {
  tab = open_study()
  expect attributes(tab, ".door", ["transform"]) == "translate(400 -2000)"
  tab.click("Walls")
  tab.click("Remove Wall 1 door")
  enter(tab, "Wall 2 window width", "70")
  expect attributes(tab, ".window", ["transform"]) == "translate(1800 -2100)"
  expect attributes(tab, ".cut-away", ["x", "y", "width", "height"]) == "1800, -2100, 200, 1200"
}

test "the caption speaks of dragging only if there's a door or a window" {
  (example, caption) = each(
    ("Four bare walls", "Pick a strip to find it on its roll."),
    ("A bedroom", "Drag a door or a window, or pick a strip to find it on its roll."),
  )
  expect open_example(example).texts(css(".caption")) == [caption]
}

test "a printout has the whole room, even if it's zoomed in, and none of the fields" {
  tab = open_tab("/")
  tab.click("Zoom in")
  wait(1s)
  expect tab.bounding_box(css("#room")).width > tab.bounding_box(css(".frame")).width
  tab.set_printing(true)
  wait(1s)
  expect tab.bounding_box(css("#room")).width == tab.bounding_box(css(".frame")).width
  expect not tab.is_visible("Add a wall")
}

test "a flower on the paper's right edge is as much lower as the next strip hangs" {
  tab = open_study()
  expect tab.count(css("#motif .bloom[transform^='translate(0 200']")) == 2
  expect tab.count(css("#motif .bloom[transform^='translate(500 200']")) == 2
  tab.click("Half a repeat lower")
  expect tab.count(css("#motif .bloom[transform^='translate(500 600']")) == 2
}

test "walls are named with their widths, and a number is in the middle of its piece" {
  tab = open_study()
  expect tab.texts(css(".wall-name")) == ["Wall 1 · 150 cm", "Wall 2 · 140 cm"]
  tab.click("Piece 5b: 100 cm")
  expect attributes(tab, ".number.picked", ["transform"]) == "translate(2250 -450)"
}

test "in other rooms too, each piece is drawn in its place, with its own part of the pattern" {
  project = random_project(each(0..12))
  (plan, tab) = (Estimate(project), open_with(project))
  expect tab.count(css("#room .hung")) == plan.pieces.size
  for piece in plan.pieces {
    (strip, span) = (piece.strip, piece.span)
    into_pattern = (piece.phase + project.hanging.trim) % max(project.paper.repeat, 1)
    corner = "translate({to_mm(strip.left - strip.inset)} {to_mm(-span.top - into_pattern)})"
    size = "{to_mm(strip.right - strip.left)}, {to_mm(span.top - span.bottom)}"
    expect paper_of(tab, picking.name(piece)) == "{corner}, {to_mm(into_pattern)}, {size}"
  }
}

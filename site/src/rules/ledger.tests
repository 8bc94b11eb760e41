import ./geometry
import ./paper { Paper }
import ./project { Project }
import ./room { Rect }
import ./samples { exact_mm, fussy_project, random_project, spoiled_project, study }

test "the study's paper is accounted for as it was by hand" {
  // The walls have 6.96 m², less 1.6 for the door and 1.2 for the window. A roll has 5 m².
  plan = Estimate(study)
  expect (rolls_by_area(plan), plan.rolls.size) == (1, 2)
  expect entries(plan).map(entry => (entry.fate, exact_mm(entry.length))) == [
    (:on_wall, 8320),
    (:cut_away, 2880),
    (:trim, 700),
    (:waste(:spoiled), 0),
    (:waste(:lead_in), 0),
    (:waste(:matching), 3 * 700 + 600 + 700),
    (:waste(:short_end), 0),
    (:waste(:spare), 4700),
  ]
}

test "the study's spoiled paper is told apart from the matching that it leads to" {
  // Each roll's first strip now waits 550 for the pattern's top, which leaves no room for 5a on
  // roll 1.
  plan = Estimate(Project { ..study, paper: Paper { ..study.paper, spoiled: 250 * mm } })
  expect (rolls_by_area(plan), plan.rolls.size) == (1, 2)
  expect entries(plan)[3..].map(entry => (entry.fate, exact_mm(entry.length))) == [
    (:waste(:spoiled), 2 * 250),
    (:waste(:lead_in), 0),
    (:waste(:matching), 550 + 2 * 700 + 550 + 600 + 700 + 300),
    (:waste(:short_end), 300),
    (:waste(:spare), 3200),
  ]
}

test "in any room, the entries add up to the rolls, and none is negative" {
  seed = each(0..150)
  plan = Estimate(each(random_project(seed), spoiled_project(seed)))
  lengths = entries(plan).map(entry => entry.length)
  expect lengths.sum() == plan.rolls.size * plan.paper.length
  expect lengths.all(length => length >= 0)
  expect rolls_by_area(plan) <= plan.rolls.size
}

// The entry is whatever the others leave over, so they'd add up even if it were wrong.
test "what's said to be cut away is what's shaded in the room, slit off or in a lap" (seed: u32) {
  plan = Estimate(each(random_project(seed), fussy_project(seed)))
  shaded = plan.pieces.flat_map(piece => geometry.cut_away(plan, piece)).sum(rect => rect.area())
  slit =
    plan.pieces.sum(it => (plan.paper.width - it.strip.width()) * (it.span.top - it.span.bottom))

  // Where a lap lies over an opening, it's already shaded.
  laps = plan.room.walls[1..].map(wall => Rect { ..wall, right: wall.left + plan.hanging.lap() })
  lapped = laps.sum(lap => {
    lap.area() - plan.room.openings.filter_map(it => it.intersection(lap)).sum(it => it.area())
  })

  expect entries(plan)
    .has(Entry { fate: :cut_away, length: (shaded + slit + lapped) / plan.paper.width / mm * mm })
}

// A claim says nothing about a call that panics.
test "even an unlikely project is planned or refused, and area never asks for more" (
  entered: Project,
) {
  set_time_limit(120s)
  plan = Estimate(entered) catch refusal {
    expect refusal.needed > entered.paper.length
    return
  }

  expect entries(plan).all(entry => entry.length >= 0)
  expect rolls_by_area(plan) <= plan.rolls.size
  expect Set.of(plan.sources().map(source => source.cut.piece.label())).size == plan.pieces.size
}

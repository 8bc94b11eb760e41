import ./project { Project }
import ./samples { study, wall_of }
import ./units { mm }

test "a strip that wraps onto a lower wall is cut away above it" {
  plan = Estimate(Project { ..study, walls: [wall_of(300, 2600), wall_of(200, 2400)] })
  expect cut_away(plan, plan.pieces[0])
    == [Rect { left: 300 * mm, right: 500 * mm, bottom: 2400 * mm, top: 2600 * mm }]
}

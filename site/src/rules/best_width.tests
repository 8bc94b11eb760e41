import ./paper { Paper }
import ./samples { bare_room, door_wall, fussy_project }
import ./units { mm }

fn finished(project: Project) -> Search {
  var search = Search(project)
  while not search.is_done() { search = search.next() }
  search
}

test "a width that lets the door span two strips saves a roll" {
  search = finished(door_wall)
  expect search.present() == Trial { percent: 100, rolls: 2, slivers: 0 }
  expect search.best() == Trial { percent: 80, rolls: 1, slivers: 0 }
}

test "with as many rolls, the widest that has no sliver is picked" {
  search = finished(bare_room([3200]))
  expect search.present() == Trial { percent: 100, rolls: 2, slivers: 1 }
  expect search.best() == Trial { percent: 80, rolls: 2, slivers: 0 }
}

test "the present width is tried, even if it's between two of the others" {
  // At 80% the wall takes a fifth strip, and at 85% there's a sliver before the corner.
  search = finished(with_width(bare_room([1080, 940]), 82))
  expect search.best() == Trial { percent: 82, rolls: 1, slivers: 0 }
}

test "widths for which the rolls are too short are skipped" {
  // With a half drop, this roll is too short for an even strip, so only one strip will do.
  paper = Paper {
    width: 530 * mm,
    length: 2600 * mm,
    repeat: 600 * mm,
    matching: :half_drop,
    roll_start: :pattern_top,
  }

  search = finished(with_width(Project { ..bare_room([500]), paper }, 50))
  expect search.present() is none and search.best() == Trial { percent: 100, rolls: 1, slivers: 0 }
  expect finished(Project { ..bare_room([600]), paper }).best() is none
}

test "in any room, no width that's tried does better than the one that's picked" (seed: u32) {
  set_time_limit(120s)
  entered = fussy_project(seed)
  var project = Project {
    ..entered,
    walls: entered.walls[..min(entered.walls.size, 2)],
    centering: none,
  }

  best = finished(project).best() else panic("its rolls are long enough")
  var results = List<(Int, Int, Int)>()
  for percent in [Int(project.hanging.first_strip_percent)] + List.filled_by(19, i => 100 - 5 * i) {
    project.hanging.first_strip_percent = percent
    plan = Estimate(project)
    results.push((plan.rolls.size, slivers.of(plan).size, 100 - percent))
  }

  expect results.sorted()[0] == (best.rolls, best.slivers, 100 - best.percent)
}

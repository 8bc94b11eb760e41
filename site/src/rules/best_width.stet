// Finds the first strip's best width. It goes a width at a time, so that the page can show its
// progress and stop it.
import ./estimate { Estimate }
import ./paper { Hanging, Percent }
import ./project { Project }
import ./slivers

pub data Trial { percent: Percent, rolls: Int, slivers: Int }

// The least is the best.
fn Trial.rank(self) -> (Int, Int, Int) { (@rolls, @slivers, -@percent) }

pub fn with_width(project: Project, percent: Percent) -> Project {
  Project { ..project, hanging: Hanging { ..project.hanging, first_strip_percent: percent } }
}

// Returns none if the rolls are too short.
fn try_width(project: Project, percent: Percent) -> Trial? {
  plan = Estimate(with_width(project, percent)) catch _ { return none }
  Trial { percent, rolls: plan.rolls.size, slivers: slivers.of(plan).size }
}

// The present width comes first, and then 10%, 15% and so on.
pub const width_count = 20

fn width_at(project: Project, turn: Int) -> Percent {
  require 0 <= turn < width_count

  if turn == 0 { project.hanging.first_strip_percent } else { 5 + 5 * turn }
}

// `present` is how the present width does, and `best` is the best of the first `tried`.
pub type Search {
  pub readonly project: Project,
  pub readonly tried: Int = 0,
  pub readonly present: Trial? = none,
  pub readonly best: Trial? = none,
}

pub fn Search.new(project: Project) -> Search { Search { project } }

pub fn Search.is_done(self) -> Bool { @tried == width_count }

// The search once it has tried one more width.
pub fn Search.next(self) -> Search {
  require not @is_done()

  trial = try_width(@project, width_at(@project, @tried))
  is_better = trial is some(new) and (@best is not some(known) or new.rank() < known.rank())
  Search {
    project: @project,
    tried: @tried + 1,
    present: if @tried == 0 { trial } else { @present },
    best: if is_better { trial } else { @best },
  }
}

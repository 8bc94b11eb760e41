// Finds the first strip's best width. It goes a width at a time, so that the page can show its
// progress and stop it.
import ./estimate { Estimate }
import ./paper { Hanging, Percent }
import ./project { Project }
import ./slivers

pub data Trial { percent: Percent, rolls: Int, slivers: Int }

pub fn with_width(project: Project, percent: Percent) -> Project {
  Project { ..project, hanging: Hanging { ..project.hanging, first_strip_percent: percent } }
}

// Returns none if the rolls are too short.
fn try_width(project: Project, percent: Percent) -> Trial? {
  claim (result is none) == (Estimate(with_width(project, percent)) fails)
  claim if result is some(trial) and Estimate(with_width(project, percent)) returns plan {
    trial.rolls == plan.rolls.size and trial.slivers == slivers.of(plan).size
  }

  claim if result is some(trial) { trial.percent == percent }

  plan = Estimate(with_width(project, percent)) catch _ { return none }
  Trial { percent, rolls: plan.rolls.size, slivers: slivers.of(plan).size }
}

// The present width comes first, and then 10%, 15% and so on.
pub const width_count = 20

fn width_at(project: Project, turn: Int) -> Percent {
  require 0 <= turn < width_count

  if turn == 0 { project.hanging.first_strip_percent } else { 5 + 5 * turn }
}

// `trials` has what came of each width so far.
pub type Search { pub readonly project: Project, pub readonly trials: List<Trial?> = [] }
  claim @trials.size <= width_count
  claim every turn, trial in @trials { is_result(@project, width_at(@project, turn), trial) }

spec fn is_result(project: Project, percent: Percent, trial: Trial?) -> Bool {
  try_width(project, percent) returns _ and try_width(project, percent) == trial
}

pub fn Search.new(project: Project) -> Search {
  claim result.project == project

  Search { project }
}

pub fn Search.is_done(self) -> Bool { @trials.size == width_count }

// The search once it has tried one more width.
pub fn Search.next(self) -> Search {
  require not @is_done()
  claim result.project == @project and result.trials.size == @trials.size + 1

  Search { ..self, trials: @trials + [try_width(@project, width_at(@project, @trials.size))] }
}

pub fn Search.present(self) -> Trial? { @trials[0] }

// Returns none if the rolls are too short at every width.
pub fn Search.best(self) -> Trial? {
  claim if result is not none { @trials.has(result) }
  claim every trial in @trials {
    if trial is some(other) { result is some(best) and is_as_good(best, other) }
  }

  @trials.filter_map(it => it).min_by(it => (it.rolls, it.slivers, -it.percent))
}

spec fn is_as_good(best: Trial, other: Trial) -> Bool {
  if best.rolls != other.rolls { return best.rolls < other.rolls }
  if best.slivers != other.slivers { return best.slivers < other.slivers }
  best.percent >= other.percent
}

// The width that's picked can be planned, and takes no more rolls than she was told to buy.
pub proof fn never_adds_a_roll(search: Search) {
  require search.is_done()
  claim if Estimate(search.project) returns before {
    search.best() is some(best)
      and Estimate(with_width(search.project, best.percent)) returns after
      and after.rolls.size <= before.rolls.size
  }

  prove with_width(search.project, width_at(search.project, 0)) == search.project
  prove is_result(search.project, width_at(search.project, 0), search.trials[0])
}

pub proof fn tries_every_fifth_percent(search: Search, percent: Percent) {
  require search.is_done() and percent % 5 == 0
  claim is_result(search.project, percent, search.trials[percent / 5 - 1])
}

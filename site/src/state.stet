// What the page knows. Everything that it shows is derived from the project.
import ./examples
import ./rules/estimate { Estimate }
import ./rules/project { Project }
import ./rules/roll { TooShort }
import ./rules/units { Units }

pub type Outcome = planned(Estimate) | refused(TooShort)

pub var project = examples.bedroom
pub var units = Units.metric
pub live outcome = outcome_of(@project)

fn outcome_of(entered: Project) -> Outcome {
  :planned(Estimate(entered) catch too_short { return :refused(too_short) })
}

pub fn change(make_change: fn(edit Project)) { make_change(edit @project) }

pub fn set_units(chosen: Units) { @units = chosen }

// What the page knows. Everything that it shows is derived from the project.
import storage

import extra/undo { History }

import ./examples
import ./rules/estimate { Estimate }
import ./rules/project { Project }
import ./rules/roll { TooShort }
import ./rules/units { Units }

pub type Outcome = planned(Estimate) | refused(TooShort)

var history = History<Project>.new()

// After another tab's change, Undo would erase that tab's work.
live saved =
  storage.slot("wallpaper.project", examples.bedroom, on.outside_change: @history.clear())

live saved_units = storage.slot("wallpaper.units", Units.metric)

pub live project = @saved.value
pub live units = @saved_units.value
pub live outcome = outcome_of(@project)
pub live can_undo = @history.can_undo()
pub live can_redo = @history.can_redo()

fn outcome_of(entered: Project) -> Outcome {
  :planned(Estimate(entered) catch too_short { return :refused(too_short) })
}

// Makes one step that can be undone, and saves it.
pub fn change(make_change: fn(edit Project)) {
  var next = copy @saved.value
  @history.change(edit next, make_change)
  @saved.set(next)
}

pub fn go_back() {
  var next = copy @saved.value
  if @history.undo(edit next) { @saved.set(next) }
}

pub fn go_forward() {
  var next = copy @saved.value
  if @history.redo(edit next) { @saved.set(next) }
}

pub fn set_units(chosen: Units) { @saved_units.set(chosen) }

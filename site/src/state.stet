// What the page knows. Everything that it shows is derived from the project.
import storage

import extra/undo { History }

import ./examples
import ./rules/estimate { Estimate }
import ./rules/project { Project }
import ./rules/roll { TooShort }
import ./rules/units { Units }

pub type Outcome = planned(Estimate) | refused(TooShort)

var history = History<Project>.new()

// What the project would be if the drag that's under way were let go.
var trial: Project? = none

// This goes up at every edit, so that slow work can tell when it's out of date.
pub var edit_count = 0

live saved = storage.slot("wallpaper.project", examples.bedroom, on.outside_change: forget_edits())
live saved_units = storage.slot("wallpaper.units", Units.metric)
live saved_earlier = storage.slot("wallpaper.earlier", List<Project>())

pub live project = @trial else @saved.value
pub live is_trying = @trial is not none
pub live units = @saved_units.value
pub live earlier_rooms = @saved_earlier.value
pub live outcome = outcome_of(@project)
pub live can_undo = @history.can_undo()
pub live can_redo = @history.can_redo()

fn outcome_of(entered: Project) -> Outcome {
  :planned(Estimate(entered) catch too_short { return :refused(too_short) })
}

// Makes one step that can be undone, and saves it.
pub fn change(make_change: fn(edit Project)) {
  drop_trial()
  var next = copy @saved.value
  @history.change(edit next, make_change)
  save(next)
}

fn save(next: Project) {
  @saved.set(next)
  @edit_count += 1
}

// Opens another room. Undo lasts only as long as the tab, so the one that it replaces is kept.
pub fn start_from(next: Project) {
  replaced = copy @saved.value
  if replaced != next and not examples.all.any(example => example.project == replaced) {
    @saved_earlier.change(rooms => if not rooms.has(replaced) { rooms.push(replaced) })
  }

  change(it => it = next)
}

// Shows a change without saving it. Each call starts again from the saved project.
pub fn try_out(make_change: fn(edit Project)) {
  var next = @saved.value
  make_change(edit next)
  @trial = next
  @edit_count += 1
}

pub fn keep_trial() {
  if @trial.take() is some(tried) { change(it => it = tried) }
}

pub fn drop_trial() { @trial = none }

// After another tab's change, Undo or a drag would erase that tab's work.
fn forget_edits() {
  drop_trial()
  @history.clear()
  @edit_count += 1
}

pub fn go_back() {
  drop_trial()
  var next = copy @saved.value
  if @history.undo(edit next) { save(next) }
}

pub fn go_forward() {
  drop_trial()
  var next = copy @saved.value
  if @history.redo(edit next) { save(next) }
}

pub fn set_units(chosen: Units) { @saved_units.set(chosen) }

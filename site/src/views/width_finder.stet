// The button that finds the first strip's best width.
import worker
import widgets/toasts

import ../rules/best_width { Search, Trial, width_count }
import ../state

// A search goes on if she turns to another tab of the form, so it isn't kept in the view.
var search: Search? = none
var edits_at_start = 0

live is_searching = @search is not none and @edits_at_start == state.edit_count

fn start() {
  if @is_searching { return }
  (@search, @edits_at_start) = (Search(state.project), state.edit_count)
}

fn stop() {
  @search = none
  Window.focus("find-width")
}

task try_widths {
  run while @is_searching
  restart on @edits_at_start

  while @search is some(so_far) and not so_far.is_done() {
    // One width can take seconds in a huge room, so it's only tried here if no worker will start.
    @search = (await worker.run(() => so_far.next())) else so_far.next()
  }

  if @search.take() is some(done) { use_best(done) }
}

fn use_best(done: Search) {
  best = done.best()
    else return toasts.show("These rolls are too short at every width.", kind: :error, duration: 8s)
  chosen = best_width.with_width(done.project, best.percent)
  var message = saving(done.present(), best)
  if chosen != done.project {
    state.change(it => it = chosen)
    width = state.units.length(chosen.hanging.first_width(chosen.paper.width))
    message += " The first strip is now {width} wide."
  }

  toasts.show(message, duration: 12s)
}

fn saving(present: Trial?, best: Trial) -> Text {
  before = present else return "Found a width for which these rolls are long enough."
  (rolls, slivers) = (before.rolls - best.rolls, before.slivers - best.slivers)
  (rolls_text, slivers_text) =
    (rolls.with_noun("roll", "rolls"), slivers.abs().with_noun("sliver", "slivers"))
  match (rolls, slivers) {
    (0, 0) => "Nothing saves a roll or a sliver."
    (0, _) => "Saved {slivers_text}."
    (_, 0) => "Saved {rolls_text}."
    _ if slivers > 0 => "Saved {rolls_text} and {slivers_text}."
    else => "Saved {rolls_text}, but added {slivers_text}."
  }
}

pub view WidthFinder() {
  <div class="finder">
    <button id="find-width" disabled={state.project.centering is not none} on.click={start()}>
      "Find the best width"
    </button>
    if @is_searching and @search is some(so_far) {
      <div class="progress note">
        "{so_far.trials.size} of {width_count}"
        <progress aria-label="Widths tried" max={width_count} value={so_far.trials.size}></progress>
      </div>
      <button on.click={stop()}>"Stop"</button>
    }
  </div>
}

import site
import widgets/dialog
import widgets/shortcuts { Command }
import widgets/toasts
import widgets/tooltips

import ./state
import ./views/cut_list { CutList }
import ./views/motif { Motif }
import ./views/rolls_drawing { RollsDrawing }
import ./views/room_section { RoomSection }
import ./views/shortfall { Shortfall }
import ./views/sidebar { Sidebar }
import ./views/toolbar { Toolbar }
import ./views/verdict { Refusal, Verdict }

const config = site.Config { base: "./" }

type Shortcut = undo | redo | cancel_drag

const commands = [
  Command { id: Shortcut.undo, label: "Undo", keys: "mod+z" },
  Command { id: Shortcut.redo, label: "Redo", keys: "mod+shift+z" },
  Command { id: Shortcut.cancel_drag, label: "Cancel a drag", keys: "escape" },
]

fn run(shortcut: Shortcut) {
  match shortcut {
    :undo => state.go_back()
    :redo => state.go_forward()
    :cancel_drag => state.drop_trial()
  }
}

view Page() {
  var listener = shortcuts.Listener()

  <div class="page" on.keydown={if @listener.press(event, commands) is some(id) { run(id) }}>
    <header>
      <hgroup>
        <h1>"How Many Wallpaper Rolls"</h1>
        <p class="note">"Counted strip by strip, with the pattern matched."</p>
      </hgroup>
      <Toolbar/>
    </header>
    <div class="workspace">
      <Sidebar/>
      <Plan/>
    </div>
    <dialog.ConfirmDialog/>
    <toasts.ToastList/>
    <tooltips.Tooltips/>
  </div>
}

view Plan() {
  <main>
    <Motif paper={state.project.paper}/>
    match state.outcome {
      :planned(estimate) => {
        <Verdict estimate={estimate}/>
        <RoomSection estimate={estimate}/>
        if not estimate.rolls.is_empty() {
          <RollsDrawing estimate={estimate}/>
          <Shortfall estimate={estimate}/>
          <CutList estimate={estimate}/>
        }
      }
      :refused(too_short) => <Refusal too_short={too_short}/>
    }
  </main>
}

import site
import widgets/tooltips

import ./state
import ./views/motif { Motif }
import ./views/rolls_drawing { RollsDrawing }
import ./views/room_drawing { RoomDrawing }
import ./views/shortfall { Shortfall }
import ./views/sidebar { Sidebar }
import ./views/toolbar { Toolbar }
import ./views/verdict { Refusal, Verdict }

const config = site.Config { base: "./" }

view Page() {
  <div class="page">
    <header>
      <h1>"How Many Wallpaper Rolls"</h1>
      <Toolbar/>
    </header>
    <div class="workspace">
      <Sidebar/>
      <main>
        <Motif paper={state.project.paper}/>
        match state.outcome {
          :planned(estimate) => {
            <Verdict estimate={estimate}/>
            <RoomDrawing estimate={estimate}/>
            if not estimate.rolls.is_empty() {
              <RollsDrawing estimate={estimate}/>
              <Shortfall estimate={estimate}/>
            }
          }
          :refused(too_short) => <Refusal too_short={too_short}/>
        }
      </main>
    </div>
    <tooltips.Tooltips/>
  </div>
}

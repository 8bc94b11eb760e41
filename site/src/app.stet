import site

import ./state
import ./views/motif { Motif }
import ./views/room_drawing { RoomDrawing }
import ./views/verdict { Refusal, Verdict }
import ./views/walls_form { WallsForm }

const config = site.Config { base: "./" }

view Page() {
  <div class="page">
    <header>
      <h1>"How Many Wallpaper Rolls"</h1>
    </header>
    <div class="workspace">
      <aside aria-label="Measurements"><WallsForm/></aside>
      <main>
        <Motif paper={state.project.paper}/>
        match state.outcome {
          :planned(estimate) => {
            <Verdict estimate={estimate}/>
            <RoomDrawing estimate={estimate}/>
          }
          :refused(too_short) => <Refusal too_short={too_short}/>
        }
      </main>
    </div>
  </div>
}

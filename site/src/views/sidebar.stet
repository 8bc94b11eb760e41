// Everything that's entered, in three tabs.
import widgets/tabs

import ../state
import ./hanging_form { HangingForm }
import ./paper_form { PaperForm }
import ./walls_form { WallsForm }

table Topic | label: Str {
  walls     | "Walls"
  paper     | "Wallpaper"
  hanging   | "Hanging"
}

pub view Sidebar() {
  var topic = Topic.walls

  <aside aria-label="Measurements">
    <tabs.Tabs
      id="topics"
      class="topics"
      aria-label="What to enter"
      items={Topic.all}
      selected={@topic}
      on.select={@topic = value}
    >
      view label(tab) { {tab.label} }
    </tabs.Tabs>
    <tabs.Panel id="topics" class="form" key={@topic}>
      match @topic {
        :walls => <WallsForm/>
        :paper => <PaperForm/>
        :hanging => <HangingForm/>
      }
    </tabs.Panel>
    // On a phone the answer is off the screen while these fields are on it.
    if state.outcome is :planned(estimate) {
      <p class="running-count" aria-hidden="true">
        {estimate.rolls.size.with_noun("roll", "rolls")}
      </p>
    }
  </aside>
}

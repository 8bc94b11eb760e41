import test_tabs { open_tab }

import ../rules/project { Project }
import ../rules/room { Wall }
import ../rules/samples { study }
import ../rules/units { Units, mm }
import ./steps { enter, open_with, saved_project }

with test_tabs

const field = "Wall 1 width"

// Neither kind of unit shows this width exactly.
const odd_wall = Project {
  ..study,
  walls: [Wall { width: 3000 * mm + mm / 10, height: 2400 * mm }],
}

type Input = nothing | typing | pasting
type Exit = enter_key | tab_key | click

test "a field's figures are used just if she put them there, however she leaves it" {
  set_time_limit(120s)
  (chosen, input, exit) = (each(Units.all), each(Input.all), each(Exit.all))
  tab = open_with(odd_wall)
  tab.click(chosen.label)
  shown = tab.value(field)
  match input {
    :nothing => tab.focus(field)
    :typing => tab.type(field, shown)
    :pasting => {
      tab.type(field, "")
      tab.paste(field, shown)
    }
  }

  expect saved_project(tab) == odd_wall
  match exit {
    :enter_key => tab.press("enter")
    :tab_key => tab.press("tab")
    :click => tab.click("Wallpaper")
  }

  if input is not :nothing {
    expect chosen.read(shown) == Int(saved_project(tab).walls[0].width)
    tab.click("Undo")
  }

  expect saved_project(tab) == odd_wall and tab.is_disabled("Undo")
}

test "what's half typed outlasts another tab's entry in the same field" {
  (first, second) = (open_with(odd_wall), open_tab("/"))
  second.type(field, "50")
  enter(first, field, "400")
  expect second.value(field) == "50"
  second.press("tab")
  expect saved_project(first).walls[0].width == 500 * mm
}

// A link that carries the whole project. It's after the #, so it's never sent to the page's host.
import browser
import codec
import icons { Icon }
import json
import router
import widgets/dialog
import widgets/toasts

import ../rules/project { Project }
import ../state

const prefix = "room="

action copy_link() {
  skip if running

  address = window.location.href
  link = "{address.cut('#').0}#{prefix}{codec.base64(json.encode(state.project))}"
  if await Clipboard.write(link) {
    toasts.show("A link to this room is on the clipboard.", kind: :success)
  } else {
    toasts.show("This browser wouldn't copy the link.", kind: :error)
  }
}

fn decode(code: Str) -> Project? {
  bytes = try codec.from_base64(code)
  json.try_decode<Project>(try bytes.utf8())
}

fn offer_to_open(code: Str) {
  project =
    decode(code) else return toasts.show("That link is damaged, so it wasn't opened.", kind: :error)
  detail = "It replaces the room that's open. You can get that one back under “Start from”."
  if await dialog.confirm("Open the room in this link?", detail: detail, accept: "Open it") {
    state.start_from(project)
  }
}

pub view ShareButton() {
  task open_link {
    loop {
      address = Window.address()
      if address.cut_text("#{prefix}").1 is some(code) {
        // Otherwise a reload would ask again.
        router.replace("#")
        await offer_to_open(code)
      }

      // A link that's pasted into an open tab doesn't load the page again.
      await Window.wait_for(["hashchange"])
    }
  }

  <button
    class="ghost icon"
    aria-label="Copy a link"
    data-tip="Copy a link to this room"
    on.click={copy_link()}
  >
    <Icon name={icons.link}/>
  </button>
}

// Saves the photograph or the plan as a file, and opens a plan.
import browser
import json
import worker
import widgets/toasts

import ../picture/darkroom { finished_photograph }
import ../plan/plan { Plan }
import ./editing
import ./pictures
import ./studio

fn file_name(plan: Plan, extension: Str) -> Text {
  title = if plan.title.is_blank() { "Long exposure" } else { plan.title.trim() }
  "{title}.{extension}"
}

pub fn save_plan() {
  Files.download(File([json.encode(studio.plan)], file_name(studio.plan, "json")))
}

pub action open_plan(file: File) {
  queue if running

  text = await Files.read_text(file) else ""
  if json.try_decode<Plan>(text) is some(plan) {
    editing.open_plan(plan)
  } else {
    toasts.show("That file isn't a plan from this page, so nothing was changed.", kind: :error)
  }
}

// This is the whole exposure with no ghosts marked, whatever the page is showing.
pub action save_photograph(plan: Plan) {
  queue if running

  pixels = await worker.run(() => finished_photograph(plan))
    else return toasts.show("The photograph couldn't be made. Please reload.", kind: :error)
  Files.download(File([await pictures.png_of(pixels)], file_name(plan, "png")))
}

// Keeps the two canvases up to date. Each has a worker of its own, so that the room stays lively
// while the photograph is being developed afresh.
import browser
import worker

import ../picture/darkroom { Darkroom, open_darkroom }
import ../picture/film { End }
import ../picture/ghosts { Face }
import ../plan/frame { height, width }
import ../plan/plan { Plan }
import ./playback
import ./studio

// Whether the photograph shows the whole exposure, wherever the playhead is.
pub var shows_finished = false
pub var marks_ghosts = false
pub var faces: List<Face> = []
pub var is_developing = false
pub var has_failed = false

// The photograph takes in the tick that the playhead is on.
pub live end: End = if @shows_finished { studio.plan.shutter.to } else { playback.playhead + 1 }

pub fn show_finished(is_wanted: Bool) { @shows_finished = is_wanted }
pub fn mark_ghosts(is_wanted: Bool) { @marks_ghosts = is_wanted }

pub fn follow_room(canvas: HTMLCanvasElement) {
  var darkroom = await hire_darkroom() else return
  var shown = playback.playhead
  loop {
    (plan, tick) = (studio.plan, playback.playhead)

    // A flash is still seen if playing has skipped its tick.
    since = if playback.is_playing and shown < tick { shown + 1 } else { tick }
    put(canvas, await darkroom.run((edit it) => it.room(plan, since, tick)))
    shown = tick
    await until studio.plan != plan or playback.playhead != tick
  }
}

pub fn follow_photograph(canvas: HTMLCanvasElement) {
  var darkroom = await hire_darkroom() else return
  loop {
    (plan, wanted_end, is_marked) = (studio.plan, @end, @marks_ghosts)
    @is_developing = true
    if not await develop(edit darkroom, plan, wanted_end) { continue }

    print = await darkroom.run(it => it.print(is_marked))
    put(canvas, print.pixels)
    @faces = print.faces
    @is_developing = false
    await until studio.plan != plan or @end != wanted_end or @marks_ghosts != is_marked
  }
}

fn hire_darkroom() -> worker.Kept<Darkroom>? {
  plan = studio.plan
  darkroom = await worker.keep(() => open_darkroom(plan))
  if darkroom is none { @has_failed = true }
  darkroom
}

// Returns false if it gave up. A quick job is finished even if it's out of date, so that the
// photograph keeps changing during a drag.
fn develop(edit darkroom: worker.Kept<Darkroom>, plan: Plan, wanted_end: End) -> Bool {
  began = Clock.monotonic()
  while not await darkroom.run((edit it) => it.develop(plan, wanted_end)) {
    if studio.plan != plan and Clock.monotonic() - began > 700ms { return false }
  }

  true
}

pub fn put(canvas: HTMLCanvasElement, pixels: [u8]) {
  pen = canvas.get_context("2d") else return
  pen.put_image_data(ImageData(Uint8ClampedArray(pixels), width, height), 0, 0)
}

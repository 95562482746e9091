// Keeps the two canvases up to date. Each has a worker of its own, so that the room stays lively
// while the photograph is being developed afresh.
import browser
import worker

import ../picture/darkroom { Darkroom, open_darkroom }
import ../picture/film { End }
import ../plan/plan { Plan }
import ../plan/frame { height, width }
import ../state/playback
import ../state/studio

fn put(canvas: HTMLCanvasElement, pixels: [u8]) {
  pen = canvas.get_context("2d") else return
  pen.put_image_data(ImageData(Uint8ClampedArray(pixels), width, height), 0, 0)
}

fn follow_room(canvas: HTMLCanvasElement) {
  first_plan = studio.plan
  var darkroom = await worker.keep(() => open_darkroom(first_plan)) else return
  loop {
    (plan, tick) = (studio.plan, playback.playhead)
    put(canvas, await darkroom.run((edit it) => it.room(plan, tick)))
    await until studio.plan != plan or playback.playhead != tick
  }
}

fn follow_photograph(canvas: HTMLCanvasElement) {
  first_plan = studio.plan
  var darkroom = await worker.keep(() => open_darkroom(first_plan)) else return
  loop {
    (plan, tick) = (studio.plan, playback.playhead)
    if not await develop(edit darkroom, plan, tick + 1) { continue }
    put(canvas, await darkroom.run(it => it.print()))
    await until studio.plan != plan or playback.playhead != tick
  }
}

// Returns false if it gave up. A quick job is finished even if it's out of date, so that the
// photograph keeps changing during a drag.
fn develop(edit darkroom: worker.Kept<Darkroom>, plan: Plan, end: End) -> Bool {
  began = Clock.monotonic()
  while not await darkroom.run((edit it) => it.develop(plan, end)) {
    if studio.plan != plan and Clock.monotonic() - began > 700ms { return false }
  }

  true
}

pub view RoomCanvas() {
  <canvas
    id="room"
    width={width}
    height={height}
    role="img"
    aria-label="The room now"
    on.mount={await follow_room(element)}
  ></canvas>
}

pub view PhotographCanvas() {
  <canvas
    id="photograph"
    width={width}
    height={height}
    role="img"
    aria-label="The photograph"
    on.mount={await follow_photograph(element)}
  ></canvas>
}

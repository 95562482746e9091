// Keeps the two canvases up to date. Each has a worker of its own, so that the room stays lively
// while the photograph is being developed afresh.
import browser
import worker

import ../picture/darkroom { Darkroom, open_darkroom }
import ../picture/film { End }
import ../picture/ghosts { Face }
import ../plan/frame { height, width }
import ../plan/plan { Plan }
import ../plan/ticks { per_second }
import ./playback
import ./studio

// What a photograph is of.
data Subject { plan: Plan, end: End, is_marked: Bool = false }

// Whether going on to another photograph would take nothing away from this one.
fn Subject.leads_to(self, later: Subject) -> Bool {
  @plan == later.plan and @end <= later.end and (later.is_marked or not @is_marked)
}

// Whether the photograph shows the whole exposure, wherever the playhead is.
pub var shows_finished = false
pub var marks_ghosts = false
pub var faces: List<Face> = []
pub var has_failed = false

// The photograph takes in the tick that the playhead is on.
pub live end: End = if @shows_finished { studio.plan.shutter.to } else { playback.playhead + 1 }

live wanted = Subject { plan: studio.plan, end: @end, is_marked: @marks_ghosts }

// The canvas and the faces are of this. Black is any plan's photograph before its first tick.
var shown = Subject { plan: studio.plan, end: 0 }

// Play always keeps a little ahead of the photograph, which isn't worth a mention.
pub live is_developing = if playback.is_playing {
  @shown.plan != @wanted.plan or @wanted.end - @shown.end > per_second
} else {
  @shown != @wanted
}

// During an edit or a scrub, any photograph is better than none. But one that's building up has to
// lie between the one that's shown and the playhead's.
fn would_mislead(subject: Subject) -> Bool {
  is_building_up = playback.is_playing and not @shows_finished
  is_building_up and not (@shown.leads_to(subject) and subject.leads_to(@wanted))
}

pub fn show_finished(is_wanted: Bool) { @shows_finished = is_wanted }
pub fn mark_ghosts(is_wanted: Bool) { @marks_ghosts = is_wanted }

pub fn follow_room(canvas: HTMLCanvasElement) {
  var darkroom = await hire_darkroom() else return
  var last = playback.playhead
  loop {
    (plan, tick) = (studio.plan, playback.playhead)

    // A flash is still seen if playing has skipped its tick.
    since = if playback.is_playing and last < tick { last + 1 } else { tick }
    put(canvas, await darkroom.run((edit it) => it.room(plan, since, tick)))
    last = tick
    await until studio.plan != plan or playback.playhead != tick
  }
}

pub fn follow_photograph(canvas: HTMLCanvasElement) {
  black_out_what_misleads(canvas)
  var darkroom = await hire_darkroom() else return
  loop {
    await until @shown != @wanted
    subject = @wanted
    if not await develop(edit darkroom, subject) { continue }

    print = await darkroom.run(it => it.print(subject.is_marked))
    if would_mislead(subject) { continue }

    put(canvas, print.pixels)
    (@shown, @faces) = (subject, print.faces)
  }
}

// This doesn't wait for the worker, which may be busy for seconds.
action black_out_what_misleads(canvas: HTMLCanvasElement) {
  restart if running

  pen = canvas.get_context("2d") else return
  loop {
    await until would_mislead(@shown)
    pen.fill_rect(0, 0, width, height)
    (@shown, @faces) = (Subject { plan: studio.plan, end: 0 }, [])
  }
}

fn hire_darkroom() -> worker.Kept<Darkroom>? {
  plan = studio.plan
  darkroom = await worker.keep(() => open_darkroom(plan))
  if darkroom is none { @has_failed = true }
  darkroom
}

// Returns false if it gave up. A quick job is finished even if it's out of date, so that the
// photograph keeps changing during a drag.
fn develop(edit darkroom: worker.Kept<Darkroom>, subject: Subject) -> Bool {
  began = Clock.monotonic()
  while not await darkroom.run((edit it) => it.develop(subject.plan, subject.end)) {
    if would_mislead(subject) { return false }
    if studio.plan != subject.plan and Clock.monotonic() - began > 700ms { return false }
  }

  true
}

pub fn put(canvas: HTMLCanvasElement, pixels: [u8]) {
  pen = canvas.get_context("2d") else return
  pen.put_image_data(image_of(pixels), 0, 0)
}

pub fn png_of(pixels: [u8]) -> Blob {
  canvas = OffscreenCanvas(width, height)
  pen = canvas.get_context("2d") else panic("a new canvas has a 2D context")
  pen.put_image_data(image_of(pixels), 0, 0)
  await canvas.convert_to_blob()
}

fn image_of(pixels: [u8]) -> ImageData { ImageData(Uint8ClampedArray(pixels), width, height) }

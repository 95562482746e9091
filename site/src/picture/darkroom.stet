// Makes the page's two pictures. This module runs as Wasm, in workers.
import ../plan/frame { Pixel, pixel_count }
import ../plan/plan { Plan }
import ../plan/ticks { Tick }
import ./beams { stroke_of }
import ./cloth { backdrop }
import ./film { End, Film, Scene, gathered }
import ./ghosts { Face, faces_on, mark_ghosts }
import ./light { full_exposure }
import ./tone { screen_pixels, shade_for }
import ./totals { Cell, Totals }

// The real room is nearly dark. It's shown under a light that never reaches the film.
const working_light = u16(full_exposure / 7)

// To the eye, a lamp is much brighter than what one tick of it leaves on film.
const lamp_dazzle = 14

// Developing stops this often, so that a slow job can be dropped if nobody wants it any more.
const ticks_per_bath = 120

// The film is kept between pictures, so moving the playhead only costs the ticks that it passes.
pub unique type Darkroom { film: Film }
  // The cloth is kept between plans too, and is never an earlier plan's.
  claim @film.scene.backdrop == backdrop(@film.scene.plan.cloth)

export fn open_darkroom(plan: Plan) -> Darkroom {
  Darkroom { film: Film(Scene { plan, backdrop: backdrop(plan.cloth) }) }
}

// A plan that has changed gets a fresh film.
fn Darkroom.load(edit self, plan: Plan) {
  loaded = @film.scene
  if loaded.plan == plan { return }

  hung = if loaded.plan.cloth == plan.cloth { loaded.backdrop } else { backdrop(plan.cloth) }
  @film = Film(Scene { plan, backdrop: hung })
}

// Takes the film some of the way to `end`, and returns whether it's there.
export fn Darkroom.develop(edit self, plan: Plan, end: End) -> Bool {
  claim @film.scene.plan == plan and result == (@film.end == end)

  // Each call gets nearer, so a caller who keeps asking isn't left waiting.
  claim if old @film.scene.plan == plan {
    result or (@film.end - end).abs() < (old @film.end - end).abs()
  }

  @load(plan)

  // A moment near the start is quicker to reach on a fresh film.
  if end < @film.end / 2 { @film = Film(@film.scene) }
  @film.seek(end.clamp(@film.end - ticks_per_bath, @film.end + ticks_per_bath))
  @film.end == end
}

// Each color of each pixel on a screen is the shade of the light that's been gathered there.
pub spec fn shows(screen: [u8], scene: Scene, end: End) -> Bool {
  screen.size == 4 * pixel_count and every pixel: Pixel {
    screen[4 * pixel] == shade_for(gathered(scene, end, Cell { pixel, channel: :red }))
      and screen[4 * pixel + 1] == shade_for(gathered(scene, end, Cell { pixel, channel: :green }))
      and screen[4 * pixel + 2] == shade_for(gathered(scene, end, Cell { pixel, channel: :blue }))
      and screen[4 * pixel + 3] == 255
  }
}

pub data Print { pixels: List<u8>, faces: List<Face> }

export fn Darkroom.print(self, marks_ghosts: Bool) -> Print {
  claim marks_ghosts or shows(result.pixels, @film.scene, @film.end)

  faces = faces_on(@film.totals, @film.scene.plan, @film.end)
  var pixels = screen_pixels(@film.totals)
  if marks_ghosts { mark_ghosts(edit pixels, @film.totals, faces) }
  Print { pixels, faces }
}

export fn finished_photograph(plan: Plan) -> List<u8> {
  claim shows(result, Scene { plan, backdrop: backdrop(plan.cloth) }, plan.shutter.to)

  var darkroom = open_darkroom(plan)
  darkroom.film.seek(plan.shutter.to)
  screen_pixels(darkroom.film.totals)
}

// The room as someone standing by the camera sees it, whatever the shutter is doing. It has
// every flash from `since` to `tick`.
export fn Darkroom.room(edit self, plan: Plan, since: Int, tick: Tick) -> List<u8> {
  @load(plan)
  surface = @film.scene.surface(tick)
  var totals = Totals()
  totals.add(:room(working_light), surface, 1)
  for flash in plan.flashes {
    if since <= plan.flash_call_tick(flash) <= tick { totals.add(:flash(flash), surface, 1) }
  }

  for lamp in plan.lamps {
    if stroke_of(lamp, tick) is some(stroke) { totals.add(:lamp(stroke), surface, lamp_dazzle) }
  }

  screen_pixels(totals)
}

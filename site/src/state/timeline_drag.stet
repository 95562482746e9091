// Dragging along the timeline, which moves an item or else the playhead.
import ../plan/edits { Grip, Item, retime, time_of }
import ../plan/ticks { nearest_tick, per_second, to_seconds }
import ./playback
import ./studio

// Items land on quarter seconds.
pub const snap = per_second / 4

// A press that moves by fewer pixels than this is only a click.
const click_slack = 4.0

const ruler_height = 38.0

data Hold { item: Item, grip: Grip, first_tick: Int, first_x: F64, has_moved: Bool = false }

var pointer: Int? = none
var hold: Hold? = none

pub fn pick(item: Item, grip: Grip = :whole) {
  studio.select(item)
  playback.seek(time_of(studio.plan, item, grip: grip))
}

// An item hears a press first, and then the lanes do.
pub fn press_item(event: PointerEvent, item: Item, grip: Grip) {
  if event.button != 0 or is_second_finger(event) { return }

  pick(item, grip: grip)
  studio.begin(:on_timeline)
  @hold = Hold { item, grip, first_tick: playback.playhead, first_x: event.client_x }
}

pub fn press_lanes(event: PointerEvent) {
  if event.button != 0 or is_second_finger(event) { return }

  // A finger scrubs only on the ruler, which leaves the lanes free to scroll.
  if event.touch and @hold is none and event.y > ruler_height { return }

  @pointer = event.id
  move(event)
}

fn is_second_finger(event: PointerEvent) -> Bool { @pointer is not none and @pointer != event.id }

pub fn move(event: PointerEvent) {
  if @pointer != event.id { return }

  seconds_per_pixel = to_seconds(studio.length) / event.width
  held = @hold else return playback.seek(nearest_tick(event.x * seconds_per_pixel))
  pixels = event.client_x - held.first_x
  if studio.gesture != :on_timeline or (pixels.abs() < click_slack and not held.has_moved) {
    return
  }

  @hold = Hold { ..held, has_moved: true }
  tick = nearest_tick(to_seconds(held.first_tick) + pixels * seconds_per_pixel)
  snapped = min((tick + snap / 2) / snap * snap, studio.length)
  studio.preview(it => retime(edit it, held.item, held.grip, snapped))
  playback.seek(time_of(studio.plan, held.item, grip: held.grip))
}

pub fn release(event: PointerEvent) {
  if @pointer != event.id { return }

  (@pointer, @hold) = (none, none)
  studio.finish(:on_timeline)
}

pub fn abandon(event: PointerEvent) {
  if @pointer == event.id and studio.gesture == :on_timeline { studio.cancel() }
  release(event)
}

// The arrow keys move an item by a quarter second, or with Shift by one tick.
pub fn nudge(event: KeyEvent, item: Item, grip: Grip) {
  step = if event.shift { 1 } else { snap }
  by = match event.key {
    "ArrowLeft" => -step
    "ArrowRight" => step
    else => return
  }

  event.prevent_default()
  event.stop_propagation()
  wanted = time_of(studio.plan, item, grip: grip) + by
  studio.change(it => retime(edit it, item, grip, wanted))
  pick(item, grip: grip)
}

// What the buttons that add and remove things do. New things go at the playhead.
import widgets/toasts

import ../picture/skeleton { skeleton_of }
import ../plan/edits
import ../plan/frame { Point, width }
import ../plan/lamp { Spot }
import ../plan/plan { Plan }
import ../plan/ribbons { Ribbon, follow, ribbon_pace }
import ../plan/shelf { needs_keeping }
import ../plan/ticks { Tick, last_tick, per_second, time_text }
import ./playback
import ./replaced
import ./studio

pub fn open_plan(plan: Plan) {
  studio.catch_up()
  studio.select(none)
  if needs_keeping(studio.plan, plan) and not replaced.keep(studio.plan) {
    toasts.show(
      "This browser wouldn't keep “{studio.plan.label()}”. Undo brings it back, to save as a file.",
      kind: :error,
      duration: 0s,
    )
  } else if plan != studio.plan {
    toasts.show("Opened. Undo brings back the plan that you had.")
  }

  studio.change(it => it = plan)
  playback.seek(plan.shutter.to)
}

pub fn add_cover() {
  studio.change_and_select(it => edits.add_cover(edit it, playback.playhead))
}

pub fn add_sitter() { studio.change_and_select(it => edits.add_sitter(edit it)) }

pub fn add_lamp() {
  studio.change_and_select(it => edits.add_lamp(edit it, playback.playhead))
}

pub fn add_pose(row: Int) {
  studio.change_and_select(it => edits.add_pose(edit it, row, playback.playhead))
}

pub fn add_spot(row: Int) {
  studio.change_and_select(it => edits.add_spot(edit it, row, playback.playhead))
}

pub fn add_flash() {
  studio.change_and_select(it => {
    hold_shutter(edit it, playback.playhead)
    edits.add_flash(edit it, playback.playhead)
  })
}

// The playhead follows the flash, as it does when the flash is dragged.
pub fn fire_at_close(index: Int, is_wanted: Bool) {
  studio.change(it => it.flashes[index].is_at_close = is_wanted)
  playback.seek(edits.time_of(studio.plan, :flash(index)))
}

// These two select the key that's in force at the playhead.
pub fn select_sitter(row: Int) {
  studio.select(:pose(row, studio.plan.sitters[row].moves.reached(playback.playhead) else 0))
}

pub fn select_lamp(row: Int) {
  studio.select(:spot(row, studio.plan.lamps[row].path.reached(playback.playhead) else 0))
}

pub fn remove_selected() {
  item = studio.selected else return
  remove_by(it => edits.remove(edit it, item))
}

pub fn remove_sitter(row: Int) { remove_by(it => _ = it.sitters.remove(row)) }
pub fn remove_lamp(row: Int) { remove_by(it => _ = it.lamps.remove(row)) }

fn remove_by(removal: fn(edit Plan)) {
  studio.select(none)
  studio.change(removal)
}

// Circles the first sitter who's in the frame, or else the place where one would stand.
pub fn circle(row: Int, ribbon: Ribbon) {
  heads = studio.plan.stances(playback.playhead).map(stance => skeleton_of(stance).head)
  head = heads.first_where(point => 0.0 < point.x < F64(width)) else Point(F64(width / 2), 124.0)
  send_lamp(row, ribbon.around(head), ribbon_pace)
}

// The playhead goes to where the lamp goes off, so that the new trail shows.
pub fn send_lamp(row: Int, spots: [Spot], pace: u8) {
  var off_at: Tick = 0
  studio.change_and_select(it => {
    off_at = follow(edit it.lamps[row], spots, playback.playhead, pace)
    hold_shutter(edit it, off_at)
    :spot(row, try it.lamps[row].path.reached(off_at))
  })

  playback.seek(off_at)
}

// Light that's planned for after the shutter closes would be wasted, so the shutter waits for it.
fn hold_shutter(edit plan: Plan, tick: Tick) {
  if tick < plan.shutter.to or plan.shutter.to == last_tick { return }

  edits.retime(edit plan, :shutter, :end, tick + per_second)
  toasts.show("The shutter now stays open until {time_text(plan.shutter.to)}.")
}

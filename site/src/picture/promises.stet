// The brief's rules, stated about `gathered`, which every film is proved to hold.
import ../plan/frame { Pixel }
import ../plan/lamp { Lamp }
import ../plan/plan { Flash, Plan }
import ../plan/scale { FrameWidth }
import ../plan/ticks { Tick }
import ./darkroom { shows }
import ./film { End, Scene, gathered, lamp_light }
import ./light { Channel, Source }
import ./stage { fills }
import ./surface { Surface, solid }
import ./tone { more_light_is_never_darker, shade_for }
import ./totals { Cell, sent }

part proofs/promises

pub proof fn the_film_starts_black(scene: Scene, cell: Cell) { claim gathered(scene, 0, cell) == 0 }

pub proof fn nothing_gets_past_the_shutter_or_a_cover(scene: Scene, tick: Tick, cell: Cell) {
  require not scene.plan.shutter.has(tick) or any cover in scene.plan.covers { cover.has(tick) }

  claim gathered(scene, tick + 1, cell) == gathered(scene, tick, cell)
}

pub proof fn light_is_never_taken_away(scene: Scene, earlier: End, later: End, cell: Cell) {
  require earlier <= later

  claim gathered(scene, earlier, cell) <= gathered(scene, later, cell)
}

pub proof fn the_photograph_never_darkens(
  scene: Scene,
  earlier: End,
  later: End,
  before: [u8],
  after: [u8],
  pixel: Pixel,
) {
  require earlier <= later, shows(before, scene, earlier), shows(after, scene, later)

  claim every byte in 4 * pixel..4 * pixel + 4 { before[byte] <= after[byte] }

  prove every channel: Channel {
    cell = Cell { pixel, channel }
    shade_for(gathered(scene, earlier, cell)) <= shade_for(gathered(scene, later, cell))
  } by {
    spec cell = Cell { pixel, channel }
    light_is_never_taken_away(scene, earlier, later, cell)

    // The screen keeps the order that the film has.
    more_light_is_never_darker(gathered(scene, earlier, cell), gathered(scene, later, cell))
  }
}

// One of the sitters fills the pixel at this moment, whether holding a pose or on the move.
spec fn is_filled(plan: Plan, tick: Int, pixel: Pixel) -> Bool {
  any sitter in plan.sitters { fills(sitter.stance(tick), pixel) }
}

// The lens can't see a lamp at this pixel and moment.
spec fn is_hidden(plan: Plan, lamp: Lamp, tick: Int, pixel: Pixel) -> Bool {
  not plan.is_exposing(tick)
    or lamp.glow(tick) == :off
    or (lamp.glow(tick) == :behind and is_filled(plan, tick, pixel))
}

// What the film gains between two moments.
spec fn gained(scene: Scene, from: Int, to: Int, cell: Cell) -> Int {
  gathered(scene, to, cell) - gathered(scene, from, cell)
}

// Two scenes are the same, but for one lamp.
spec fn lacks_lamp(unlit: Scene, lit: Scene, row: Size) -> Bool {
  identical(lit, Scene { ..unlit, plan: Plan { ..unlit.plan, lamps: lit.plan.lamps } })
    and row < lit.plan.lamps.size
    and unlit.plan.lamps == lit.plan.lamps.without(row)
}

// For as long as a lamp is hidden at a pixel, the film there gains just what it would if the lamp
// weren't in the plan.
pub proof fn a_hidden_lamp_leaves_no_trail(
  lit: Scene,
  unlit: Scene,
  row: Size,
  from: End,
  to: End,
  cell: Cell,
) {
  require lacks_lamp(unlit, lit, row), from <= to
  require every tick in from..to { is_hidden(lit.plan, lit.plan.lamps[row], tick, cell.pixel) }

  claim gained(lit, from, to, cell) == gained(unlit, from, to, cell)

  if from < to {
    a_hidden_lamp_leaves_no_trail(lit, unlit, row, from, to - 1, cell)
    a_lamp_adds_nothing_while_hidden(lit, unlit, row, to - 1, cell)
  }
}

// The cloth can only ghost through a sitter by light that fell while nobody was there.
pub proof fn a_sitter_hides_the_cloth(scene: Scene, from: End, to: End, pixel: Pixel) {
  require from <= to
  require every tick in from..to {
    if scene.plan.is_exposing(tick) { is_filled(scene.plan, tick, pixel) }
  }

  claim gained(scene, from, to, Cell { pixel, channel: :cloth }) == 0

  if from < to {
    a_sitter_hides_the_cloth(scene, from, to - 1, pixel)
    the_cloth_adds_nothing_while_hidden(scene, to - 1, pixel)
  }
}

spec fn differ_only_in_flashes(one: Scene, other: Scene) -> Bool {
  identical(one, Scene { ..other, plan: Plan { ..other.plan, flashes: one.plan.flashes } })
}

// Take any one flash out of a plan, and the film loses just that flash's light, if it was caught.
pub proof fn a_flash_counts_once(flashed: Scene, plain: Scene, index: Size, end: End, cell: Cell) {
  require differ_only_in_flashes(flashed, plain), index < flashed.plan.flashes.size
  require plain.plan.flashes == flashed.plan.flashes.without(index)

  spec flash = flashed.plan.flashes[index]
  spec tick = if flash.is_at_close { plain.plan.shutter.to - 1 } else { flash.at }
  spec is_caught = tick < end and plain.plan.is_exposing(tick)
  spec extra = if is_caught { sent(:flash(flash), plain.surface(tick), cell) } else { 0 }
  claim gathered(flashed, end, cell) == gathered(plain, end, cell) + extra
}

// Nothing comes after a flash at Close, and nothing is left at its own time. It's missing from the
// finished photograph only if a cover is on as the shutter closes.
pub proof fn a_flash_at_close_comes_last(
  flashed: Scene,
  plain: Scene,
  index: Size,
  end: End,
  cell: Cell,
) {
  require differ_only_in_flashes(flashed, plain), index < flashed.plan.flashes.size
  require plain.plan.flashes == flashed.plan.flashes.without(index)
  require flashed.plan.flashes[index].is_at_close

  spec close = plain.plan.shutter.to
  spec is_covered = any cover in plain.plan.covers { cover.from < close <= cover.to }
  spec light = sent(:flash(flashed.plan.flashes[index]), plain.surface(close - 1), cell)
  claim gathered(flashed, end, cell)
    == gathered(plain, end, cell) + if end < close or is_covered { 0 } else { light }
  claim if end >= close {
    gathered(flashed, end, cell) == gathered(flashed, close, cell)
  }
}

// Flashes are listed as they were added, which needn't be the order in which they fire.
pub proof fn the_order_of_flashes_is_ignored(one: Scene, other: Scene, end: End, cell: Cell) {
  require differ_only_in_flashes(one, other), is_permutation(one.plan.flashes, other.plan.flashes)

  claim gathered(one, end, cell) == gathered(other, end, cell)
}

// The frame's width only turns pixels into centimeters.
pub proof fn the_film_ignores_frame_width(
  scene: Scene,
  frame_width: FrameWidth,
  end: End,
  cell: Cell,
) {
  spec measured = Scene { ..scene, plan: Plan { ..scene.plan, frame_width } }
  claim gathered(measured, end, cell) == gathered(scene, end, cell)
}

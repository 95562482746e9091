// The brief's rules, stated about `gathered`, which every film is proved to hold.
import ../plan/plan { Flash, Plan }
import ../plan/ticks { Tick }
import ./film { End, Scene, gathered, lamp_light }
import ../plan/lamp { Lamp }
import ./sheet { Cell, sent }
import ./surface { Surface, solid }

pub proof fn nothing_gets_past_the_shutter_or_a_cover(scene: Scene, tick: Tick, cell: Cell) {
  require not scene.plan.shutter.has(tick) or any cover in scene.plan.covers { cover.has(tick) }

  claim gathered(scene, tick + 1, cell) == gathered(scene, tick, cell)
}

pub proof fn light_is_never_taken_away(scene: Scene, earlier: End, later: End, cell: Cell) {
  require earlier <= later

  claim gathered(scene, earlier, cell) <= gathered(scene, later, cell)
}

pub proof fn a_hidden_lamp_leaves_no_trail(lamp: Lamp, tick: Tick, surface: Surface, cell: Cell) {
  require lamp.glow(tick) == :behind, surface[cell.pixel].sitter == solid

  claim lamp_light(lamp, tick, surface, cell) == 0
}

spec fn differ_only_in_flashes(one: Scene, other: Scene) -> Bool {
  identical(one, Scene { ..other, plan: Plan { ..other.plan, flashes: one.plan.flashes } })
}

// Take any one flash out of a plan, and the film loses just that flash's light, if it was caught.
pub proof fn a_flash_counts_once(flashed: Scene, plain: Scene, index: Size, end: End, cell: Cell) {
  require differ_only_in_flashes(flashed, plain), index < flashed.plan.flashes.size
  require plain.plan.flashes == flashed.plan.flashes.without(index)

  spec flash = flashed.plan.flashes[index]
  spec is_caught = flash.at < end and plain.plan.is_exposing(flash.at)
  spec extra = if is_caught { sent(:flash(flash), plain.surface(flash.at), cell) } else { 0 }
  claim gathered(flashed, end, cell) == gathered(plain, end, cell) + extra
}

// Flashes are listed as they were added, which needn't be the order in which they fire.
pub proof fn the_order_of_flashes_is_ignored(one: Scene, other: Scene, end: End, cell: Cell) {
  require differ_only_in_flashes(one, other), is_permutation(one.plan.flashes, other.plan.flashes)

  claim gathered(one, end, cell) == gathered(other, end, cell)
}

// The brief's rules, stated about `gathered`, which every film is proved to hold.
import ../plan/plan { Flash, Plan }
import ../plan/ticks { Tick }
import ./film { End, Scene, gathered, lamp_light }
import ../plan/lamp { Lamp }
import ./sheet { Cell, sent }
import ./surface { Surface, solid }

pub proof fn nothing_gets_past_the_shutter_or_a_cover(scene: Scene, tick: Tick, cell: Cell) {
  require not scene.plan.shutter.has(tick) or any cover in scene.plan.covers { cover.has(tick) }

  claim gathered(scene, tick + 1, cell) == gathered(scene, tick, cell)
}

pub proof fn light_is_never_taken_away(scene: Scene, earlier: End, later: End, cell: Cell) {
  require earlier <= later

  claim gathered(scene, earlier, cell) <= gathered(scene, later, cell)
}

pub proof fn a_hidden_lamp_leaves_no_trail(lamp: Lamp, tick: Tick, surface: Surface, cell: Cell) {
  require lamp.glow(tick) == :behind, surface[cell.pixel].sitter == solid

  claim lamp_light(lamp, tick, surface, cell) == 0
}

// Of two plans that differ by one flash, one has more light by just that flash, once it has fired.
pub proof fn a_flash_counts_once(plain: Scene, flashed: Scene, flash: Flash, end: End, cell: Cell) {
  require identical(flashed, Scene {
    ..plain,
    plan: Plan { ..plain.plan, flashes: flashed.plan.flashes },
  })

  require flashed.plan.flashes == plain.plan.flashes + [flash]

  spec is_caught = flash.at < end and plain.plan.is_exposing(flash.at)
  spec extra = if is_caught { sent(:flash(flash), plain.surface(flash.at), cell) } else { 0 }
  claim gathered(flashed, end, cell) == gathered(plain, end, cell) + extra
}

// What's hidden at one tick. The promises add these up over a stretch of time.
part of promises

proof fn a_solid_pixel_stops_a_lamp_behind(lamp: Lamp, tick: Tick, surface: Surface, cell: Cell) {
  require lamp.glow(tick) == :behind, surface[cell.pixel].sitter == solid

  claim lamp_light(lamp, tick, surface, cell) == 0
}

proof fn a_filled_pixel_is_solid(scene: Scene, tick: Int, pixel: Pixel) {
  claim if is_filled(scene.plan, tick, pixel) { scene.surface(tick)[pixel].sitter == solid }
}

proof fn a_lamp_adds_nothing_while_hidden(
  lit: Scene,
  unlit: Scene,
  row: Size,
  tick: Tick,
  cell: Cell,
) {
  require lacks_lamp(unlit, lit, row), is_hidden(lit.plan, lit.plan.lamps[row], tick, cell.pixel)

  claim gained(lit, tick, tick + 1, cell) == gained(unlit, tick, tick + 1, cell)

  // A sitter makes the pixel solid, and a solid pixel stops the lamp.
  a_filled_pixel_is_solid(lit, tick, cell.pixel)
  spec lamp = lit.plan.lamps[row]
  if lit.plan.is_exposing(tick) and lamp.glow(tick) == :behind {
    a_solid_pixel_stops_a_lamp_behind(lamp, tick, lit.surface(tick), cell)
  }
}

proof fn the_cloth_adds_nothing_while_hidden(scene: Scene, tick: Tick, pixel: Pixel) {
  require if scene.plan.is_exposing(tick) { is_filled(scene.plan, tick, pixel) }

  claim gained(scene, tick, tick + 1, Cell { pixel, channel: :cloth }) == 0

  // A sitter makes the pixel solid, and then no source finds any cloth there.
  a_filled_pixel_is_solid(scene, tick, pixel)
  prove if scene.plan.is_exposing(tick) {
    every source: Source {
      sent(source, scene.surface(tick), Cell { pixel, channel: :cloth }) == 0
    }
  }
}

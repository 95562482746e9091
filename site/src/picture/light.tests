import ../plan/lamp { Fitting, Glow, Lamp, Spot }
import ../plan/track { Track }
import ./beams { stroke_of }

const gray_cloth = Patch { red: 2048, green: 2048, blue: 2048 }
const gray_sitter = Patch { ..gray_cloth, sitter: solid }

// The red light that a bulb leaves at a pixel, as it crosses 400 pixels in so many ticks.
fn trail_at(x: Int, y: Int, patch: Patch, glow: Glow, ticks: u8 = 40) -> Int {
  var path = Track(0, Spot { x: 100, y: 100, glow })
  path.set(ticks, Spot { x: 500, y: 100, glow: :off })
  lamp = Lamp { gel: :gold, fitting: :bulb, path }
  var total = 0
  for tick in 0..Int(ticks) {
    if stroke_of(lamp, tick) is some(stroke) { total += Source.lamp(stroke).shine(patch, x, y).red }
  }

  total
}

test "a full flash on gray gives half the light, and little reaches past its pool" {
  flash = Source.flash(Flash { at: 0, aim: 200, spread: 150 })
  half = full_light / 2
  expect flash.shine(gray_sitter, 200, 230) == Light { red: half, green: half, blue: half }
  expect flash.shine(gray_cloth, 200, 230).cloth == 3 * half
  expect flash.shine(gray_cloth, 400, 230).red < half / 30
}

test "a sitter hides a lamp that's behind, and only that" {
  expect trail_at(300, 100, gray_sitter, :behind) == 0
  expect trail_at(300, 100, gray_sitter, :front) > full_light
  expect trail_at(300, 100, gray_cloth, :behind) == trail_at(300, 100, gray_cloth, :front)
  expect trail_at(300, 100, gray_cloth, :off) == 0
}

test "a trail has no beads where its strokes join" {
  levels = List.filled_by(40, step => trail_at(280 + step, 100, Patch {}, :front))
  expect levels.all(level => (level - levels[0]).abs() < levels[0] / 50)
}

test "a lamp at half the speed leaves twice the light" {
  slow = trail_at(300, 100, Patch {}, :front, ticks: 80)
  expect (F64(slow) / F64(trail_at(300, 100, Patch {}, :front))).is_near(2.0, 0.02)
}

// A gold bulb that's held at (100, 100).
fn resting(glow: Glow = :front) -> Lamp {
  Lamp { gel: :gold, fitting: :bulb, path: Track(0, Spot { x: 100, y: 100, glow }) }
}

fn source_of(lamp: Lamp, tick: u8 = 0) -> Source {
  :lamp(stroke_of(lamp, tick) else panic("the lamp is lit"))
}

fn is_in_ratio(one: Int, other: Int, ratio: F64) -> Bool {
  (F64(one) / F64(other) - ratio).abs() < 0.001
}

test "a lamp's light has its gel's color, and is in proportion to its brightness" {
  // Gold is 255, 184 and 77 on a screen, whose light goes by the power of 2.2.
  (patch, x) = each((Patch {}, 100), (gray_cloth, 120))
  light = source_of(resting()).shine(patch, x, 100)
  expect is_in_ratio(light.green, light.red, 0.488) and is_in_ratio(light.blue, light.red, 0.072)
  brighter = source_of(Lamp { ..resting(), brightness: 8 }).shine(patch, x, 100)
  expect is_in_ratio(brighter.total(), light.total(), 1.6)
}

test "a wand leaves a wider trail than a bulb" {
  (fitting, is_bright) = each((Fitting.bulb, false), (Fitting.wand, true))
  source = source_of(Lamp { ..resting(), fitting })
  for (x, y) in [(95, 111), (105, 89)] {
    expect (source.shine(Patch {}, x, y).red > full_light) == is_bright
  }
}

test "at a sitter's edge, a lamp behind shows through just the part that isn't filled" {
  source = source_of(resting(glow: :behind))
  edge = source.shine(Patch { ..gray_cloth, sitter: 204 }, 100, 100)
  expect is_in_ratio(edge.red, source.shine(gray_cloth, 100, 100).red, 0.2)
}

test "a tick's trail runs from where the lamp is then to where it is at the next" {
  var lamp = resting()
  for tick in 1..=3 { lamp.path.set(tick, Spot { x: 100 + 200 * tick, y: 100 }) }
  is_lit = [200, 310, 490, 600].map(x => source_of(lamp, tick: 1).shine(Patch {}, x, 100).red > 0)
  expect is_lit == [false, true, true, false]
}

// The film, and its proofs, only look at the pixels within a source's reach.
test "a lamp's reach leaves out none of its light" (from: Spot, to: Spot, fitting: Fitting) {
  var path = Track(0, Spot { ..from, glow: :front })
  path.set(1, to)
  source = source_of(Lamp { gel: :white, fitting, brightness: 10, path })
  reach = source.reach()
  for y in 0..height by 7 {
    for x in 0..width by 7 {
      if not reach.has(x, y) { expect source.shine(gray_cloth, x, y) == Light {} }
    }
  }
}

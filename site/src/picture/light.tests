import ../plan/lamp { Glow, Lamp, Spot }
import ../plan/track { Track }
import ./beams { stroke_of }

const gray_cloth = Patch { red: 2048, green: 2048, blue: 2048 }
const gray_sitter = Patch { ..gray_cloth, sitter: solid }

// The red light that a bulb leaves at a pixel, as it crosses 400 pixels in so many ticks.
fn trail_at(x: Int, y: Int, patch: Patch, glow: Glow, ticks: u8 = 40) -> Int {
  var path = Track(0, Spot { x: 100, y: 100, glow })
  path.set(ticks, Spot { x: 500, y: 100, glow: :off })
  lamp = Lamp { gel: :gold, fitting: :bulb, path }
  var total = 0
  for tick in 0..Int(ticks) {
    if stroke_of(lamp, tick) is some(stroke) { total += Source.lamp(stroke).shine(patch, x, y).red }
  }

  total
}

test "a full flash on gray gives half the light, and little reaches past its pool" {
  flash = Source.flash(Flash { at: 0, aim: 200, spread: 150 })
  half = full_light / 2
  expect flash.shine(gray_sitter, 200, 230) == Light { red: half, green: half, blue: half }
  expect flash.shine(gray_cloth, 200, 230).cloth == 3 * half
  expect flash.shine(gray_cloth, 400, 230).red < half / 30
}

test "a sitter hides a lamp that's behind, and only that" {
  expect trail_at(300, 100, gray_sitter, :behind) == 0
  expect trail_at(300, 100, gray_sitter, :front) > full_light
  expect trail_at(300, 100, gray_cloth, :behind) == trail_at(300, 100, gray_cloth, :front)
  expect trail_at(300, 100, gray_cloth, :off) == 0
}

test "a trail has no beads where its strokes join" {
  levels = List.filled_by(40, step => trail_at(280 + step, 100, Patch {}, :front))
  expect levels.all(level => (level - levels[0]).abs() < levels[0] / 50)
}

test "a lamp at half the speed leaves twice the light" {
  slow = trail_at(300, 100, Patch {}, :front, ticks: 80)
  expect (F64(slow) / F64(trail_at(300, 100, Patch {}, :front))).is_near(2.0, 0.02)
}

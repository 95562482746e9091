// Weaves the backdrop, and lays the floor that it hangs down to.
import ../plan/frame { Point, ease, height, pixel_count, width }
import ../plan/plan { Cloth }
import ./surface { Color, Surface }

const hem = 478.0

const soot = Color(0x1b1512)
const velvet = Color(0x1a1a1a)
const cream = Color(0xd9c9a3)
const ochre = Color(0xb0702a)
const rust = Color(0x8c2f1c)
const deep_blue = Color(0x14204a)
const pale_blue = Color(0x86a3d1)
const leaf = Color(0x0f4f4a)
const marigold = Color(0xe39b22)

// The cloth hangs well behind the sitters, so it gets less of the light than they do.
const cloth_dimming = 0.4

pub fn backdrop(cloth: Cloth) -> Surface {
  List.filled_by(pixel_count, pixel => {
    point = Point(F64(pixel % width), F64(pixel / width))
    room_color(cloth, point).patch()
  })
}

fn room_color(cloth: Cloth, point: Point) -> Color {
  fold = (point.x / 23.0 + 1.6 * (point.x / 71.0).sin() + point.y / 400.0).sin()
  hanging = 0.25 + 0.75 * point.y / hem
  sagged = point + Point(1.5 * (point.y / 37.0).sin(), -4.0 * fold * hanging)
  color = pattern(cloth, sagged) * (cloth_dimming * (0.76 + 0.24 * fold * hanging))
  if sagged.y < hem { color } else { color.toward(floor(point), ease(sagged.y - hem)) }
}

// Checked linoleum, in perspective.
fn floor(point: Point) -> Color {
  nearness = point.y - 340.0
  across = (point.x - F64(width / 2)) / nearness * 2.4
  away = 1500.0 / nearness
  shadow = 0.25 + 0.75 * ease((point.y - hem) / (F64(height) - hem))
  soot.toward(cream * 0.3, checker(across * 50.0, 50.0, away * 16.0, 16.0)) * shadow
}

fn pattern(cloth: Cloth, point: Point) -> Color {
  match cloth {
    :bogolan => bogolan(point)
    :indigo => indigo(point)
    :wax => wax_print(point)
    :checks => blanket(point)
    :black => velvet
  }
}

// Narrow strips sewn edge to edge, each with a motif of its own.
fn bogolan(point: Point) -> Color {
  strip = 64.0
  down = from_middle(point.y, strip)
  across = from_middle(point.x, 48.0)
  seam = ink(2.0 - (down.abs() - 29.0).abs())
  color = match (point.y / strip).floor().to_int_clamped().floor_mod(3) {
    0 => soot.toward(cream, ink(2.2 - ((down - across.abs() + 12.0).abs() - 6.0).abs()))
    1 => {
      ring = Point(across, down).length()
      (ochre * 0.7).toward(soot, max(ink(3.0 - (ring - 14.0).abs()), ink(5.0 - ring)))
    }
    else => {
      diamond = across.abs() + down.abs()
      soot.toward(cream, ink(2.2 - (diamond - 20.0).abs())).toward(ochre, ink(8.0 - diamond))
    }
  }

  color.toward(cream * 0.7, seam)
}

// Tied and dipped, so the rings have soft, puckered edges.
fn indigo(point: Point) -> Color {
  offset = from_motif(point, 76.0)
  radius = offset.length() + 0.9 * (offset.y.atan2(offset.x) * 13.0).sin()
  rings = ease(1.0 - from_middle(radius + 6.5, 13.0).abs() / 3.6) * ink(32.0 - radius)
  deep_blue.toward(pale_blue, rings)
}

fn wax_print(point: Point) -> Color {
  offset = from_motif(point, 104.0)
  radius = offset.length()
  petal = 29.0 + 17.0 * (offset.y.atan2(offset.x) * 4.0).cos().abs() - radius
  flower = leaf.toward(cream, ink(petal)).toward(marigold, ink(petal - 3.0))
  flower.toward(rust, ink(petal - 17.0)).toward(cream, ink(6.0 - radius))
}

fn blanket(point: Point) -> Color {
  checks = soot.toward(cream, checker(point.x, 30.0, point.y, 30.0))
  checks.toward(rust, ink(7.0 - from_middle(point.y, 180.0).abs()))
}

// How much dye a point takes when it's this many pixels inside a motif.
fn ink(inset: F64) -> F64 { ease(0.5 + inset / 2.0) }

// How far a coordinate is from the middle of its repeat.
fn from_middle(place: F64, repeat: F64) -> F64 { place - ((place / repeat).floor() + 0.5) * repeat }

// How far a point is from the middle of its motif, where every other row is shifted by a half.
fn from_motif(point: Point, repeat: F64) -> Point {
  shift = (point.y / repeat).floor() * repeat / 2.0
  Point(from_middle(point.x + shift, repeat), from_middle(point.y, repeat))
}

fn checker(x: F64, square_width: F64, y: F64, square_height: F64) -> F64 {
  column = ink(square_width / 2.0 - from_middle(x, 2.0 * square_width).abs())
  row = ink(square_height / 2.0 - from_middle(y, 2.0 * square_height).abs())
  column + row - 2.0 * column * row
}

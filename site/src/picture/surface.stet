// What the lens faces at each pixel, before any light falls on it.
import ../plan/frame { Point, height, pixel_count, width }

pub const white = 4096
pub const solid = 255

// How much of each color a patch reflects, out of `white`, and how much of the patch a sitter
// fills, out of `solid`. The rest of it is cloth.
pub data Patch { red: u16 = 0, green: u16 = 0, blue: u16 = 0, sitter: u8 = 0 }

// A patch for each pixel, row by row.
pub type Surface = List<Patch>

// A color whose parts are in proportion to the light, so that they can be mixed and scaled.
pub data Color { red: F64, green: F64, blue: F64 }
pub Color is vector

// Reads a screen's color, such as 0xffb84d.
pub fn Color.new(rgb: Int) -> Color {
  Color { red: linear(rgb >> 16), green: linear(rgb >> 8), blue: linear(rgb) }
}

fn linear(bits: Int) -> F64 { (F64(bits & 255) / 255.0).pow(2.2) }

pub fn Color.toward(self, other: Color, part: F64) -> Color { self + (other - self) * part }

pub fn Color.patch(self, sitter: u8 = 0) -> Patch {
  Patch { red: level(@red), green: level(@green), blue: level(@blue), sitter }
}

fn level(part: F64) -> u16 { u16((part * F64(white)).to_int_clamped(0, white)) }

pub fn Patch.color(self) -> Color {
  Color { red: F64(@red), green: F64(@green), blue: F64(@blue) } * (1.0 / F64(white))
}

// A rectangle of pixels in the frame, which stops short of `right` and `bottom`.
pub data Area { left: Int, top: Int, right: Int, bottom: Int }
  where 0 <= left <= right <= width and 0 <= top <= bottom <= height

pub const whole_frame = Area { left: 0, top: 0, right: width, bottom: height }

// The part of the frame that's within `margin` of the box between two points.
pub fn Area.around(a: Point, b: Point, margin: F64) -> Area {
  left = (min(a.x, b.x) - margin).to_int_clamped(0, width)
  top = (min(a.y, b.y) - margin).to_int_clamped(0, height)
  right = (max(a.x, b.x) + margin + 1.0).to_int_clamped(left, width)
  bottom = (max(a.y, b.y) + margin + 1.0).to_int_clamped(top, height)
  Area { left, top, right, bottom }
}

pub fn Area.has(self, x: Int, y: Int) -> Bool { @left <= x < @right and @top <= y < @bottom }

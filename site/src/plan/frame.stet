// The camera's frame, measured in pixels from its top left corner.

pub const width = 720
pub const height = 540
pub const pixel_count = width * height

// The sitters stand this far down.
pub const floor_level = 522.0

// Pixels are numbered row by row.
pub type Pixel = Int where 0 <= it < pixel_count

// A sitter who is this far past an edge is wholly out of the picture.
pub const wings = 200

pub type Across = Int where -wings <= it <= width + wings
pub type Down = Int where 0 <= it <= height

pub fn nearest_across(x: F64) -> Across { x.round().to_int_clamped(-wings, width + wings) }

pub data Point { x: F64, y: F64 }
pub Point is vector

pub fn Point.new(x: F64, y: F64) -> Point { Point { x, y } }
pub fn Point.dot(self, other: Point) -> F64 { @x * other.x + @y * other.y }
pub fn Point.cross(self, other: Point) -> F64 { @x * other.y - @y * other.x }
pub fn Point.length(self) -> F64 { @dot(self).sqrt() }
pub fn Point.toward(self, other: Point, part: F64) -> Point { self + (other - self) * part }

// As SVG writes them.
pub fn points_text(points: [Point]) -> Text {
  points.map(point => "{point.x.to_fixed(1)},{point.y.to_fixed(1)}").join(" ")
}

// Rises gently from 0 to 1 as `part` does, and is flat on either side.
pub fn ease(part: F64) -> F64 {
  if part <= 0.0 { 0.0 } else if part >= 1.0 { 1.0 } else { part * part * (3.0 - 2.0 * part) }
}

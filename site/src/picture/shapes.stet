// The few shapes that sitters are made of, and how they're painted on a surface.
import ../plan/frame { Point, ease, width }
import ./surface { Area, Color, Patch, Surface, solid }

pub type Outline =
  | oval(middle: Point, radii: Point)
  | limb(from: Point, to: Point, from_radius: F64, to_radius: F64)

// `depth` is how far in from the edge the shading reaches, in pixels. It's 0 for a flat shape.
pub data Shape { outline: Outline, color: Color, depth: F64 = 0.0 }

fn Outline.area(self) -> Area {
  match self {
    :oval(middle, radii) => Area.around(middle - radii, middle + radii, 1.0)
    :limb(from, to, from_radius, to_radius) =>
      Area.around(from, to, max(from_radius, to_radius) + 1.0)
  }
}

// About how many pixels inside the outline a point is. It's negative outside.
fn Outline.inset(self, point: Point) -> F64 {
  match self {
    :oval(middle, radii) => {
      scaled = Point((point.x - middle.x) / radii.x, (point.y - middle.y) / radii.y)
      (1.0 - scaled.length()) * min(radii.x, radii.y)
    }
    :limb(from, to, from_radius, to_radius) => {
      axis = to - from
      part = ((point - from).dot(axis) / max(axis.dot(axis), 0.01)).clamp(0.0, 1.0)
      from_radius + (to_radius - from_radius) * part - (point - from.toward(to, part)).length()
    }
  }
}

pub fn Shape.paint(self, edit surface: Surface) {
  area = @outline.area()
  for y in area.top..area.bottom {
    for x in area.left..area.right {
      inset = @outline.inset(Point(F64(x), F64(y)))
      if inset <= -0.5 { continue }

      pixel = y * width + x
      surface[pixel] = over(surface[pixel], @color_at(inset), inset + 0.5)
    }
  }
}

fn Shape.color_at(self, inset: F64) -> Color {
  if inset >= @depth or @depth == 0.0 { return @color }
  @color * (ease(0.5 + 0.5 * inset / @depth))
}

// Lays a sitter's color over the part of a patch that the sitter fills.
fn over(patch: Patch, color: Color, filled: F64) -> Patch {
  if filled >= 1.0 { return color.patch(sitter: solid) }

  sitter = F64(patch.sitter) + F64(solid - patch.sitter) * filled
  patch.color().toward(color, filled).patch(sitter: u8(sitter.to_int_clamped(0, solid)))
}

test "a shape hides the cloth inside it, and half of it at its edge" {
  var surface: Surface = List.filled(frame.pixel_count, Patch { blue: 4000 })
  red = Color(0xff0000)
  Shape { outline: :oval(Point(0.0, 0.0), Point(10.0, 10.0)), color: red }.paint(edit surface)
  expect surface[9] == Patch { red: 4096, sitter: solid }
  expect surface[10] == Patch { red: 2048, blue: 2000, sitter: 127 }
  expect surface[11] == Patch { blue: 4000 }
}

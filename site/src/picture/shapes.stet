// The few shapes that sitters are made of, and how they're painted on a surface.
import ../plan/frame { Pixel, Point, ease, pixel_count, width }
import ./surface { Area, Color, Patch, Surface, solid }

pub type Corners = List<Point> where it.size >= 3

pub type Outline =
  | oval(middle: Point, radii: Point)
  | rod(from: Point, to: Point, from_radius: F64, to_radius: F64)
  | panel(corners: Corners, rounding: F64)

// `depth` is how far in from the edge the shading reaches, in pixels. It's 0 for a flat shape.
// A shape that's made of printed fabric has folds, which fan out from where it `hangs_from`.
pub data Shape { outline: Outline, color: Color, depth: F64 = 0.0, hangs_from: Point? = none }

pub fn oval(middle: Point, across: F64, down: F64, color: Color) -> Shape {
  Shape { outline: :oval(middle, Point(across, down)), color }
}

pub fn rod(from: Point, to: Point, from_radius: F64, to_radius: F64, color: Color) -> Shape {
  Shape { outline: :rod(from, to, from_radius, to_radius), color }
}

pub fn line(from: Point, to: Point, radius: F64, color: Color) -> Shape {
  rod(from, to, radius, radius, color)
}

// A polygon that's grown by `rounding` on every side.
pub fn panel(take corners: Corners, rounding: F64, color: Color) -> Shape {
  Shape { outline: :panel(corners, rounding), color }
}

pub fn Shape.rounded(self, depth: F64) -> Shape { Shape { ..self, depth } }
pub fn Shape.draped(self, from: Point) -> Shape { Shape { ..self, hangs_from: from } }

fn Outline.area(self) -> Area {
  match self {
    :oval(middle, radii) => Area.around(middle - radii, middle + radii, 1.0)
    :rod(from, to, from_radius, to_radius) =>
      Area.around(from, to, max(from_radius, to_radius) + 1.0)
    :panel(corners, rounding) => {
      var low = corners[0], high = corners[0]
      for corner in corners {
        low = Point(min(low.x, corner.x), min(low.y, corner.y))
        high = Point(max(high.x, corner.x), max(high.y, corner.y))
      }

      Area.around(low, high, rounding + 1.0)
    }
  }
}

// About how many pixels inside the outline a point is. It's negative outside.
fn Outline.inset(self, point: Point) -> F64 {
  match self {
    :oval(middle, radii) => {
      scaled = Point((point.x - middle.x) / radii.x, (point.y - middle.y) / radii.y)
      (1.0 - scaled.length()) * min(radii.x, radii.y)
    }
    :rod(from, to, from_radius, to_radius) => {
      part = nearest_part(from, to, point)
      from_radius + (to_radius - from_radius) * part - (point - from.toward(to, part)).length()
    }
    :panel(corners, rounding) => polygon_inset(corners, point) + rounding
  }
}

// How far along a line its nearest approach to a point is, from 0 to 1.
fn nearest_part(from: Point, to: Point, point: Point) -> F64 {
  (along, whole) = ((point - from).dot(to - from), (to - from).dot(to - from))
  if along <= 0.0 { 0.0 } else if along >= whole { 1.0 } else { along / whole }
}

fn polygon_inset(corners: Corners, point: Point) -> F64 {
  var least_square = F64.infinity(), is_inside = false, from = corners[corners.size - 1]
  for to in corners {
    gap = point - from.toward(to, nearest_part(from, to, point))
    if gap.dot(gap) < least_square { least_square = gap.dot(gap) }

    // A point is inside if an odd number of edges pass to one side of it.
    is_level = (from.y > point.y) != (to.y > point.y)
    if is_level and ((to - from).cross(point - from) > 0.0) == (to.y > from.y) {
      is_inside = not is_inside
    }

    from = to
  }

  if is_inside { least_square.sqrt() } else { -least_square.sqrt() }
}

pub fn Shape.has(self, point: Point) -> Bool { @outline.inset(point) > 0.0 }

// All of the pixel is inside the shape.
pub spec fn Shape.fills(self, pixel: Pixel) -> Bool {
  (x, y) = (pixel % width, pixel / width)
  @outline.area().has(x, y) and @outline.inset(Point(F64(x), F64(y))) + 0.5 >= 1.0
}

// None of the pixel is inside the shape.
pub spec fn Shape.misses(self, pixel: Pixel) -> Bool {
  (x, y) = (pixel % width, pixel / width)
  not @outline.area().has(x, y) or @outline.inset(Point(F64(x), F64(y))) <= -0.5
}

// Whether painting the shape would touch any pixel.
pub fn Shape.is_in_frame(self) -> Bool {
  claim result == any pixel: Pixel { not @misses(pixel) }

  area = @outline.area()
  for y in area.top..area.bottom {
    for x in area.left..area.right {
      invariant every pixel: Pixel { pixel >= y * width + x or @misses(pixel) }

      is_missed = @outline.inset(Point(F64(x), F64(y))) <= -0.5
      prove is_missed == @misses(y * width + x)
      if not is_missed { return true }
    }
  }

  false
}

// A pixel that the shape fills is solid, one that was solid stays so, and one that it misses is
// left alone.
pub spec fn Shape.turns(self, pixel: Pixel, before: Patch, after: Patch) -> Bool {
  (if @fills(pixel) or before.sitter == solid { after.sitter == solid })
    and (if @misses(pixel) { after == before })
}

pub fn Shape.paint(self, edit surface: Surface) {
  require surface.size == pixel_count

  claim surface.size == pixel_count
  claim every pixel: Pixel { @turns(pixel, (old surface)[pixel], surface[pixel]) }

  area = @outline.area()
  for y in area.top..area.bottom {
    invariant @is_painted(old surface, surface, y * width)

    for x in area.left..area.right {
      invariant @is_painted(old surface, surface, y * width + x)

      point = Point(F64(x), F64(y))
      inset = @outline.inset(point)
      if inset <= -0.5 { continue }

      pixel = y * width + x
      surface[pixel] = over(surface[pixel], @color_at(point, inset), inset + 0.5)
    }
  }
}

// The pixels before `end` have been painted, and the rest are as they were.
spec fn Shape.is_painted(self, before: [Patch], after: [Patch], end: Int) -> Bool {
  before.size == after.size == pixel_count and every pixel: Pixel {
    if pixel < end {
      @turns(pixel, before[pixel], after[pixel])
    } else {
      after[pixel] == before[pixel]
    }
  }
}

fn Shape.color_at(self, point: Point, inset: F64) -> Color {
  shading = if @depth == 0.0 { 1.0 } else { ease(0.5 + 0.5 * inset / @depth) }
  weave = if @hangs_from is some(top) { fabric(point - top) } else { 1.0 }
  @color * (shading * weave)
}

// How light a spotted fabric is, at an offset from where it hangs.
fn fabric(offset: Point) -> F64 {
  folds = ease(2.0 * zigzag(13.0 * offset.x / (offset.y.abs() + 160.0)))
  spot = Point(zigzag((offset.x + offset.y) / 30.0), zigzag((offset.x - offset.y) / 30.0))
  (1.0 - 0.32 * folds) * (0.3 + 0.7 * ease((spot.length() - 0.12) * 14.0))
}

// Goes from a half down to 0 and back, between each two whole numbers.
fn zigzag(number: F64) -> F64 { (number - number.floor() - 0.5).abs() }

// Lays a sitter's color over the part of a patch that the sitter fills.
fn over(patch: Patch, color: Color, filled: F64) -> Patch {
  claim if filled >= 1.0 or patch.sitter == solid { result.sitter == solid }

  if filled >= 1.0 { return color.patch(sitter: solid) }

  sitter = F64(patch.sitter) + F64(solid - patch.sitter) * filled
  patch.color().toward(color, filled).patch(sitter: u8(sitter.to_int_clamped(patch.sitter, solid)))
}

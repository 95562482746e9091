// A sitter as one SVG path. Every part of it goes clockwise, so that filling it leaves no hole
// where two overlap, and a stroke that's painted under the fill shows only round the outside.
import ../plan/frame { Point, points_text }
import ../plan/sitter { Stance }
import ./body { shapes_of }
import ./shapes { Corners, Outline }

pub fn silhouette(stance: Stance) -> Text {
  shapes_of(stance).map(shape => traced(shape.outline)).join("")
}

fn traced(outline: Outline) -> Text {
  match outline {
    :oval(middle, radii) => {
      (left, right) = (middle - Point(radii.x, 0.0), middle + Point(radii.x, 0.0))
      "M{points_text([left])}{half_turn(radii, right)}{half_turn(radii, left)}Z"
    }
    :rod(from, to, from_radius, to_radius) => traced_rod(from, to, from_radius, to_radius)
    :panel(corners, rounding) => traced_panel(corners, rounding)
  }
}

fn half_turn(radii: Point, to: Point) -> Text {
  "A{points_text([radii])} 0 0 1 {points_text([to])}"
}

fn traced_rod(from: Point, to: Point, from_radius: F64, to_radius: F64) -> Text {
  along = to - from
  side = if from == to {
    Point(0.0, 1.0)
  } else {
    Point(-along.y, along.x) * (1.0 / along.length())
  }

  "M{points_text([from + side * from_radius])}"
    + half_turn(Point(from_radius, from_radius), from - side * from_radius)
    + "L{points_text([to - side * to_radius])}"
    + half_turn(Point(to_radius, to_radius), to + side * to_radius)
    + "Z"
}

fn traced_panel(corners: Corners, rounding: F64) -> Text {
  var edges = "", turning = 0.0, from = corners[corners.size - 1]
  for to in corners {
    edges += traced_rod(from, to, rounding, rounding)
    turning += from.cross(to)
    from = to
  }

  "{edges}M{points_text(if turning < 0.0 { corners.reversed() } else { corners })}Z"
}

test "each kind of shape is traced clockwise, whichever way it was given" {
  (a, b, c) = (Point(0.0, 0.0), Point(10.0, 0.0), Point(0.0, 10.0))
  expect traced(:oval(b, Point(2.0, 3.0)))
    == "M8.0,0.0A2.0,3.0 0 0 1 12.0,0.0A2.0,3.0 0 0 1 8.0,0.0Z"
  expect traced(:rod(a, b, 1.0, 2.0))
    == "M0.0,1.0A1.0,1.0 0 0 1 0.0,-1.0L10.0,-2.0A2.0,2.0 0 0 1 10.0,2.0Z"
  expect traced(:panel([a, b, c], 1.0)).ends_with("M0.0,0.0 10.0,0.0 0.0,10.0Z")
  expect traced(:panel([c, b, a], 1.0)).ends_with("M0.0,0.0 10.0,0.0 0.0,10.0Z")
}

test "a shape hides the cloth inside it, and half of it at its edge" {
  var surface: Surface = List.filled(pixel_count, Patch { blue: 4000 })
  oval(Point(0.0, 0.0), 10.0, 10.0, Color(0xff0000)).paint(edit surface)
  expect surface[9] == Patch { red: 4096, sitter: solid }
  expect surface[10] == Patch { red: 2048, blue: 2000, sitter: 127 }
  expect surface[11] == Patch { blue: 4000 }
}

test "a panel's inside doesn't depend on which way round its corners go" {
  corners = [Point(0.0, 0.0), Point(10.0, 0.0), Point(10.0, 10.0), Point(0.0, 10.0)]
  expect polygon_inset(corners, Point(3.0, 5.0)) == 3.0
  expect polygon_inset(corners.reversed(), Point(3.0, 5.0)) == 3.0
  expect polygon_inset(corners, Point(13.0, 14.0)) == -5.0
}

fn painted(outline: Outline) -> Surface {
  var surface: Surface = List.filled(pixel_count, Patch {})
  Shape { outline, color: Color(0xff0000) }.paint(edit surface)
  surface
}

// The frame's top left corner, with # where it's solid and + where it's partly filled.
fn sketch(outline: Outline) -> List<Text> {
  surface = painted(outline)
  List.filled_by(7, y => {
    surface[y * width..y * width + 13]
      .map(patch => match patch.sitter {
        0 => "."
        255 => "#"
        else => "+"
      })
      .join("")
  })
}

test "a rod is solid from one round end to the other" {
  expect sketch(:rod(Point(3.0, 3.0), Point(9.0, 3.0), 2.0, 2.0)) == [
    ".............",
    "..+++++++++..",
    ".+#########+.",
    ".+#########+.",
    ".+#########+.",
    "..+++++++++..",
    ".............",
  ]
}

test "a panel is solid between its corners, and is grown by its rounding" {
  corners = [Point(2.0, 2.0), Point(10.0, 2.0), Point(10.0, 4.0), Point(2.0, 4.0)]
  expect sketch(:panel(corners, 1.0)) == [
    ".............",
    ".+++++++++++.",
    ".+#########+.",
    ".+#########+.",
    ".+#########+.",
    ".+++++++++++.",
    ".............",
  ]
}

// These are in quarters of a pixel, and some reach past the frame's edge.
type Place = Int where -40 <= it <= 200
type Radius = Int where 1 <= it <= 80

fn quarters(count: Int) -> F64 { F64(count) / 4.0 }

// `fills` only speaks of the pixels in a shape's area, so no proof would notice if that shrank.
test "a shape's area leaves out none of its inside" (
  places: [(Place, Place); 3],
  radii: [Radius; 2],
) {
  points = places.map(((x, y)) => Point(quarters(x), quarters(y)))
  (first, second) = (quarters(radii[0]), quarters(radii[1]))
  outlines: List<Outline> = [
    :oval(points[0], Point(first, second)),
    :rod(points[0], points[1], first, second),
    :panel(points, first),
  ]
  for outline in outlines {
    area = outline.area()
    for y in 0..72 {
      for x in 0..72 {
        if not area.has(x, y) { expect outline.inset(Point(F64(x), F64(y))) < 0.0 }
      }
    }
  }
}

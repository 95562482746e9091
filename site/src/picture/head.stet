// A sitter's face, and what's worn on the head.
import ../plan/frame { Point }
import ./shapes { Shape, line, oval, rod }
import ./skeleton { Skeleton, sides }
import ./surface { Color }

pub const face_radii = Point { x: 32.0, y: 41.0 }
pub const skin = Color(0x825235)
pub const gold = Color(0xf2c14e)
pub const black = Color(0x17110f)
pub const ivory = Color(0xeee6d6)
const lips = Color(0x5f3028)

pub fn face(body: Skeleton) -> List<Shape> {
  middle = body.head + Point(8.0 * body.turn, 0.0)
  var shapes = sides.map(side => oval(body.head + Point(side * 31.0, 3.0), 5.0, 8.0, skin * 0.7))
  shapes.push(oval(body.head, face_radii.x, face_radii.y, skin).rounded(20.0))
  for side in sides {
    shapes += eye(middle + Point(side * 13.0, -3.0), side, body.turn)
  }

  shapes + nose_and_mouth(middle + Point(body.turn, 0.0))
}

fn eye(middle: Point, side: F64, turn: F64) -> List<Shape> {
  arch = middle + Point(side * 2.0, -10.5)
  [
    rod(middle + Point(side * -6.0, -9.0), arch, 1.3, 1.3, black),
    rod(arch, middle + Point(side * 8.5, -8.0), 1.3, 0.6, black),
    oval(middle + Point(side * 0.5, -0.8), 8.2, 4.4, black),
    oval(middle + Point(0.0, 0.4), 6.4, 2.9, ivory * 0.75),
    oval(middle + Point(1.6 * turn, 0.0), 3.4, 3.6, black),
  ]
}

fn nose_and_mouth(middle: Point) -> List<Shape> {
  mouth = middle + Point(0.0, 24.0)
  [
    oval(middle + Point(0.0, 13.0), 8.0, 3.6, skin * 0.42),
    rod(middle + Point(0.0, -1.0), middle + Point(0.0, 10.0), 1.6, 4.4, skin * 1.25),
    oval(mouth, 9.5, 5.0, lips),
    line(mouth + Point(-11.0, -2.6), mouth + Point(-4.0, -0.2), 0.7, lips * 0.3),
    line(mouth + Point(-4.0, -0.2), mouth + Point(4.0, -0.2), 0.7, lips * 0.3),
    line(mouth + Point(4.0, -0.2), mouth + Point(11.0, -2.6), 0.7, lips * 0.3),
  ]
}

pub fn head_wrap(body: Skeleton, dye: Color) -> List<Shape> {
  crown = body.head + Point(0.0, -46.0)
  knot = crown + Point(14.0 * body.turn, -18.0)
  folds = [
    rod(knot, knot + Point(-34.0, -12.0), 7.0, 16.0, dye * 0.75),
    rod(knot, knot + Point(28.0, -18.0), 7.0, 14.0, dye * 0.75),
    oval(crown, 45.0, 26.0, dye),
    rod(crown + Point(-29.0, 22.0), crown + Point(22.0, -4.0), 6.0, 13.0, dye),
    rod(crown + Point(29.0, 22.0), crown + Point(-16.0, 0.0), 6.0, 11.0, dye),
  ]
  earrings =
    sides.map(side => oval(body.head + Point(side * 34.0, 19.0), 6.0, 9.5, gold).rounded(5.0))
  folds.map(fold => fold.rounded(12.0)) + earrings
}

pub fn hat(body: Skeleton, dye: Color) -> List<Shape> {
  brim = body.head + Point(2.0 * body.turn, -27.0)
  [
    line(brim + Point(-10.0, -19.0), brim + Point(10.0, -19.0), 22.0, dye).rounded(14.0),
    line(brim + Point(-27.0, -9.0), brim + Point(27.0, -9.0), 5.0, black),
    oval(brim, 52.0, 7.0, dye).rounded(6.0),
  ]
}

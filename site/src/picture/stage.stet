// Puts the sitters in front of the cloth.
import ../plan/frame { Point }
import ../plan/sitter { Stance }
import ./shapes { Shape }
import ./surface { Color, Surface }

pub fn staged(backdrop: Surface, stances: [Stance]) -> Surface {
  var surface: Surface = backdrop
  for stance in stances {
    for shape in silhouette(stance) { shape.paint(edit surface) }
  }

  surface
}

fn silhouette(stance: Stance) -> List<Shape> {
  x = F64(stance.from.x + (stance.to.x - stance.from.x) * stance.percent / 100)
  [
    Shape {
      outline: :limb(Point(x, 260.0), Point(x, 450.0), 50.0, 70.0),
      color: Color(stance.dye.rgb),
    },
    Shape { outline: :oval(Point(x, 170.0), Point(32.0, 40.0)), color: Color(0x96603e) },
  ]
}

// Puts the sitters in front of the cloth.
import ../plan/sitter { Stance }
import ./body { shapes_of }
import ./surface { Surface }

pub fn staged(backdrop: Surface, stances: [Stance]) -> Surface {
  var surface = backdrop
  for stance in stances {
    for shape in shapes_of(stance) { shape.paint(edit surface) }
  }

  surface
}

// Puts the sitters in front of the cloth.
import ../plan/frame { Pixel, pixel_count }
import ../plan/sitter { Stance }
import ./body { shapes_of }
import ./surface { Surface, solid }

pub spec fn fills(stance: Stance, pixel: Pixel) -> Bool {
  any shape in shapes_of(stance) { shape.fills(pixel) }
}

pub spec fn misses(stance: Stance, pixel: Pixel) -> Bool {
  every shape in shapes_of(stance) { shape.misses(pixel) }
}

// Whether any of a sitter shows, if only a fingertip.
pub fn is_in_frame(stance: Stance) -> Bool {
  claim result == any pixel: Pixel { not misses(stance, pixel) }

  shapes_of(stance).any(shape => shape.is_in_frame())
}

pub fn staged(backdrop: Surface, stances: [Stance]) -> Surface {
  require backdrop.size == pixel_count

  claim result.size == pixel_count

  // Every part of every sitter is solid, whatever is painted over it.
  claim every pixel: Pixel {
    if any stance in stances { fills(stance, pixel) } { result[pixel].sitter == solid }
  }

  // Where nobody is, the cloth is as it was hung.
  claim every pixel: Pixel {
    if every stance in stances { misses(stance, pixel) } { result[pixel] == backdrop[pixel] }
  }

  var surface = backdrop
  for stance in stances {
    for shape in shapes_of(stance) { shape.paint(edit surface) }
  }

  surface
}

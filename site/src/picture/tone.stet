// Turns light into a screen's pixels, as film does, with highlights that level off gently.
import ../plan/frame { pixel_count }
import ./light { full_light }
import ./sheet { Sheet }

const steps_per_exposure = 16384
const step_count = 4 * steps_per_exposure
const curve: List<u8> = List.filled_by(step_count, step => shade_of(step))

fn shade_of(step: Int) -> u8 {
  density = 1.0 - (-1.7 * F64(step) / F64(steps_per_exposure)).exp()
  u8((255.0 * density.pow(1.0 / 2.2)).round().to_int_clamped(0, 255))
}

fn shade(light: Int) -> u8 {
  curve[min(light / (full_light / steps_per_exposure), step_count - 1)]
}

// Four bytes for each pixel, which are red, green, blue and opacity.
pub fn screen_pixels(sheet: Sheet) -> List<u8> {
  var bytes = List.filled(4 * pixel_count, u8(255))
  for pixel, light in sheet.pixels {
    bytes[4 * pixel] = shade(light.red)
    bytes[4 * pixel + 1] = shade(light.green)
    bytes[4 * pixel + 2] = shade(light.blue)
  }

  bytes
}

expect shade(0) == 0 and shade(1000 * full_light) == 255

test "more light is never shown darker" {
  for step in 1..step_count { expect curve[step - 1] <= curve[step] }
}

// Turns light into a screen's pixels, as film does, with highlights that level off gently.
import ../plan/frame { Pixel, pixel_count }
import ./light { Light, full_light }
import ./totals { Totals }

const steps_per_exposure = 16384
const step_count = 4 * steps_per_exposure

// The curve is worked out, and checked against this, when the page is built.
type Rising = List<u8> where it.size == step_count and every i in 1..it.size { it[i - 1] <= it[i] }
const curve: Rising = List.filled_by(step_count, step => shade_of(step))

fn shade_of(step: Int) -> u8 {
  density = 1.0 - (-1.7 * F64(step) / F64(steps_per_exposure)).exp()
  u8((255.0 * density.pow(1.0 / 2.2)).round().to_int_clamped(0, 255))
}

pub spec fn shade_for(light: Int) -> u8 {
  curve[(light / (full_light / steps_per_exposure)).clamp(0, step_count - 1)]
}

fn shade(light: Int) -> u8 {
  claim result == shade_for(light)

  curve[min(light / (full_light / steps_per_exposure), step_count - 1)]
}

pub spec fn is_shown(screen: [u8], pixel: Pixel, light: Light) -> Bool {
  screen[4 * pixel] == shade_for(light.red)
    and screen[4 * pixel + 1] == shade_for(light.green)
    and screen[4 * pixel + 2] == shade_for(light.blue)
    and screen[4 * pixel + 3] == 255
}

// Four bytes for each pixel, which are red, green, blue and opacity.
pub fn screen_pixels(totals: Totals) -> List<u8> {
  claim result.size == 4 * pixel_count
  claim every pixel: Pixel { is_shown(result, pixel, totals.pixels[pixel]) }

  var bytes = List.filled(4 * pixel_count, u8(255))
  for pixel, light in totals.pixels {
    bytes[4 * pixel] = shade(light.red)
    bytes[4 * pixel + 1] = shade(light.green)
    bytes[4 * pixel + 2] = shade(light.blue)
  }

  bytes
}

pub proof fn more_light_is_never_darker(less: Int, more: Int) {
  require less <= more

  claim shade_for(less) <= shade_for(more)
}

expect shade(0) == 0 and shade(1000 * full_light) == 255

test "more light is never shown darker" {
  for step in 1..step_count { expect curve[step - 1] <= curve[step] }
}

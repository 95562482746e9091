// A running total of light for each pixel.
import ../plan/frame { pixel_count, width }
import ./light { Channel, Light, Source }
import ./surface { Surface }

pub type Pixel = Int where 0 <= it < pixel_count

// What a source sends to one pixel.
pub spec fn sent(source: Source, surface: Surface, pixel: Pixel, channel: Channel) -> Int {
  claim result >= 0

  (x, y) = (pixel % width, pixel / width)
  if source.reach().has(x, y) { source.shine(surface[pixel], x, y).get(channel) } else { 0 }
}

pub type Sheet { pub readonly pixels: List<Light> }
  claim @pixels.size == pixel_count

pub fn Sheet.new() -> Sheet {
  claim every light in result.pixels { light == Light {} }

  Sheet { pixels: List.filled(pixel_count, Light {}) }
}

// Adds what a source sends off a surface, so many times over.
pub fn Sheet.add(edit self, source: Source, surface: Surface, times: Int) {
  claim is_added(old @pixels, @pixels, source, surface, times, pixel_count)

  area = source.reach()
  for y in area.top..area.bottom {
    invariant is_added(old @pixels, @pixels, source, surface, times, y * width)

    for x in area.left..area.right {
      invariant is_added(old @pixels, @pixels, source, surface, times, y * width + x)

      pixel = y * width + x
      @pixels[pixel] = plus(@pixels[pixel], source.shine(surface[pixel], x, y), times)
    }
  }
}

// The pixels before `end` have had the source's light added, and the rest are as they were.
pub spec fn is_added(
  before: [Light],
  after: [Light],
  source: Source,
  surface: Surface,
  times: Int,
  end: Int,
) -> Bool {
  before.size == after.size == pixel_count and every pixel: Pixel, channel: Channel {
    added = if pixel < end { times * sent(source, surface, pixel, channel) } else { 0 }
    after[pixel].get(channel) == before[pixel].get(channel) + added
  }
}

fn plus(total: Light, more: Light, times: Int) -> Light {
  claim every channel: Channel {
    result.get(channel) == total.get(channel) + times * more.get(channel)
  }

  Light {
    red: total.red + times * more.red,
    green: total.green + times * more.green,
    blue: total.blue + times * more.blue,
    cloth: total.cloth + times * more.cloth,
  }
}

// A running total of light for each pixel.
import ../plan/frame { Pixel, pixel_count, width }
import ./light { Channel, Light, Source }
import ./surface { Surface }

// One of the numbers in a pixel's total.
pub data Cell { pixel: Pixel, channel: Channel }

pub type Totals { pub readonly pixels: List<Light> }
  claim @pixels.size == pixel_count

pub spec fn Totals.at(self, cell: Cell) -> Int { @pixels[cell.pixel].get(cell.channel) }

// What a source sends to one cell.
pub spec fn sent(source: Source, surface: Surface, cell: Cell) -> Int {
  opaque

  claim result >= 0

  (x, y) = (cell.pixel % width, cell.pixel / width)
  if not source.reach().has(x, y) { return 0 }
  patch = surface.get(cell.pixel) else return 0
  source.shine(patch, x, y).get(cell.channel)
}

pub fn Totals.new() -> Totals {
  claim every cell: Cell { result.at(cell) == 0 }

  Totals { pixels: List.filled(pixel_count, Light {}) }
}

// Adds what a source sends off a surface, so many times over.
pub fn Totals.add(edit self, source: Source, surface: Surface, times: Int) {
  claim every cell: Cell {
    @at(cell) == (old self).at(cell) + times * sent(source, surface, cell)
  }

  area = source.reach()
  for y in area.top..area.bottom {
    invariant is_added(old @pixels, @pixels, source, surface, times, y * width)

    for x in area.left..area.right {
      invariant is_added(old @pixels, @pixels, source, surface, times, y * width + x)

      pixel = y * width + x
      @pixels[pixel] = plus(@pixels[pixel], source.shine(surface[pixel], x, y), times)
    }
  }
}

// The pixels before `end` have had the source's light added, and the rest are as they were.
spec fn is_added(
  before: [Light],
  after: [Light],
  source: Source,
  surface: Surface,
  times: Int,
  end: Int,
) -> Bool {
  before.size == after.size == pixel_count and every cell: Cell {
    added = if cell.pixel < end { times * sent(source, surface, cell) } else { 0 }
    after[cell.pixel].get(cell.channel) == before[cell.pixel].get(cell.channel) + added
  }
}

fn plus(total: Light, more: Light, times: Int) -> Light {
  claim every channel: Channel {
    result.get(channel) == total.get(channel) + times * more.get(channel)
  }

  Light {
    red: total.red + times * more.red,
    green: total.green + times * more.green,
    blue: total.blue + times * more.blue,
    cloth: total.cloth + times * more.cloth,
  }
}

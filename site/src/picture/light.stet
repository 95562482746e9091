// How much light one source sends to the lens from one pixel.
import ../plan/frame { Point, height, width }
import ../plan/plan { Flash }
import ./beams { Stroke, glow, glow_radius, pool }
import ./surface { Area, Color, Patch, solid, white, whole_frame }

// The light of a white patch under a full exposure. Light is counted in whole numbers, so that a
// total is the same in whatever order it's added up.
pub const full_light = 1 << 28
pub const full_exposure = full_light / white

// `cloth` is how much of the three colors, taken together, came off the cloth.
pub data Light { red: Int = 0, green: Int = 0, blue: Int = 0, cloth: Int = 0 }

pub type Channel = red | green | blue | cloth

pub fn Light.get(self, channel: Channel) -> Int {
  match channel {
    :red => @red
    :green => @green
    :blue => @blue
    :cloth => @cloth
  }
}

pub fn Light.total(self) -> Int { @red + @green + @blue }

// The room's light is the same everywhere, and its strength is out of `full_exposure`.
pub type Source = room(u16) | flash(Flash) | lamp(Stroke)

pub fn Source.reach(self) -> Area {
  claim self is :lamp(_) or (result.has(0, 0) and result.has(width - 1, height - 1))

  if self is :lamp(stroke) { stroke.reach() } else { whole_frame }
}

// The film calls this for every pixel, and is slower unless it and `lamplight` are inline.
pub inline fn Source.shine(self, patch: Patch, x: Int, y: Int) -> Light {
  // Nothing sends out darkness.
  claim every channel: Channel { result.get(channel) >= 0 }

  // A lamp that's hidden behind a sitter sends nothing at all from there.
  claim if self is :lamp(stroke) and stroke.is_behind and patch.sitter == solid {
    result == Light {}
  }

  claim never panics

  point = Point(F64(x), F64(y))
  match self {
    :room(strength) => reflect(patch, strength, strength, strength)
    :flash(flash) => {
      strength = to_strength(pool(flash, point))
      reflect(patch, strength, strength, strength)
    }
    :lamp(stroke) => lamplight(stroke, patch, point)
  }
}

type Strength = Int where 0 <= it <= 1000 * full_exposure

fn to_strength(exposures: F64) -> Strength {
  (exposures * F64(full_exposure)).to_int_clamped(0, 1000 * full_exposure)
}

fn reflect(patch: Patch, red: Strength, green: Strength, blue: Strength) -> Light {
  light = Light { red: red * patch.red, green: green * patch.green, blue: blue * patch.blue }
  Light { ..light, cloth: if patch.sitter > solid / 2 { 0 } else { light.total() } }
}

fn reflect_color(patch: Patch, color: Color) -> Light {
  reflect(patch, to_strength(color.red), to_strength(color.green), to_strength(color.blue))
}

inline fn lamplight(stroke: Stroke, patch: Patch, point: Point) -> Light {
  if stroke.is_behind and patch.sitter == solid { return Light {} }
  distance = stroke.distance(point)
  if distance >= glow_radius { return Light {} }

  // At a sitter's very edge, a lamp behind shows through the rest of the patch.
  shown = if stroke.is_behind { 1.0 - F64(patch.sitter) / F64(solid) } else { 1.0 }
  reflected = reflect_color(patch, stroke.color * (glow(distance) * shown))
  direct = stroke.color * (stroke.trail(point, distance) * shown)
  Light {
    red: reflected.red + to_strength(direct.red) * white,
    green: reflected.green + to_strength(direct.green) * white,
    blue: reflected.blue + to_strength(direct.blue) * white,
    cloth: reflected.cloth,
  }
}

// The shapes that light makes: a flash's pool, and a lamp's trail and the glow round it.
// Strengths are fractions of a full exposure.
import ../plan/frame { Point, ease }
import ../plan/lamp { Fitting, Lamp }
import ../plan/plan { Flash }
import ../plan/ticks { Tick }
import ./surface { Area, Color }

const flash_height = 230.0
const bounced_light = 0.025

pub const glow_radius = 56.0
const halo_radius = 46.0
const wand_radius = 16.0
const core_radius = 2.2
const wand_bulbs = 5
const bulb_spacing = Point { x: 2.5, y: -5.5 }

// A flash makes a tall oval pool, and a little of it bounces off the walls to everywhere else.
pub fn pool(flash: Flash, point: Point) -> F64 {
  (offset, radii) = (point - pool_middle(flash), pool_radii(flash))
  direct = ease((1.3 - Point(offset.x / radii.x, offset.y / radii.y).length()) / 0.8)
  F64(flash.power) / 100.0 * max(direct, bounced_light)
}

pub fn pool_middle(flash: Flash) -> Point { Point(F64(flash.aim), flash_height) }
pub fn pool_radii(flash: Flash) -> Point { Point(F64(flash.spread), F64(flash.spread + 220)) }

// The way that a lit lamp goes in one tick.
pub data Stroke {
  start: Point,
  direction: Point,
  length: F64,
  fitting: Fitting,
  color: Color,
  is_behind: Bool,
}

// It's none while the lamp is off.
pub fn stroke_of(lamp: Lamp, tick: Tick) -> Stroke? {
  claim never panics

  if lamp.glow(tick) == :off { return none }

  // A lamp at rest is given a very short stroke, which has a direction and piles its light up.
  start = lamp.position(tick)
  moved = lamp.position(tick + 1) - start
  step = if moved.length() < 0.1 { Point(0.1, 0.0) } else { moved }
  Stroke {
    start,
    direction: step * (1.0 / step.length()),
    length: step.length(),
    fitting: lamp.fitting,
    color: Color(lamp.gel.rgb) * (F64(lamp.brightness) / 5.0),
    is_behind: lamp.glow(tick) == :behind,
  }
}

pub fn Stroke.reach(self) -> Area {
  Area.around(@start, @start + @direction * @length, glow_radius)
}

pub fn Stroke.distance(self, point: Point) -> F64 {
  offset = point - @start
  along = offset.dot(@direction)
  nearest = if along < 0.0 { 0.0 } else if along > @length { @length } else { along }
  (offset - @direction * nearest).length()
}

// The light that a lamp throws on whatever is this far from its stroke.
pub fn glow(distance: F64) -> F64 { 0.06 * fade(distance * (1.0 / glow_radius)) }

// The light that goes straight from a lamp to the lens.
pub fn Stroke.trail(self, point: Point, distance: F64) -> F64 {
  halo = 3.4 * fade(distance * (1.0 / halo_radius)) / (@length + halo_radius / 2.0)
  if distance > wand_radius { halo } else { halo + @cores(point - @start) }
}

fn Stroke.cores(self, offset: Point) -> F64 {
  if @fitting == :bulb { return 22.0 * @smear(offset, 1.5 * core_radius) }

  var total = 0.0
  for bulb in 0..wand_bulbs {
    total += 9.0 * @smear(offset + bulb_spacing * F64(bulb - wand_bulbs / 2), core_radius)
  }

  total
}

// Falls steeply from 1, and levels off at 0 as `part` reaches 1.
fn fade(part: F64) -> F64 {
  left = 1.0 - part
  if left > 0.0 { left * left * left } else { 0.0 }
}

// The light of a round blur that's dragged along the stroke. It fades out at each end just as the
// next stroke fades in, so they join without beads. A faster lamp spreads it thinner.
fn Stroke.smear(self, offset: Point, radius: F64) -> F64 {
  across = ease(1.0 - offset.cross(@direction).abs() / radius)
  if across == 0.0 { return 0.0 }

  along = offset.dot(@direction)
  passed = ease(0.5 + along / (2.0 * radius)) - ease(0.5 + (along - @length) / (2.0 * radius))
  across * passed / @length
}

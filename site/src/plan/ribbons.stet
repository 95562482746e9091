// Whole paths for a lamp, so that nobody has to place each key by hand.
import math { tau }

import ./frame { Point, height, nearest_across }
import ./lamp { Glow, Lamp, Spot }
import ./ticks { Tick, last_tick, per_second }
import ./track { Track }

pub table Ribbon | label: Str {
  spiral         | "Spiral"
  ring           | "Ring"
  halo           | "Halo"
}

// The ticks between a ribbon's spots.
pub const ribbon_pace = 10
const spots_per_turn = 6

pub fn spot_at(point: Point, glow: Glow) -> Spot {
  Spot { x: nearest_across(point.x), y: point.y.round().to_int_clamped(0, height), glow }
}

// The path round a sitter whose head is at this point.
pub fn Ribbon.around(self, head: Point) -> List<Spot> {
  match self {
    :spiral => coil(Point(head.x, 470.0), head + Point(0.0, 5.0), 158.0, 92.0, 14)
    :ring => {
      // Its two ends overlap out of sight, behind the sitter.
      waist = head + Point(0.0, 170.0)
      coil(waist, waist, 165.0, 165.0, spots_per_turn + 2)[1..]
    }
    :halo => List.filled_by(9, step => {
      angle = tau * F64(step) / 8.0
      spot_at(head + Point(angle.sin(), angle.cos() - 0.1) * 92.0, :behind)
    })
  }
}

// Winds round an upright line from its left, going behind it first and then back in front.
fn coil(bottom: Point, top: Point, first_radius: F64, last_radius: F64, steps: Size) -> List<Spot> {
  List.filled_by(steps + 1, step => {
    part = F64(step) / F64(steps)
    angle = tau * F64(step) / F64(spots_per_turn)
    radius = first_radius + (last_radius - first_radius) * part
    offset = Point(-angle.cos(), 0.12 * angle.cos() - 0.26 * angle.sin()) * radius
    is_behind = step % spots_per_turn < spots_per_turn / 2
    spot_at(bottom.toward(top, part) + offset, if is_behind { :behind } else { :front })
  })
}

// How a lamp is lit, leaving out any time for which it's merely left on after its last point.
spec fn trail_glow(lamp: Lamp, tick: Int) -> Glow {
  if tick < lamp.path.end() { lamp.glow(tick) } else { :off }
}

// Sends a lamp through some spots, `pace` ticks apart, in place of what it did between `from` and
// the path's end. It's dark on its way there and back. Returns the tick at which it goes off.
pub fn follow(edit lamp: Lamp, spots: [Spot], from: Tick, pace: u8) -> Tick {
  require spots.size > 0, pace > 0

  // A path takes no more than its own time and a second, and no trail outside that time changes.
  claim from <= result <= from + per_second + (spots.size - 1) * pace
  claim every tick in 0..from { lamp.glow(tick) == trail_glow(old lamp, tick) }
  claim every tick in result + 1..=last_tick {
    trail_glow(lamp, tick) == trail_glow(old lamp, tick)
  }

  timing = timing_for(lamp, spots.size, from, pace)
  var piece = path_through(spots, timing, pace)

  // If there's no time for the path, a cut or a rejoin lands on its only key. They're set after it,
  // so that the old trail wins, and before the lamp is changed, since they read where it was.
  if timing.cut_at is some(tick) { piece.set(tick, spot_on(lamp, tick, :off)) }
  if timing.rejoin_at is some(tick) { piece.set(tick, spot_on(lamp, tick, lamp.glow(tick))) }

  put_out_if_left_on(edit lamp, from)
  lamp.splice(piece)
  timing.off_at
}

// A new path's ticks, in order. The old trail is cut only if it runs up to the path, and rejoined
// only if it goes on after it. The lamp takes `steps` from spot to spot.
data Timing { cut_at: Tick?, on_at: Tick, steps: Size, off_at: Tick, rejoin_at: Tick? }

fn timing_for(lamp: Lamp, spot_count: Size, from: Tick, pace: u8) -> Timing {
  // A lamp that has just been on a trail needs a moment to get to the new path.
  cut_at: Tick? = if lamp.is_on_trail(from - 1) { from } else { none }
  on_at = if cut_at is none { from } else { min(from + per_second, last_tick) }
  steps = min(spot_count - 1, (last_tick - on_at) / pace)
  last_step_at = on_at + steps * pace

  // It needs a tick to get back to a trail that goes on.
  rejoin_at: Tick? = if lamp.is_on_trail(last_step_at) { last_step_at } else { none }
  off_at = if rejoin_at is none { last_step_at } else { max(last_step_at - 1, on_at) }
  Timing { cut_at, on_at, steps, off_at, rejoin_at }
}

fn path_through(spots: [Spot], timing: Timing, pace: u8) -> Track<Spot> {
  // No step before the last is later than the lamp goes off.
  proved require timing.on_at + max(timing.steps - 1, 0) * pace <= timing.off_at
  claim result.keys[0].at == timing.on_at and result.end() == timing.off_at
  claim result.last().glow == :off

  var path = Track(timing.on_at, spots[0])
  for step in 1..timing.steps {
    invariant path.keys[0].at == timing.on_at and path.end() <= timing.off_at

    path.set(timing.on_at + step * pace, spots[step])
  }

  // This can land on the key before it, and comes last so that the lamp always ends up off.
  path.set(timing.off_at, Spot { ..spots[timing.steps], glow: :off })
  path
}

fn spot_on(lamp: Lamp, tick: Tick, glow: Glow) -> Spot { spot_at(lamp.position(tick), glow) }

// A lamp that was left on before `from` would draw a streak on its way to the path.
fn put_out_if_left_on(edit lamp: Lamp, from: Tick) {
  if lamp.path.end() < from { lamp.path.value(lamp.path.keys.size - 1).glow = :off }
}

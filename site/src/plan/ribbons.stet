// Whole paths for a lamp, so that nobody has to place each key by hand.
import math { tau }

import ./frame { Point, height, nearest_across }
import ./lamp { Glow, Lamp, Spot }
import ./ticks { Tick, last_tick, per_second }
import ./track { Track }

pub table Ribbon | label: Str {
  spiral         | "Spiral"
  ring           | "Ring"
  halo           | "Halo"
}

// The ticks between a ribbon's spots.
pub const ribbon_pace = 10
const spots_per_turn = 6

pub fn spot_at(point: Point, glow: Glow) -> Spot {
  Spot { x: nearest_across(point.x), y: point.y.round().to_int_clamped(0, height), glow }
}

// The path round a sitter whose head is at this point.
pub fn Ribbon.around(self, head: Point) -> List<Spot> {
  match self {
    :spiral => coil(Point(head.x, 470.0), head + Point(0.0, 5.0), 158.0, 92.0, 14)
    :ring => {
      // Its two ends overlap out of sight, behind the sitter.
      waist = head + Point(0.0, 170.0)
      coil(waist, waist, 165.0, 165.0, spots_per_turn + 2)[1..]
    }
    :halo => List.filled_by(9, step => {
      angle = tau * F64(step) / 8.0
      spot_at(head + Point(angle.sin(), angle.cos() - 0.1) * 92.0, :behind)
    })
  }
}

// Winds round an upright line from its left, going behind it first and then back in front.
fn coil(bottom: Point, top: Point, first_radius: F64, last_radius: F64, steps: Size) -> List<Spot> {
  List.filled_by(steps + 1, step => {
    part = F64(step) / F64(steps)
    angle = tau * F64(step) / F64(spots_per_turn)
    radius = first_radius + (last_radius - first_radius) * part
    offset = Point(-angle.cos(), 0.12 * angle.cos() - 0.26 * angle.sin()) * radius
    is_behind = step % spots_per_turn < spots_per_turn / 2
    spot_at(bottom.toward(top, part) + offset, if is_behind { :behind } else { :front })
  })
}

// How a lamp is lit, leaving out any time for which it's merely left on after its last point.
spec fn trail_glow(lamp: Lamp, tick: Int) -> Glow {
  if tick < lamp.path.end() { lamp.glow(tick) } else { :off }
}

// Sends a lamp through some spots, `pace` ticks apart, in place of what it did between `from` and
// the path's end. It's dark on its way there and back. Returns the tick at which it goes off.
pub fn follow(edit lamp: Lamp, spots: [Spot], from: Tick, pace: u8) -> Tick {
  require spots.size > 0, pace > 0

  // A path takes no more than its own time and a second, and no trail outside that time changes.
  claim from <= result <= from + per_second + (spots.size - 1) * pace
  claim every tick in 0..from { lamp.glow(tick) == trail_glow(old lamp, tick) }
  claim every tick in result + 1..=last_tick {
    trail_glow(lamp, tick) == trail_glow(old lamp, tick)
  }

  // A lamp that has just been on a trail needs a moment to get to the new path.
  is_cut = lamp.is_on_trail(from - 1)
  start = if is_cut { min(from + per_second, last_tick) } else { from }
  steps = min(spots.size - 1, (last_tick - start) / pace)
  end = start + steps * pace

  // It needs a tick to get back to a trail that goes on.
  goes_on = lamp.is_on_trail(end)
  goes_off = if goes_on { max(end - 1, start) } else { end }

  var piece = Track(start, spots[0])
  for step in 1..steps {
    invariant piece.keys[0].at == start and piece.end() <= goes_off

    piece.set(start + step * pace, spots[step])
  }

  piece.set(goes_off, Spot { ..spots[steps], glow: :off })
  if is_cut { piece.set(from, spot_at(lamp.position(from), :off)) }
  if goes_on { piece.set(end, spot_at(lamp.position(end), lamp.glow(end))) }
  prove piece.keys[0].at == from and piece.end() == end

  // One that was left on would draw a streak on its way to the path.
  if lamp.path.end() < from { lamp.path.value(lamp.path.keys.size - 1).glow = :off }
  prove lamp.path.end() == old lamp.path.end()
  lamp.splice(piece)
  goes_off
}

// A lamp is carried along a smooth curve through its keys.
import ./frame { Across, Down, Point }
import ./ticks { Span, Tick, last_tick }
import ./track { Track }

pub table Gel | label: Str | rgb: Int {
  gold        | "Gold"     | 0xffb84d
  rose        | "Rose"     | 0xff5c96
  teal        | "Teal"     | 0x45e6d4
  violet      | "Violet"   | 0xa673ff
  green       | "Green"    | 0x7df05f
  white       | "White"    | 0xfff4e6
}

pub table Fitting | label: Str {
  bulb            | "Bulb, for a line"
  wand            | "Wand, for a ribbon"
}

// What a lamp does from one key until the next.
pub table Glow | label: Str {
  front        | "In front"
  behind       | "Behind"
  off          | "Off"
}

pub data Spot { x: Across, y: Down, glow: Glow = :front }

pub type Brightness = Int where 1 <= it <= 10

pub data Lamp { gel: Gel, fitting: Fitting = :wand, brightness: Brightness = 5, path: Track<Spot> }

pub fn Spot.point(self) -> Point { Point(F64(@x), F64(@y)) }

// A lamp is off until its first key.
pub fn Lamp.glow(self, tick: Int) -> Glow {
  claim if tick < @path.keys[0].at { result == :off }
  claim every i, key in @path.keys {
    if @path.is_in_force(i, tick) { result == key.value.glow }
  }

  index = @path.reached(tick) else return :off
  @path.keys[index].value.glow
}

// Whether the lamp is lit and on its way to a point, and not merely left on after its last.
pub fn Lamp.is_on_trail(self, tick: Int) -> Bool { @glow(tick) != :off and tick < @path.end() }

// Puts a piece of path in place of all the keys that are in its time.
pub fn Lamp.splice(edit self, piece: Track<Spot>) {
  claim @path.end() == max(old @path.end(), piece.end())
  claim every tick in 0..piece.keys[0].at { @glow(tick) == (old self).glow(tick) }
  claim if piece.last().glow == (old self).glow(piece.end()) {
    every tick in piece.end()..=last_tick { @glow(tick) == (old self).glow(tick) }
  }

  keys = copy @path.keys
  first = keys.find_where(key => key.at >= piece.keys[0].at) else keys.size
  rest = keys.find_where(key => key.at > piece.end()) else keys.size
  @path = Track { keys: keys[..first] + piece.keys + keys[rest..] }
}

// Each unbroken time for which the lamp is lit before `end`, whether in front or behind.
pub fn Lamp.stretches(self, end: Tick) -> List<Span> {
  claim every tick in 0..end {
    (@glow(tick) != :off) == any span in result { span.has(tick) }
  }

  claim every span in result { span.to <= end }
  claim every i in 1..result.size { result[i - 1].to < result[i].from }

  var stretches = List<Span>()
  for tick in 0..end {
    if @glow(tick) == :off { continue }

    if stretches.last()?.to == tick {
      stretches[stretches.size - 1].to = tick + 1
    } else {
      stretches.push(Span { from: tick, to: tick + 1 })
    }
  }

  stretches
}

pub fn Lamp.position(self, tick: Int) -> Point {
  index = @path.reached(tick) else return @point(0)
  next = @path.keys.get(index + 1) else return @point(index)
  if @point(index) == @point(index + 1) { return @point(index) }

  start = @path.keys[index].at
  part = F64(tick - start) / F64(next.at - start)

  // Where the lamp goes in the dark doesn't bend the ends of a trail.
  before = if @glow(start - 1) == :off { index } else { index - 1 }
  after = if next.value.glow == :off { index + 1 } else { index + 2 }
  curve(@point(before), @point(index), @point(index + 1), @point(after), part)
}

// Where the lamp is at each tick from one key to the next.
pub fn Lamp.way_from(self, index: Int) -> List<Point> {
  start = @path.keys[index].at
  end = @path.keys.get(index + 1)?.at else start
  List.filled_by(end - start + 1, step => @position(start + step))
}

// A part of a stretch that's all in front or all behind, with the lamp's place at each tick.
pub data Leg { glow: Glow, points: List<Point> }

// Each leg begins where the last one ended.
pub fn Lamp.legs(self, stretch: Span) -> List<Leg> {
  var legs = List<Leg>()
  for tick in stretch.from..stretch.to {
    glow = @glow(tick)
    if legs.last()?.glow != glow { legs.push(Leg { glow, points: [@position(tick)] }) }
    legs[legs.size - 1].points.push(@position(tick + 1))
  }

  legs
}

// The first and last keys stand in for the neighbors that they lack.
fn Lamp.point(self, index: Int) -> Point {
  @path.keys[index.clamp(0, @path.keys.size - 1)].value.point()
}

// A Catmull-Rom curve, `part` of the way between `from` and `to`.
fn curve(before: Point, from: Point, to: Point, after: Point, part: F64) -> Point {
  linear = to - before
  square = before * 2.0 - from * 5.0 + to * 4.0 - after
  cube = (from - to) * 3.0 + after - before
  from + (linear + (square + cube * part) * part) * (part / 2.0)
}

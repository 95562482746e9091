// A sitter holds each pose until it's time to move to the next.
import json { Json }

import ./frame { Across }
import ./ticks { Span, per_second }
import ./track { Track }

pub table Pose | label: Str      | call: Str {
  seated       | "Seated"        | "sit"
  thinking     | "Chin on hand"  | "chin on hand"
  standing     | "Standing"      | "stand"
  proud        | "Hands on hips" | "hands on hips"
  offering     | "Hand held out" | "hand out"
  rejoicing    | "Arms raised"   | "arms up"
  dancing      | "Dancing"       | "dance"
}

// A label is as the camera sees it, and a call is as the sitter does.
pub table Facing | label: Str | call: Str {
  left           | "Left"     | "face your right"
  camera         | "Camera"   | "face the camera"
  right          | "Right"    | "face your left"
}

pub table Outfit | label: Str {
  boubou         | "Boubou and head wrap"
  suit           | "Suit and hat"
}

pub table Dye | label: Str | rgb: Int {
  saffron     | "Saffron"  | 0xe8a820
  white       | "White"    | 0xe9e2d2
  emerald     | "Emerald"  | 0x1f9e70
  hibiscus    | "Hibiscus" | 0xd13a5c
  sky         | "Sky"      | 0x58a6dc
}

// Where a sitter is, and how. Several placements can share one mark on the floor.
pub data Placement { x: Across, pose: Pose, facing: Facing = :camera }

pub type Travel = Int where 1 <= it <= 10 * per_second

// A placement, and how many ticks it takes to get there. The default is for a saved plan that
// doesn't say, so changing it would change that plan's photograph.
pub data Move { placement: Placement, travel: Travel = 2 * per_second }

// Saved plans have always used this key.
pub Move is Json { placement as "mark" }

// A new move leaves time to say where to go, in what pose and facing which way.
pub fn Move.new(placement: Placement) -> Move { Move { placement, travel: 3 * per_second } }

pub data Sitter { name: Text, outfit: Outfit, dye: Dye, moves: Track<Move> }

// A sitter at one moment, `percent` of the way between two placements.
pub data Stance { outfit: Outfit, dye: Dye, from: Placement, to: Placement, percent: Int }

pub fn Stance.is_moving(self) -> Bool { @from != @to }

pub spec fn Stance.holds(self, placement: Placement) -> Bool {
  @from == placement and @to == placement
}

pub fn Stance.nearest_placement(self) -> Placement {
  if @percent < 50 { @from } else { @to }
}

pub fn Sitter.holding(self, placement: Placement) -> Stance {
  Stance { outfit: @outfit, dye: @dye, from: placement, to: placement, percent: 0 }
}

// When the sitter is on the way to a key, or none if they're there already.
pub fn Sitter.journey(self, index: Int) -> Span? {
  before = try @moves.keys.get(index - 1)
  key = try @moves.keys.get(index)
  if before.value.placement == key.value.placement { return none }
  Span { from: max(before.at, key.at - key.value.travel), to: key.at }
}

// Whether a key is the first, or the time to leave for it comes before `end`.
pub spec fn Sitter.is_due(self, index: Int, end: Int) -> Bool {
  keys = @moves.keys
  index == 0 or max(keys[index - 1].at, keys[index].at - keys[index].value.travel) < end
}

pub spec fn Sitter.stops_at(self, stop: Stance, end: Int) -> Bool {
  any index, key in @moves.keys {
    stop == @holding(key.value.placement) and @is_due(index, end)
  }
}

// Where the sitter starts, and everywhere that they set off for before `end`.
pub fn Sitter.stops(self, end: Int) -> List<Stance> {
  claim every stop in result { @stops_at(stop, end) }
  claim every index, key in @moves.keys {
    if @is_due(index, end) { result.has(@holding(key.value.placement)) }
  }

  var stops: List<Stance> = [@holding(@moves.value(0).placement)]
  for index in 1..@moves.keys.size {
    if @journey(index) is some(journey) and journey.from < end {
      stops.push(@holding(@moves.value(index).placement))
    }
  }

  stops
}

pub fn Sitter.stance(self, tick: Int) -> Stance {
  spec keys = @moves.keys
  claim result.outfit == @outfit and result.dye == @dye and 0 <= result.percent < 100

  // A sitter has the first placement from the start, and keeps the last.
  claim if tick <= keys[0].at { result.holds(keys[0].value.placement) }
  claim if tick >= @moves.end() { result.holds(keys[keys.size - 1].value.placement) }

  // In between, they hold each one until it's time to leave, and reach the next at its moment.
  claim every i in 1..keys.size {
    (last, next) = (keys[i - 1], keys[i])
    leaves = max(last.at, next.at - next.value.travel)
    if last.at <= tick <= leaves {
      result.holds(last.value.placement)
    } else if leaves < tick < next.at {
      (result.from, result.to) == (last.value.placement, next.value.placement)
        and (result.from == result.to
          or result.percent == 100 * (tick - leaves) / (next.at - leaves))
    }
  }

  index = @moves.reached(tick) else 0
  still = @holding(@moves.keys[index].value.placement)
  journey = @journey(index + 1) else return still
  if tick <= journey.from { return still }

  percent = 100 * (tick - journey.from) / journey.length()
  Stance { ..still, to: @moves.keys[index + 1].value.placement, percent }
}

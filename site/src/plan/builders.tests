// How the tests build a sitter, from poses that are written out or from generated ones.
import ./frame { Across }
import ./plan { Plan }
import ./sitter { Dye, Facing, Move, Outfit, Placement, Pose, Sitter, Travel }
import ./ticks { Span, Tick }
import ./track { Track }

pub fn standing(x: Across) -> Placement { Placement { x, pose: :standing } }

// She has each placement by its tick, and takes `travel` to get there.
pub fn sitter_with(
  keys: [(Tick, Placement)],
  travel: Travel = 60,
  name: Str = "Awa",
  outfit: Outfit = :boubou,
  dye: Dye = :white,
) -> Sitter {
  var moves = Track(keys[0].0, Move { placement: keys[0].1, travel })
  for (at, placement) in keys[1..] { moves.set(at, Move { placement, travel }) }
  Sitter { name, outfit, dye, moves }
}

// Keys that begin at 0, and are so many ticks apart.
pub fn spaced(placements: [Placement], ticks: Int) -> List<(Tick, Placement)> {
  List.filled_by(placements.size, index => (Tick(ticks * index), placements[index]))
}

// Awa takes 3 s to get to each placement, and the shutter closes once she has the last.
pub fn touring(placements: [Placement], outfit: Outfit = :boubou) -> Plan {
  awa = sitter_with(spaced(placements, 80), outfit: outfit)
  Plan { shutter: Span { from: 0, to: awa.moves.end() + 1 }, sitters: [awa] }
}

// Generated times are close together, so that things often happen at one moment.
pub type Early = Int where 0 <= it <= 12

// Places huddle at the middle, and where a sitter shows in some poses and not in others.
pub table Huddle | left: Int {
  left_wing      | -140
  middle         | 340
  right_wing     | 810
}

pub type Offset = Int where 0 <= it <= 50

pub data HuddledKey {
  at: Early,
  huddle: Huddle,
  offset: Offset,
  pose: Pose,
  facing: Facing,
  slowness: Early,
}

fn HuddledKey.move(self) -> Move {
  placement = Placement { x: @huddle.left + @offset, pose: @pose, facing: @facing }
  Move { placement, travel: @slowness + 1 }
}

// A test takes this as a parameter, to get a sitter who often shares a mark or only just shows.
pub data Huddler { outfit: Outfit, first: HuddledKey, rest: List<HuddledKey> }

pub fn Huddler.sitter(self) -> Sitter {
  first = @first.move()
  var sitter = sitter_with([(@first.at, first.placement)], travel: first.travel, outfit: @outfit)
  for key in @rest { sitter.moves.set(key.at, key.move()) }
  sitter
}

// These go from one wing to the other, with both edges and two places that share a mark.
pub const stage_places = [-200, -50, 0, 300, 305, 720, 800, 920]
pub type Place = Int where 0 <= it < 8
pub data RoamingKey { at: Early, place: Place, pose: Pose, facing: Facing, slowness: Early }

// A sitter who goes farther afield than a huddler does.
pub fn roaming(name: Str, keys: [RoamingKey]) -> Sitter {
  var sitter = sitter_with([(6, standing(300))], name: name)
  for key in keys {
    placement = Placement { x: stage_places[key.place], pose: key.pose, facing: key.facing }
    sitter.moves.set(key.at, Move { placement, travel: key.slowness + 1 })
  }

  sitter
}

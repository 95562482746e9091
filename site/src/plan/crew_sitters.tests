// A model of sitters who know only what the sheet and the count tell them. Where that takes them is
// compared with the preview.
import unicode

import ../picture/stage { is_in_frame, staged }
import ../picture/surface { Patch, white }
import ./builders { Early, Huddler, RoamingKey, roaming, stage_places, touring }
import ./count { count_for }
import ./crew { heard_on_stage, said_to }
import ./floor { Floor, letter }
import ./frame { pixel_count }
import ./plan { Plan }
import ./scale { FrameWidth }
import ./setup { starts_for }
import ./sitter { Facing, Outfit, Placement, Pose, Sitter, Stance }
import ./ticks { Span }

// What a sitter makes of a call. They face the camera, so their left is toward a greater x.
data Errand {
  mark: Text? = none,
  heading: Int = 0,
  pose: Pose? = none,
  facing: Facing? = none,
  is_leaving: Bool = false,
}

fn understand(call: Str) -> Errand {
  var errand = Errand {}
  for part in call.split_text(", ") {
    match part {
      "your left" => errand.heading = 1
      "your right" => errand.heading = -1
      "leave to your left" => (errand.heading, errand.is_leaving) = (1, true)
      "leave to your right" => (errand.heading, errand.is_leaving) = (-1, true)
      "sit" => errand.pose = :seated
      "chin on hand" => errand.pose = :thinking
      "stand" => errand.pose = :standing
      "hands on hips" => errand.pose = :proud
      "hand out" => errand.pose = :offering
      "arms up" => errand.pose = :rejoicing
      "dance" => errand.pose = :dancing
      "face your left" => errand.facing = :right
      "face your right" => errand.facing = :left
      "face the camera" => errand.facing = :camera
      else => errand.mark = part.strip_prefix("mark ") else panic("a sitter can't follow “{call}”")
    }
  }

  errand
}

// This paints her as the photograph does, and looks for any pixel that isn't cloth.
fn is_painted(outfit: Outfit, placement: Placement) -> Bool {
  cloth = Patch { blue: white }
  stance = Stance { outfit, dye: :hibiscus, from: placement, to: placement, percent: 0 }
  staged(List.filled(pixel_count, cloth), [stance]).any(patch => patch != cloth)
}

type Region = left_wing | middle | right_wing
type Depth = Int where 0 <= it <= 20
data Stop { region: Region, depth: Depth, pose: Pose, facing: Facing }
type Stops = List<Stop> where it.size <= 6

fn Stop.placement(self) -> Placement {
  x = match @region {
    :left_wing => -10 * @depth
    :middle => 360
    :right_wing => 720 + 10 * @depth
  }

  Placement { x, pose: @pose, facing: @facing }
}

test "a sitter who follows the count has her pose and facing wherever she shows" (
  outfit: Outfit,
  first: Stop,
  rest: Stops,
) {
  set_time_limit(2m)
  placements = [first.placement()] + rest.map(stop => stop.placement())
  count = count_for(touring(placements, outfit: outfit))

  // She knows only how she began, and what she has heard since.
  var pose: Pose? = first.pose, facing: Facing? = first.facing
  for index, placement in placements {
    is_seen = is_painted(outfit, placement)
    for call in said_to("Awa, ", heard_on_stage(count, 80 * index - 60)) {
      errand = understand(call)
      if errand.is_leaving {
        expect not is_seen
        (pose, facing) = (none, none)
      }

      if errand.pose is not none { pose = errand.pose }
      if errand.facing is not none { facing = errand.facing }
    }

    if is_seen { expect pose == placement.pose and facing == placement.facing }
  }
}

// The letter of the last mark that someone who walks from the left passes, on the way to a place.
fn letter_for(floor: Floor, x: Int) -> Text { letter(floor.marks.count(mark => mark <= x) - 1) }

fn expect_to_lead(call: Str, sitter: Sitter, floor: Floor, from: Placement, to: Placement) {
  errand = understand(call)
  (showed, shows) = (is_in_frame(sitter.holding(from)), is_in_frame(sitter.holding(to)))
  if not shows or (showed and letter_for(floor, from.x) == letter_for(floor, to.x)) {
    expect errand.mark is none and errand.heading == (to.x - from.x).clamp(-1, 1)
  } else {
    expect errand.mark == letter_for(floor, to.x) and errand.heading == 0
  }

  // Someone who's told to leave keeps walking until they're past the edge that's ahead of them.
  is_past_edge = (errand.heading == 1 and to.x > 720) or (errand.heading == -1 and to.x < 0)
  expect errand.is_leaving == (is_past_edge and not shows)

  // They hear what they need to, and no more.
  if errand.is_leaving {
    expect errand.pose is none and errand.facing is none
  } else if shows and not showed {
    expect errand.pose == to.pose and errand.facing == to.facing
  } else {
    expect errand.pose == if to.pose == from.pose { none } else { some(to.pose) }
    expect errand.facing == if to.facing == from.facing { none } else { some(to.facing) }
  }
}

test "sitters who do just as they're told go where the preview has them, at the same moments" (
  opens: Early,
  keys: [List<RoamingKey>; 4],
) {
  names = ["Awa", "Madou", "Fanta", "Sékou"]
  sitters = List.filled_by(4, row => roaming(names[row], keys[row]))
  plan = Plan { shutter: Span { from: opens, to: 14 }, sitters }
  (count, floor) = (count_for(plan), Floor(plan))
  for tick in 0..14 {
    for sitter in sitters {
      calls = said_to("{sitter.name}, ", heard_on_stage(count, tick))
      (last, now, next) = (sitter.stance(tick - 1), sitter.stance(tick), sitter.stance(tick + 1))
      if now.is_moving() or last == now == next {
        expect calls == []
      } else if now == next {
        expect calls == ["hold"]
      } else {
        expect calls.size == 1
        expect_to_lead(calls[0], sitter, floor, now.from, next.to)
      }
    }
  }
}

test "a move between any two places and poses is called so that a sitter can follow it" {
  set_time_limit(2m)
  placements = stage_places.flat_map(x => Pose.all.map(pose => Placement { x, pose }))
  for from in placements {
    for to in placements.flat_map(placement => Facing.all.map(facing => Placement {
      ..placement,
      facing,
    })) {
      if to == from { continue }
      plan = touring([from, to])
      calls = said_to("Awa, ", heard_on_stage(count_for(plan), 20))
      expect calls.size == 1
      expect_to_lead(calls[0], plan.sitters[0], Floor(plan), from, to)
    }
  }
}

test "with just the sheet and the count, whoever shows is on their mark, posed and facing right" (
  last: Early,
  frame_width: FrameWidth,
  cast: [Huddler; 3],
) {
  set_time_limit(2m)
  sitters = cast.map(huddler => huddler.sitter())
  plan = Plan { shutter: Span { from: 0, to: last + 1 }, sitters }
  count = count_for(plan)
  expect count_for(Plan { ..plan, frame_width }) == count

  var taped = Map<Text, Int>()
  for index, x in Floor(plan).marks { taped[letter(index)] = x }
  for row, start in starts_for(plan) {
    var known = Errand { ..understand("{start.pose}, {start.facing}"), mark: start.mark }
    for tick in 0..=last {
      stance = sitters[row].stance(tick)
      if not stance.is_moving() and is_in_frame(stance) {
        x = taped.get(known.mark else "") else panic("{start.name} has no mark at {tick}")
        expect (x - stance.to.x).abs() < 16
        expect known.pose == stance.to.pose and known.facing == stance.to.facing
      }

      for call in said_to("{start.name}, ", heard_on_stage(count, tick)) {
        if call == "hold" { continue }
        errand = understand(call)
        if errand.is_leaving { known = Errand {} }
        if errand.mark is not none { known.mark = errand.mark }
        if errand.pose is not none { known.pose = errand.pose }
        if errand.facing is not none { known.facing = errand.facing }
      }
    }
  }
}

const alike_names: List<Text> = [
  "Awa",
  "awa ",
  "Awa 2",
  "AWA 3",
  "Sékou",
  "SE\u{301}KOU",
  "",
  " ",
  "\u{a0}",
  "Sitter",
  "Sitter 2",
]

type AlikeName = Int where 0 <= it < 11

test "whatever the sitters are named, each is called by a name that no other is" (
  picks: List<AlikeName>,
) {
  turns = [RoamingKey { at: 12, place: 3, pose: :proud, facing: :camera, slowness: 0 }]
  sitters = picks.map(pick => roaming(alike_names[pick], turns))
  calls = heard_on_stage(count_for(Plan { shutter: Span { from: 0, to: 14 }, sitters }), 12)
  heard = calls.map(call => unicode.name_key(call.cut(',').0))
  expect Set.of(heard).size == sitters.size and not heard.has("")

  // The first to have a name keeps it.
  typed = sitters.map(sitter => unicode.name_key(sitter.name))
  for row, name in typed {
    if name != "" and name != "sitter" and typed.find(name) == row { expect heard[row] == name }
  }
}

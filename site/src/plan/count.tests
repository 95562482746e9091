import unicode

import ../picture/stage { staged }
import ../picture/surface { Patch, white }
import ./builders { Early, Huddler, sitter_with, spaced, standing }
import ./examples { Example }
import ./floor { letter }
import ./frame { pixel_count }
import ./lamp { Gel, Lamp, Spot }
import ./plan { Flash }
import ./setup { starts_for }
import ./sitter { Facing, Move, Outfit, Pose, Stance }
import ./ticks { Span, to_seconds }
import ./track { Track }

fn script(plan: Plan) -> List<Text> {
  count_for(plan).map(line => "{to_seconds(line.at)} {line.words}")
}

test "the first example's count" {
  expect script(Example.twice_over.plan()) == [
    "-3 Places, please.",
    "-1 Ready.",
    "0 0",
    "1 Open.",
    "2 Flash!",
    "3 Gold on, behind.",
    "4 4",
    "4.5 Gold in front.",
    "6 Gold behind.",
    "7 7",
    "7.5 Gold in front.",
    "9 Gold behind.",
    "10 Gold off.",
    "11 11",
    "12 Cover. Awa, mark B, hands on hips, face your right.",
    "15 Awa, hold.",
    "16 Uncover.",
    "17 Flash!",
    "18 Teal on, behind.",
    "19 Teal in front.",
    "20 20",
    "20.5 Teal behind.",
    "21.5 Teal off.",
    "23 Close.",
  ]
}

test "a sitter who goes out of the frame is told to leave" {
  expect script(Example.visitor.plan()).has("8 Cover. Madou, leave to your left.")
}

// Awa takes 3 s to get to each placement, and the shutter closes once she has the last.
fn touring(placements: [Placement], outfit: Outfit = :boubou) -> Plan {
  awa = sitter_with(spaced(placements, 80), outfit: outfit)
  Plan { shutter: Span { from: 0, to: awa.moves.end() + 1 }, sitters: [awa] }
}

fn heard_by_awa(plan: Plan) -> List<Text> {
  count_for(plan).map(line => line.words).filter(words => words.starts_with("Awa"))
}

test "a sitter who turns on the spot is told which way" {
  (from, to, call) = each(
    (Facing.right, Facing.left, "Awa, face your right."),
    (Facing.camera, Facing.right, "Awa, face your left."),
    (Facing.left, Facing.camera, "Awa, face the camera."),
  )
  placements = [from, to].map(facing => Placement { x: 360, pose: :standing, facing })
  expect heard_by_awa(touring(placements)) == [call, "Awa, hold."]
}

test "a sitter is given her pose past the edge, unless not even her hand will show" {
  (to, call) = each(
    (
      Placement { x: 730, pose: :offering, facing: :left },
      "Awa, mark B, hand out, face your right.",
    ),
    (
      Placement { x: 880, pose: :offering, facing: :left },
      "Awa, mark B, hand out, face your right.",
    ),
    (Placement { x: 880, pose: :standing }, "Awa, leave to your left."),
  )
  expect heard_by_awa(touring([Placement { x: 360, pose: :seated }, to])) == [call, "Awa, hold."]
}

test "a sitter who comes back into the picture is told her pose and her facing" {
  placements = [
    Placement { x: 240, pose: :seated },
    Placement { x: 920, pose: :proud },
    Placement { x: 500, pose: :proud },
  ]
  expect heard_by_awa(touring(placements)) == [
    "Awa, leave to your left.",
    "Awa, hold.",
    "Awa, mark B, hands on hips, face the camera.",
    "Awa, hold.",
  ]
}

test "a sitter who comes nearer in the wings isn't told to leave across the picture" {
  (from, to, call) = each(
    (-200, -150, "Awa, your left."),
    (920, 850, "Awa, your right."),
    (-200, -50, "Awa, mark A, stand, face the camera."),
    (920, 800, "Awa, mark A, stand, face the camera."),
  )
  placements = [from, to].map(standing)
  expect heard_by_awa(touring(placements)) == [call, "Awa, hold."]
}

test "a sitter who stays on her mark is told the side, and is told the mark when it's another" {
  var plan = touring([300, 315, 316].map(standing))
  plan.sitters.push(sitter_with([(0, standing(310))], name: "Madou", outfit: :suit))
  expect heard_by_awa(plan) == ["Awa, your left.", "Awa, hold.", "Awa, mark B.", "Awa, hold."]
}

test "a sitter who turns until her hand shows is given a mark, whose letter goes by Close" {
  (close, calls) = each(
    (140, "2 Awa, mark A, hand out, face your right. | 5 Awa, hold."),
    (
      160,
      "2 Awa, mark B, hand out, face your right. | 5 Awa, hold. | 7 Awa, mark A, stand, face the camera.",
    ),
  )
  reaching = Placement { x: 880, pose: :offering, facing: :left }
  awa = sitter_with([(0, standing(880)), (100, reaching), (200, standing(200))])
  plan = Plan { shutter: Span { from: 20, to: close }, sitters: [awa] }
  expect script(plan).filter(line => line.contains("Awa")).join(" | ") == calls
}

test "a sitter is told to hold before the flash that she arrives for" {
  var plan = Example.twice_over.plan()
  (plan.covers[0].to, plan.flashes[1].at) = (300, 300)
  expect script(plan).has("15 Awa, hold. Uncover. Flash!")
}

test "a lamp that goes off as the cover comes off is put out first" {
  var plan = Example.twice_over.plan()
  plan.covers[0] = Span { from: 190, to: 200 }
  expect script(plan).has("10 Gold off. Uncover.")
}

test "a flash at Close is called with it, and not at its own time" {
  var plan = Example.twice_over.plan()
  plan.flashes[1].is_at_close = true
  expect script(plan).filter(line => line.contains("Flash")) == ["2 Flash!", "23 Flash! Close."]
  expect script(plan).has("17 17")
  plan.flashes += [Flash { at: 460 }, Flash { at: 900, is_at_close: true }]
  expect script(plan).last() == "23 Flash! Flash! Close."
}

fn span(from: Early, extra: Early) -> Span { Span { from, to: from + extra + 1 } }

test "a crew that does just as it's told catches the flashes that the preview does" (
  shutter: (Early, Early),
  covers: List<(Early, Early)>,
  flashes: List<(Early, Bool)>,
) {
  plan = Plan {
    shutter: span(shutter.0, shutter.1),
    covers: covers.map(((from, extra)) => span(from, extra / 4)),
    flashes: flashes.map(((at, is_at_close)) => Flash { at, is_at_close }),
  }

  var is_open = false, is_covered = false, caught = List<Int>()
  for line in count_for(plan) {
    for call in line.words.words() {
      match call {
        "Open." | "Close." => is_open = call == "Open."
        "Cover." | "Uncover." => is_covered = call == "Cover."
        "Flash!" if is_open and not is_covered => caught.push(line.at)
        else => {}
      }
    }
  }

  expect not is_open
  on_film = plan.flashes.filter(flash => plan.has_caught(flash, plan.shutter.to))
  expect caught
    == on_film
      .map(flash => Int(if flash.is_at_close { plan.shutter.to } else { flash.at }))
      .sorted()
}

// The calls to sitters and lamps at one moment, without their full stops.
fn heard_on_stage(count: [Line], tick: Int) -> List<Text> {
  count
    .filter(line => line.at == tick and line.is_call)
    .flat_map(line => line.words.split('.').map(call => "{call.trim()}"))
    .filter(call => call is not "" | "Open")
}

// What follows a name, in each call that begins with it.
fn said_to(name: Str, calls: [Text]) -> List<Text> {
  calls.filter_map(call => "{try call.strip_prefix(name)}")
}

// What whoever carries a lamp does with it. It's none if the call makes no sense just then.
table carry_out(glow: Glow, call: Str) -> Glow? {
  :off              | "on"         => :front
  :off              | "on, behind" => :behind
  :front            | "behind"     => :behind
  :behind           | "in front"   => :front
  :front or :behind | "off"        => :off
  _                 | _            => none
}

fn lamp_with(gel: Gel, keys: [(Early, Glow)]) -> Lamp {
  var path = Track(12, Spot { x: 0, y: 0 })
  for (at, glow) in keys { path.set(at, Spot { x: 0, y: 0, glow }) }
  Lamp { gel, path }
}

test "a crew that does just as it's told has every lamp lit as the preview does" (
  opens: Early,
  paths: [List<(Early, Glow)>; 8],
) {
  gels: List<Gel> = [:gold, :rose, :gold, :teal, :violet, :green, :white, :gold]
  names = ["Gold", "Rose", "Gold 2", "Teal", "Violet", "Green", "White", "Gold 3"]
  lamps = List.filled_by(8, row => lamp_with(gels[row], paths[row]))
  count = count_for(Plan { shutter: Span { from: opens, to: 14 }, lamps })

  var glows = List.filled(8, Glow.off)
  for tick in 0..14 {
    calls = heard_on_stage(count, tick)
    var obeyed = 0
    for row, name in names {
      // "Gold 2 on" isn't for Gold.
      for call in said_to("{name} ", calls).filter(words => not words[0].is_digit()) {
        glows[row] = carry_out(glows[row], call) else panic("{name} can't follow “{call}”")
        obeyed += 1
      }
    }

    expect obeyed == calls.size
    expect glows == lamps.map(lamp => lamp.glow(tick))
  }
}

const stage_places = [-200, -50, 0, 300, 305, 720, 800, 920]
type Place = Int where 0 <= it < 8
data Key { at: Early, place: Place, pose: Pose, facing: Facing, slowness: Early }

fn roaming(name: Str, keys: [Key]) -> Sitter {
  var sitter = sitter_with([(6, standing(300))], name: name)
  for key in keys {
    placement = Placement { x: stage_places[key.place], pose: key.pose, facing: key.facing }
    sitter.moves.set(key.at, Move { placement, travel: key.slowness + 1 })
  }

  sitter
}

// What a sitter makes of a call. They face the camera, so their left is toward a greater x.
data Errand {
  mark: Text? = none,
  heading: Int = 0,
  pose: Pose? = none,
  facing: Facing? = none,
  is_leaving: Bool = false,
}

fn understand(call: Str) -> Errand {
  var errand = Errand {}
  for part in call.split_text(", ") {
    match part {
      "your left" => errand.heading = 1
      "your right" => errand.heading = -1
      "leave to your left" => (errand.heading, errand.is_leaving) = (1, true)
      "leave to your right" => (errand.heading, errand.is_leaving) = (-1, true)
      "sit" => errand.pose = :seated
      "chin on hand" => errand.pose = :thinking
      "stand" => errand.pose = :standing
      "hands on hips" => errand.pose = :proud
      "hand out" => errand.pose = :offering
      "arms up" => errand.pose = :rejoicing
      "dance" => errand.pose = :dancing
      "face your left" => errand.facing = :right
      "face your right" => errand.facing = :left
      "face the camera" => errand.facing = :camera
      else => errand.mark = part.strip_prefix("mark ") else panic("a sitter can't follow “{call}”")
    }
  }

  errand
}

// This paints her as the photograph does, and looks for any pixel that isn't cloth.
fn is_painted(outfit: Outfit, placement: Placement) -> Bool {
  cloth = Patch { blue: white }
  stance = Stance { outfit, dye: :hibiscus, from: placement, to: placement, percent: 0 }
  staged(List.filled(pixel_count, cloth), [stance]).any(patch => patch != cloth)
}

type Region = left_wing | middle | right_wing
type Depth = Int where 0 <= it <= 20
data Stop { region: Region, depth: Depth, pose: Pose, facing: Facing }
type Stops = List<Stop> where it.size <= 6

fn Stop.placement(self) -> Placement {
  x = match @region {
    :left_wing => -10 * @depth
    :middle => 360
    :right_wing => 720 + 10 * @depth
  }

  Placement { x, pose: @pose, facing: @facing }
}

test "a sitter who follows the count has her pose and facing wherever she shows" (
  outfit: Outfit,
  first: Stop,
  rest: Stops,
) {
  set_time_limit(2m)
  placements = [first.placement()] + rest.map(stop => stop.placement())
  count = count_for(touring(placements, outfit: outfit))

  // She knows only how she began, and what she has heard since.
  var pose: Pose? = first.pose, facing: Facing? = first.facing
  for index, placement in placements {
    is_seen = is_painted(outfit, placement)
    for call in said_to("Awa, ", heard_on_stage(count, 80 * index - 60)) {
      errand = understand(call)
      if errand.is_leaving {
        expect not is_seen
        (pose, facing) = (none, none)
      }

      if errand.pose is not none { pose = errand.pose }
      if errand.facing is not none { facing = errand.facing }
    }

    if is_seen { expect pose == placement.pose and facing == placement.facing }
  }
}

// The letter of the last mark that someone who walks from the left passes, on the way to a place.
fn letter_for(floor: Floor, x: Int) -> Text { letter(floor.marks.count(mark => mark <= x) - 1) }

fn expect_to_lead(call: Str, sitter: Sitter, floor: Floor, from: Placement, to: Placement) {
  errand = understand(call)
  (showed, shows) = (is_in_frame(sitter.holding(from)), is_in_frame(sitter.holding(to)))
  if not shows or (showed and letter_for(floor, from.x) == letter_for(floor, to.x)) {
    expect errand.mark is none and errand.heading == (to.x - from.x).clamp(-1, 1)
  } else {
    expect errand.mark == letter_for(floor, to.x) and errand.heading == 0
  }

  // Someone who's told to leave keeps walking until they're past the edge that's ahead of them.
  is_past_edge = (errand.heading == 1 and to.x > 720) or (errand.heading == -1 and to.x < 0)
  expect errand.is_leaving == (is_past_edge and not shows)

  // They hear what they need to, and no more.
  if errand.is_leaving {
    expect errand.pose is none and errand.facing is none
  } else if shows and not showed {
    expect errand.pose == to.pose and errand.facing == to.facing
  } else {
    expect errand.pose == if to.pose == from.pose { none } else { some(to.pose) }
    expect errand.facing == if to.facing == from.facing { none } else { some(to.facing) }
  }
}

test "sitters who do just as they're told go where the preview has them, at the same moments" (
  opens: Early,
  keys: [List<Key>; 4],
) {
  names = ["Awa", "Madou", "Fanta", "Sékou"]
  sitters = List.filled_by(4, row => roaming(names[row], keys[row]))
  plan = Plan { shutter: Span { from: opens, to: 14 }, sitters }
  (count, floor) = (count_for(plan), Floor(plan))
  for tick in 0..14 {
    for sitter in sitters {
      calls = said_to("{sitter.name}, ", heard_on_stage(count, tick))
      (last, now, next) = (sitter.stance(tick - 1), sitter.stance(tick), sitter.stance(tick + 1))
      if now.is_moving() or last == now == next {
        expect calls == []
      } else if now == next {
        expect calls == ["hold"]
      } else {
        expect calls.size == 1
        expect_to_lead(calls[0], sitter, floor, now.from, next.to)
      }
    }
  }
}

test "with just the sheet and the count, whoever shows is on their mark, posed and facing right" (
  last: Early,
  frame_width: FrameWidth,
  cast: [Huddler; 3],
) {
  set_time_limit(2m)
  sitters = cast.map(huddler => huddler.sitter())
  plan = Plan { shutter: Span { from: 0, to: last + 1 }, sitters }
  count = count_for(plan)
  expect count_for(Plan { ..plan, frame_width }) == count

  var taped = Map<Text, Int>()
  for index, x in Floor(plan).marks { taped[letter(index)] = x }
  for row, start in starts_for(plan) {
    var known = Errand { ..understand("{start.pose}, {start.facing}"), mark: start.mark }
    for tick in 0..=last {
      stance = sitters[row].stance(tick)
      if not stance.is_moving() and is_in_frame(stance) {
        x = taped.get(known.mark else "") else panic("{start.name} has no mark at {tick}")
        expect (x - stance.to.x).abs() < 16
        expect known.pose == stance.to.pose and known.facing == stance.to.facing
      }

      for call in said_to("{start.name}, ", heard_on_stage(count, tick)) {
        if call == "hold" { continue }
        errand = understand(call)
        if errand.is_leaving { known = Errand {} }
        if errand.mark is not none { known.mark = errand.mark }
        if errand.pose is not none { known.pose = errand.pose }
        if errand.facing is not none { known.facing = errand.facing }
      }
    }
  }
}

const alike_names: List<Text> = [
  "Awa",
  "awa ",
  "Awa 2",
  "AWA 3",
  "Sékou",
  "SE\u{301}KOU",
  "",
  " ",
  "\u{a0}",
  "Sitter",
  "Sitter 2",
]

type AlikeName = Int where 0 <= it < 11

test "whatever the sitters are named, each is called by a name that no other is" (
  picks: List<AlikeName>,
) {
  turns = [Key { at: 12, place: 3, pose: :proud, facing: :camera, slowness: 0 }]
  sitters = picks.map(pick => roaming(alike_names[pick], turns))
  calls = heard_on_stage(count_for(Plan { shutter: Span { from: 0, to: 14 }, sitters }), 12)
  heard = calls.map(call => unicode.name_key(call.cut(',').0))
  expect Set.of(heard).size == sitters.size and not heard.has("")

  // The first to have a name keeps it.
  typed = sitters.map(sitter => unicode.name_key(sitter.name))
  for row, name in typed {
    if name != "" and name != "sitter" and typed.find(name) == row { expect heard[row] == name }
  }
}

// Whether a sitter is on the way anywhere between this tick and the next.
fn is_walking(sitter: Sitter, tick: Int) -> Bool {
  sitter.stance(tick).is_moving() or sitter.stance(tick) != sitter.stance(tick + 1)
}

test "between two calls of one line, the film sees nothing that the preview doesn't" (
  opens: Early,
  covers: List<(Early, Early)>,
  flashes: List<Early>,
  path: List<(Early, Glow)>,
  keys: List<Key>,
) {
  (lamp, sitter) = (lamp_with(:gold, path), roaming("Awa", keys))
  plan = Plan {
    shutter: Span { from: opens, to: 14 },
    covers: covers.map(((from, extra)) => span(from, extra / 4)),
    flashes: flashes.map(at => Flash { at }),
    sitters: [sitter],
    lamps: [lamp],
  }

  var is_open = false, is_covered = false, glow = Glow.off, is_moving = false
  for line in count_for(plan).filter(line => line.is_call and line.at >= 0) {
    // The preview has these on film, just before the line or just after it.
    exposed = [line.at - 1, line.at].filter(tick => plan.is_exposing(tick))
    for call in line.words.replace("!", ".").split('.').map(call => "{call.trim()}") {
      match call {
        "Open" | "Close" => is_open = call == "Open"
        "Cover" | "Uncover" => is_covered = call == "Cover"
        "Flash" => expect is_moving == ([line.at - 1, line.at].all(at => is_walking(sitter, at)))
        else => {}
      }

      if call.strip_prefix("Awa, ") is some(words) { is_moving = words != "hold" }
      if call.strip_prefix("Gold ") is some(words) {
        glow = carry_out(glow, words) else panic("Gold can't follow “{words}”")
      }

      if is_open and not is_covered {
        expect glow == :off or exposed.any(tick => lamp.glow(tick) == glow)
        expect not is_moving or exposed.any(tick => is_walking(sitter, tick))
      }
    }
  }
}

test "a move between any two places and poses is called so that a sitter can follow it" {
  set_time_limit(2m)
  awa = roaming("Awa", [])
  placements = stage_places.flat_map(x => Pose.all.map(pose => Placement { x, pose }))
  for from in placements {
    for to in placements.flat_map(placement => Facing.all.map(facing => Placement {
      ..placement,
      facing,
    })) {
      floor = Floor(touring([from, to]))
      if to != from {
        expect_to_lead(directions(awa, floor, from, to), awa, floor, from, to)
      }
    }
  }
}

type WithinTenSeconds = Int where 0 <= it <= 200

test "the count is in order, and says each second unless a call is in its way" (
  closes: WithinTenSeconds,
  flashes: List<WithinTenSeconds>,
) {
  shutter = Span { from: closes / 3, to: closes + 1 }
  count = count_for(Plan { shutter, flashes: flashes.map(at => Flash { at }) })
  for index in 1..count.size { expect count[index - 1].at < count[index].at }
  expect count.last() == Line { at: shutter.to, words: "Close." }

  // A word takes six ticks to say.
  calls = count.filter(line => line.is_call)
  free = List.filled_by(closes / 20 + 1, second => second).filter(second => {
    not calls.any(call => call.at - 6 < 20 * second < call.at + 6 * call.words.words().list().size)
  })

  numbers = count.filter(line => not line.is_call).map(line => (line.at, line.words))
  expect numbers == free.map(second => (20 * second, "{second}"))
}

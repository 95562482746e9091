import ../plan/builders { sitter_with, standing }
import ../plan/examples { Example }
import ../plan/frame { pixel_count }
import ../plan/lamp { Brightness, Gel, Glow, Lamp, Spot }
import ../plan/plan { Flash, RoomLight }
import ../plan/sitter { Move, Placement, Sitter, Travel }
import ../plan/ticks { Span }
import ../plan/track { Track }
import ./cloth { backdrop }
import ./film { Film, Scene }
import ./light { full_light }
import ./surface { Patch, Surface, solid, white }

// Awa stands on the right for a flash at 10, and sits on the left for one at 90.
fn two_places() -> Plan {
  keys: List<(Tick, Placement)> = [(0, standing(550)), (80, Placement { x: 150, pose: :seated })]
  Plan {
    shutter: Span { from: 0, to: 100 },
    flashes: [Flash { at: 10, aim: 550 }, Flash { at: 90, aim: 150 }],
    sitters: [sitter_with(keys, travel: 40)],
  }
}

fn seen(plan: Plan, end: Int) -> List<Text> {
  faces_on(Totals(), plan, end).map(face => "{face.name} {face.pose.name}")
}

test "a face appears with the flash that shows it" {
  expect seen(two_places(), 10).is_empty()
  expect seen(two_places(), 11) == ["Awa standing"]
  expect seen(two_places(), 100) == ["Awa seated", "Awa standing"]
}

test "a flash at Close shows the face that's there at the end, and none at its own time" {
  var plan = two_places()
  plan.flashes = [Flash { at: 10, spread: 700, is_at_close: true }]
  expect seen(plan, 99).is_empty() and seen(plan, 100) == ["Awa seated"]
  plan.covers.push(Span { from: 99, to: 100 })
  expect seen(plan, 101).is_empty()
}

test "a face doesn't appear if its flash misses it, or the lens is covered" {
  var plan = two_places()
  plan.flashes[0].aim = 100
  expect seen(plan, 100) == ["Awa seated"]
  plan.covers.push(Span { from: 90, to: 91 })
  expect seen(plan, 100).is_empty()
}

test "the room's light shows a face that holds still, and not one that's passing" {
  plan = Plan { ..two_places(), flashes: [], room_light: 10 }
  expect seen(plan, 100) == ["Awa seated", "Awa standing"]
}

test "a face that's behind another sitter doesn't appear" {
  var plan = two_places()
  plan.sitters.push(sitter_with([(0, standing(150))], name: "Madou", outfit: :suit, dye: :sky))
  expect seen(plan, 100) == ["Madou standing", "Awa standing"]
}

test "any later sitter can hide a face, and no earlier one can" {
  (here, away) = (standing_at(360).sitters[0], standing_at(100).sitters[0])
  sitters = [here, Sitter { ..away, name: "Madou" }, Sitter { ..here, name: "Fanta" }]
  plan = Plan { ..standing_at(360), sitters, room_light: 10 }
  expect seen(plan, 20) == ["Madou standing", "Fanta standing"]
}

test "a face that stays in one place goes by its pose at the brightest moment" {
  var plan = Plan { ..standing_at(360), room_light: 1, flashes: [Flash { at: 50 }] }
  plan.sitters[0].moves.set(50, Move { placement: Placement { x: 360, pose: :proud } })
  plan.sitters[0].moves.set(90, Move { placement: Placement { x: 360, pose: :rejoicing } })
  expect seen(plan, 100) == ["Awa proud"]
}

// Each pixel has had a thousand parts of light, so many of which came off the cloth.
fn ghosted(cloth_parts: fn(Int, Int) -> u16) -> Totals {
  cloth: Surface =
    List.filled_by(pixel_count, pixel => Patch { blue: cloth_parts(pixel % width, pixel / width) })
  var totals = Totals()
  totals.add(:room(1), cloth, 1)
  totals.add(:room(1), cloth.map(patch => Patch { red: 1000 - patch.blue, sitter: solid }), 1)
  totals
}

test "a face's share of cloth is taken over all of it, to the nearest percent" {
  middle = Point(99.5, 99.5)
  expect cloth_share(ghosted((x, y) => if x < 100 and y < 100 { 1000 } else { 0 }), middle) == 25
  expect cloth_share(ghosted((_, _) => 44), middle) == 4
  expect cloth_share(ghosted((_, _) => 45), middle) == 5
}

type Parts = Int where 0 <= it <= 1000
type FaceRow = Int where 60 <= it <= 140

test "however bright one part of a face is, the rest of it keeps its share of the ghost" (
  cloth_parts: Parts,
  first: FaceRow,
  last: FaceRow,
  glare: u16,
) {
  var totals = ghosted((_, _) => u16(cloth_parts))
  is_glaring = List.filled_by(pixel_count, pixel => first <= pixel / width <= last)
  totals.add(
    :room(glare),
    is_glaring.map(is_in => Patch { red: if is_in { white } else { 0 }, sitter: solid }),
    1,
  )

  middle = Point(100.0, 100.0)
  face = face_pixels(middle)
  rest = F64(face.count(pixel => not is_glaring[pixel])) / F64(face.size)
  percent = F64(cloth_parts) / 10.0
  expect rest * percent - 0.5 <= F64(cloth_share(totals, middle)) <= percent + 0.5
}

test "a pixel is marked if over a fifth of it is cloth, unless its face is clear" {
  totals = ghosted((x, _) => if x < 100 { 200 } else { 201 })
  for (cloth_percent, is_marked) in [(4, false), (5, true)] {
    var screen = List.filled(4 * pixel_count, u8(0))
    face = Face { name: "", pose: :seated, middle: Point(100.0, 100.0), cloth_percent }
    mark_ghosts(edit screen, totals, [face])
    expect [99, 100].map(x => screen[4 * (100 * width + x)] > 0) == [false, is_marked]
  }
}

test "one part of cloth to three of sitter is a quarter, and is marked inside the face alone" {
  cloth: Surface = List.filled(pixel_count, Patch { blue: 1000 })
  sitter: Surface = List.filled(pixel_count, Patch { red: 1000, sitter: solid })
  var totals = Totals()
  totals.add(:room(300), sitter, 1)
  middle = Point(100.0, 100.0)
  expect cloth_share(totals, middle) == 0
  totals.add(:room(100), cloth, 1)
  expect cloth_share(totals, middle) == 25

  var screen = List.filled(4 * pixel_count, u8(0))
  mark_ghosts(edit screen, totals, [Face { name: "", pose: :seated, middle, cloth_percent: 25 }])
  expect screen[4 * (100 * width + 125)] == 111 and screen[4 * (100 * width + 135)] == 0
}

test "a lamp that passes under a ghosted face's chin doesn't make the face clear" {
  var path = Track(60, Spot { x: 440, y: 160 })
  path.set(120, Spot { x: 520, y: 160, glow: :off })
  plan = Plan { ..Example.visitor.plan(), lamps: [Lamp { gel: :gold, path }] }
  var film = Film(Scene { plan, backdrop: backdrop(plan.cloth) })
  film.seek(plan.shutter.to)
  verdicts = faces_on(film.totals, plan, film.end).map(face => verdict(face.cloth_percent))
  expect verdicts == [:clear, :strong]
}

// Awa stands still in the dark, with the middle of her face at 124 down.
fn standing_at(x: Int) -> Plan {
  Plan { shutter: Span { from: 0, to: 1200 }, sitters: [sitter_with([(0, standing(x))])] }
}

// How many ticks go by before a face is listed.
fn wait_for_face(plan: Plan) -> Int {
  List.filled_by(1201, end => end).partition_point(end => seen(plan, end).is_empty())
}

test "a face is listed at the very tick that brings it to 8% of a full exposure" {
  // The dimmest room gives 6 parts in 65,536 at each tick, so 8% takes 873.8 ticks.
  plan = Plan { ..standing_at(360), room_light: 1 }
  expect seen(plan, 873) == [] and seen(plan, 874) == ["Awa standing"]
  expect wait_for_face(Plan { ..plan, covers: [Span { from: 100, to: 150 }] }) == 924
}

test "flashes that only bounce onto a face add up to list it" {
  // A fortieth of each gets there, which makes 7.975%, just 8% or 8.025%.
  (power, faces) = each((119, 0), (120, 1), (121, 1))
  flashes = [Flash { at: 5, power: 200, aim: -200 }, Flash { at: 9, power, aim: -200 }]
  expect seen(Plan { ..standing_at(360), flashes }, 10).size == faces
}

test "light that falls on a face in two places doesn't add up" {
  // Each flash gives the face 5%.
  flashes = [10, 90].map(at => Flash { at, power: 200, aim: -200 })
  expect seen(Plan { ..two_places(), flashes }, 100) == []
  expect seen(Plan { ..standing_at(550), flashes }, 100) == ["Awa standing"]
}

// She takes so many ticks to edge sideways in a bright room.
fn drifting(by: Int, travel: Travel) -> Plan {
  var plan = Plan { ..standing_at(360), room_light: 10 }
  plan.sitters[0].moves.set(220, Move { placement: standing(360 + by), travel })

  plan
}

test "a face that drifts by a few pixels is listed once" {
  expect seen(drifting(5, 200), 240) == ["Awa standing"]
}

test "a face is placed where it's held, and not where it first came into that pixel" {
  expect faces_on(Totals(), drifting(-16, 7), 240).map(face => face.middle.x) == [344.0, 360.0]
}

// She's on her way for all of the 10 s that the shutter is open, with no light but the room's.
fn crossing(from: Int, to: Int, room_light: RoomLight) -> Plan {
  var plan = Plan { ..standing_at(from), shutter: Span { from: 20, to: 220 }, room_light }
  plan.sitters[0].moves.set(220, Move { placement: standing(to), travel: 200 })

  plan
}

test "the light on a face that drifts near its placements adds up" {
  expect seen(crossing(350, 365, 4), 220) == ["Awa standing"]
  expect seen(crossing(350, 365, 2), 220) == []
}

test "a slow walk lists a face at each of its placements, and no row of them between" {
  places = faces_on(Totals(), crossing(200, 520, 10), 220).map(face => face.middle.x)
  expect places.size == 2 and places[0] < 216.0 and places[1] > 504.0
  expect seen(crossing(200, 520, 4), 220) == []
}

type Step = Int where -60 <= it <= 60

test "no face is listed on top of itself, and none that was held is left out" (
  by: Step,
  travel: Travel,
) {
  places = faces_on(Totals(), drifting(by, travel), 240).map(face => face.middle.x)
  for index in 1..places.size { expect places[index] - places[index - 1] >= 16.0 }
  for held in [360, 360 + by] { expect places.any(x => (x - F64(held)).abs() < 16.0) }
}

test "two placements share their light if they're under 16 pixels apart" {
  // Each flash gives the face 5%.
  (by, faces) = each((-16, 0), (-15, 1), (15, 1), (16, 0))
  flashes = [10, 230].map(at => Flash { at, power: 200, aim: -200 })
  expect seen(Plan { ..drifting(by, 20), room_light: 0, flashes }, 240).size == faces
}

fn is_near(a: Point, b: Point) -> Bool { (a - b).length() < 16.0 }
fn pixel_of(point: Point) -> Point { Point(point.x.floor(), point.y.floor()) }

test "light doesn't add up near a placement while the face is hidden, or near someone else's" {
  var hidden = crossing(350, 365, 4), passing = crossing(200, 520, 10)
  hidden.sitters.push(sitter_with([(0, standing(358))], name: "Madou"))
  expect seen(hidden, 220) == ["Madou standing"]

  // Madou stands behind her path, just past where she has got going.
  passing.sitters.insert(0, sitter_with([(0, standing(260))], name: "Madou"))
  expect seen(passing, 220).count(face => face == "Awa standing") == 2
}

data Leg { by: Step, pose: Pose, travel: Travel, rest: Travel }

fn wandering(start: Int, legs: [Leg], room_light: RoomLight) -> Plan {
  var plan = Plan { ..standing_at(start), room_light }
  edit moves = plan.sitters[0].moves
  for leg in legs {
    placement = Placement { x: start + leg.by, pose: leg.pose }
    moves.set(moves.end() + leg.travel + leg.rest / 4, Move { placement, travel: leg.travel })
  }

  plan
}

test "a face is listed for each placement with 8% near it, and elsewhere only for 8% in a pixel" (
  is_at_edge: Bool,
  legs: [Leg; 3],
  room_light: RoomLight,
) {
  plan = wandering(if is_at_edge { 715 } else { 360 }, legs, room_light)
  (awa, end) = (plan.sitters[0], plan.sitters[0].moves.end())
  heads = List.filled_by(end, tick => skeleton_of(awa.stance(tick)).head).filter(at => at.x < 721.0)
  placements = awa.moves.keys.map(key => skeleton_of(awa.stance(key.at)).head)

  // At each tick, the room gives a face this many parts in 65,536.
  parts = 6 * room_light * room_light
  lit = placements.filter(placement => {
    100 * parts * heads.count(head => is_near(head, placement)) >= 8 * 65_536
  })

  pixels = heads.map(pixel_of)
  held = pixels.filter(pixel => 100 * parts * pixels.count(other => other == pixel) >= 8 * 65_536)
  near = lit.map(placement => heads.filter(head => is_near(head, placement)).map(pixel_of))
  faces = faces_on(Totals(), plan, end).map(face => face.middle)
  for face in faces {
    expect held.has(face) or near.any(places => places.has(face))
    expect faces.count(other => is_near(other, face)) == 1
  }

  for place in held { expect faces.any(face => is_near(face, place)) }
  for places in near {
    expect places.any(place => faces.any(face => is_near(face, place)))
  }

  expect faces.count(face => not held.has(face)) <= lit.size
}

fn beside_face(gel: Gel, brightness: Brightness, glow: Glow) -> Plan {
  lamp = Lamp { gel, brightness, path: Track(0, Spot { x: 340, y: 124, glow }) }
  Plan { ..standing_at(360), lamps: [lamp] }
}

test "a lamp lists a face just when a white card in its place would have had 8% on the film" {
  (gel, brightness) = (each(Gel.white, Gel.violet), each(1, 5, 10))
  plan = beside_face(gel, brightness, :front)
  card: Surface = List.filled(pixel_count, Patch { red: white, green: white, blue: white })
  var film = Film(Scene { plan: Plan { ..plan, sitters: [] }, backdrop: card })
  listed = wait_for_face(plan)
  for end in [listed - 1, listed] {
    film.seek(end)
    reflected = film.totals.pixels[124 * width + 360].cloth
    expect (100 * reflected >= 8 * 3 * full_light) == (end == listed)
  }
}

test "a lamp behind doesn't light a face" {
  expect seen(beside_face(:white, 10, :behind), 1200) == []
}

test "a face is listed only if its middle is in the frame" {
  (x, faces) = each((-5, 0), (0, 1), (720, 1), (725, 0))
  expect seen(Plan { ..standing_at(x), room_light: 10 }, 100).size == faces
}

test verdict {
  0   => :clear
  4   => :clear
  5   => :faint
  14  => :faint
  15  => :strong
  100 => :strong
}

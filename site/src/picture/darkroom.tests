import codec
import json
import sha256

import ../plan/builders { sitter_with, standing }
import ../plan/examples { Example }
import ../plan/frame { width }
import ../plan/lamp { Glow, Lamp, Spot }
import ../plan/plan { Cloth, Flash }
import ../plan/ticks { Span }
import ../plan/track { Track }

fn printed_at(edit darkroom: Darkroom, plan: Plan, end: End) -> List<u8> {
  while not darkroom.develop(plan, end) {}
  darkroom.print(false).pixels
}

test "no pixel on the screen gets darker as the exposure goes on" {
  set_time_limit(2m)
  plan = Example.twice_over.plan()
  var darkroom = open_darkroom(plan), before = printed_at(edit darkroom, plan, 0)
  for end in [41, 130, 300, 341, 460] {
    after = printed_at(edit darkroom, plan, end)
    var darkened = 0
    for index, level in after {
      if level < before[index] { darkened += 1 }
    }

    expect darkened == 0
    before = after
  }
}

test "a darkroom that has had other plans and moments makes the same print as a fresh one" {
  set_time_limit(2m)
  (other, plan) = (Example.twice_over.plan(), Example.visitor.plan())
  var darkroom = open_darkroom(other)
  _ = printed_at(edit darkroom, other, 100)
  for end in [270, 100, 60] { _ = printed_at(edit darkroom, plan, end) }
  is_same = printed_at(edit darkroom, plan, 400) == finished_photograph(plan)
  expect is_same
}

// Madou stands with the middle of his face at (360, 124).
fn portrait() -> Plan {
  Plan {
    shutter: Span { from: 10, to: 20 },
    flashes: [Flash { at: 15 }],
    sitters: [sitter_with([(0, standing(360))], name: "Madou", outfit: :suit)],
  }
}

fn red_at_face_height(screen: [u8], x: Int) -> u8 { screen[4 * (124 * width + x)] }

test "each cloth is hung in its turn, and none shows in a face that holds still" {
  set_time_limit(2m)
  var darkroom = open_darkroom(portrait()), prints = List<List<u8>>()
  for cloth in Cloth.all {
    print = printed_at(edit darkroom, Plan { ..portrait(), cloth }, 20)
    is_new = not prints.has(print)
    expect is_new
    expect darkroom.print(false).faces.map(face => face.cloth_percent) == [0]
    prints.push(print)
  }
}

test "the room shows a flash that playing has skipped, but not one that it has shown" {
  var darkroom = open_darkroom(portrait())
  unlit = red_at_face_height(darkroom.room(portrait(), 0, 0), 360)
  for (since, tick, is_lit) in [(12, 14, false), (15, 15, true), (14, 17, true), (16, 17, false)] {
    expect (red_at_face_height(darkroom.room(portrait(), since, tick), 360) > unlit) == is_lit
  }
}

test "the room shows a flash at Close then, and not at its own time" {
  plan = Plan { ..portrait(), flashes: [Flash { at: 15, is_at_close: true }] }
  var darkroom = open_darkroom(plan)
  unlit = red_at_face_height(darkroom.room(plan, 0, 0), 360)
  for (since, tick, is_lit) in [(10, 19, false), (20, 20, true), (18, 22, true), (21, 22, false)] {
    expect (red_at_face_height(darkroom.room(plan, since, tick), 360) > unlit) == is_lit
  }
}

test "flashes at Close make the photograph that ordinary ones would, once everyone is still" {
  set_time_limit(2m)
  (example, close, at) = each(
    (Example.twice_over, 460, 340),
    (Example.twice_over, 220, 210),
    (Example.saturday_night, 320, 300),
  )
  var ordinary = example.plan()
  ordinary.shutter.to = close
  var switched = copy ordinary
  for index in 1..ordinary.flashes.size {
    (ordinary.flashes[index].at, switched.flashes[index].is_at_close) = (at, true)
  }

  is_same = finished_photograph(switched) == finished_photograph(ordinary)
  expect is_same
}

test "in the room too, a sitter hides a lamp that's behind" {
  var darkroom = open_darkroom(portrait())
  unlit = darkroom.room(portrait(), 0, 0)
  for glow in Glow.all {
    lamp = Lamp { gel: :gold, path: Track(0, Spot { x: 380, y: 124, glow }) }
    lit = darkroom.room(Plan { ..portrait(), lamps: [lamp] }, 0, 0)
    is_seen = [380, 405].map(x => red_at_face_height(lit, x) > red_at_face_height(unlit, x))
    expect is_seen == [glow == :front, glow != :off]
  }
}

// Madou moves with the lens open, so his times show. The file gives none for his last move.
test "a saved plan's photograph doesn't change by a pixel" {
  set_time_limit(2m)
  saved = `{"cloth":"wax","room_light":3,"shutter":{"from":20,"to":200},"flashes":[{"at":150}],`
    + `"sitters":[{"name":"Madou","outfit":"suit","dye":"white","moves":{"keys":[`
    + `{"at":0,"value":{"mark":{"x":150,"pose":"dancing","facing":"right"},"travel":40}},`
    + `{"at":80,"value":{"mark":{"x":360,"pose":"rejoicing","facing":"camera"},"travel":40}},`
    + `{"at":190,"value":{"mark":{"x":570,"pose":"seated"}}}]}}],`
    + `"lamps":[{"gel":"rose","path":{"keys":[{"at":90,"value":{"x":360,"y":124,"glow":"behind"}},`
    + `{"at":110,"value":{"x":460,"y":124,"glow":"off"}}]}}]}`
  digest = sha256.sha256(finished_photograph(json.decode<Plan>(saved)))
  expect codec.hex(digest[..8]) == "f759b9f6dc723bcc"
}

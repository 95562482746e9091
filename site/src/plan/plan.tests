import json

import ./lamp { Gel, Spot }
import ./sitter { Move, Placement }
import ./track { Track }
import ./warnings { warnings_for }

const overlapping = Plan {
  shutter: Span { from: 10, to: 100 },
  covers: [Span { from: 40, to: 60 }, Span { from: 30, to: 50 }, Span { from: 90, to: 120 }],
}

test "the lens changes at the very tick that's planned" {
  states = [9, 10, 29, 30, 59, 60, 99, 100].map(tick => overlapping.lens(tick))
  expect states == [:closed, :open, :open, :covered, :covered, :open, :covered, :closed]
}

test "covers that overlap are only taken off the exposure once" {
  expect [10, 11, 45, 200].map(end => overlapping.exposed_ticks(end)) == [0, 1, 20, 50]
}

test "lamps of one color are told apart" {
  gels: List<Gel> = [:gold, :rose, :gold]
  lamps = gels.map(gel => Lamp { gel, path: Track(0, Spot { x: 0, y: 0 }) })
  plan = Plan { ..overlapping, lamps }
  expect [0, 1, 2].map(index => plan.lamp_name(index)) == ["Gold", "Rose", "Gold 2"]
}

test "the timeline reaches past the last thing on it, up to a minute" {
  expect overlapping.length() == 200
  expect Plan { ..overlapping, flashes: [Flash { at: 290 }] }.length() == 400
  expect Plan { ..overlapping, flashes: [Flash { at: 1200 }] }.length() == 1200
  expect Plan { ..overlapping, flashes: [Flash { at: 1200, is_at_close: true }] }.length() == 200
}

test "a file with every part of a plan is read as it was written" {
  text = `{"title":"Sékou","cloth":"wax","room_light":2,"frame_width":420,`
    + `"shutter":{"from":20,"to":90},`
    + `"covers":[{"from":30,"to":40}],"flashes":[{"at":50,"power":80,"aim":-20,"spread":300}],`
    + `"sitters":[{"name":"Awa","outfit":"suit","dye":"sky","moves":{"keys":[`
    + `{"at":0,"value":{"mark":{"x":200,"pose":"proud","facing":"left"},"travel":15}}]}}],`
    + `"lamps":[{"gel":"rose","fitting":"bulb","brightness":7,"path":{"keys":[`
    + `{"at":60,"value":{"x":10,"y":30,"glow":"behind"}}]}}]}`
  move = Move { placement: Placement { x: 200, pose: :proud, facing: :left }, travel: 15 }
  path = Track(60, Spot { x: 10, y: 30, glow: :behind })
  expect json.try_decode<Plan>(text) == Plan {
    title: "Sékou",
    cloth: :wax,
    room_light: 2,
    frame_width: 420,
    shutter: Span { from: 20, to: 90 },
    covers: [Span { from: 30, to: 40 }],
    flashes: [Flash { at: 50, power: 80, aim: -20, spread: 300 }],
    sitters: [Sitter { name: "Awa", outfit: :suit, dye: :sky, moves: Track(0, move) }],
    lamps: [Lamp { gel: :rose, fitting: :bulb, brightness: 7, path }],
  }
}

test "a file's flash is at Close only if it says so" {
  text = `{"shutter":{"from":0,"to":9},"flashes":[{"at":5},{"at":7,"is_at_close":true}]}`
  expect json.decode<Plan>(text).flashes == [Flash { at: 5 }, Flash { at: 7, is_at_close: true }]
}

test "a file's frame width is from 150 to 600 cm, in tens" {
  read = [140, 150, 275, 600, 610].filter_map(frame_width => {
    text = `{"shutter":{"from":0,"to":9},"frame_width":` + "{frame_width}}"
    json.try_decode<Plan>(text)?.frame_width
  })

  expect read == [150, 600]
}

test "any plan comes back from its file, and can be counted and checked" (plan: Plan) {
  expect json.try_decode<Plan>(json.encode(plan)) == plan

  // This works out the count too.
  _ = warnings_for(plan)
}

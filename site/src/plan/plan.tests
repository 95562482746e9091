import ./lamp { Gel, Spot }
import ./track { Track }

const overlapping = Plan {
  shutter: Span { from: 10, to: 100 },
  covers: [Span { from: 40, to: 60 }, Span { from: 30, to: 50 }, Span { from: 90, to: 120 }],
}

test "the lens changes at the very tick that's planned" {
  states = [9, 10, 29, 30, 59, 60, 99, 100].map(tick => overlapping.lens(tick))
  expect states == [:closed, :open, :open, :covered, :covered, :open, :covered, :closed]
}

test "covers that overlap are only taken off the exposure once" {
  expect [10, 11, 45, 200].map(end => overlapping.exposed_ticks(end)) == [0, 1, 20, 50]
}

test "lamps of one color are told apart" {
  gels: List<Gel> = [:gold, :rose, :gold]
  lamps = gels.map(gel => Lamp { gel, path: Track(0, Spot { x: 0, y: 0 }) })
  plan = Plan { ..overlapping, lamps }
  expect [0, 1, 2].map(index => plan.lamp_name(index)) == ["Gold", "Rose", "Gold 2"]
}

test "the timeline reaches past the last thing on it, up to a minute" {
  expect overlapping.length() == 200
  expect Plan { ..overlapping, flashes: [Flash { at: 290 }] }.length() == 400
  expect Plan { ..overlapping, flashes: [Flash { at: 1200 }] }.length() == 1200
}

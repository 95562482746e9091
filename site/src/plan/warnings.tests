import ./examples { Example }
import ./lamp { Gel, Lamp, Spot }
import ./ticks { Span, Tick }
import ./track { Track }

test "no example needs a warning" {
  for example in Example.all { expect warnings_for(example.plan()) == [] }
}

test "a lost flash says why it's lost" {
  var plan = Example.twice_over.plan()
  (plan.flashes[0].at, plan.flashes[1].at) = (0, 250)
  expect warnings_for(plan) == [
    "The flash at 0 s is lost, since the shutter is closed.",
    "The flash at 12.5 s is lost, since the lens is covered.",
    "There's no time to say “Cover. Awa, mark B, hands on hips, face your right.” before 12.5 s.",
  ]
}

test "a flash at Close needs no warning, unless the lens is covered to the end" {
  lost = "The flash at Close is lost, since the lens is covered."
  (close, is_lost) = each((220, false), (240, false), (300, true), (320, true), (460, false))
  var plan = Plan { ..Example.twice_over.plan(), lamps: [] }
  (plan.shutter.to, plan.flashes[1].at, plan.flashes[1].is_at_close) = (close, 250, true)
  expect warnings_for(plan) == if is_lost { [lost] } else { List<Text>() }
}

test "a ribbon that runs into a cover, and a lamp that's left on" {
  var plan = Example.twice_over.plan()
  plan.covers[0].from = 170
  plan.lamps[1].path.value(7).glow = :behind
  expect warnings_for(plan) == [
    "Gold is lit for 1.5 s while no light gets in.",
    "Teal is left on at 21.5 s, and may burn a bright spot.",
  ]
}

test "a call that comes too soon after another" {
  var plan = Example.twice_over.plan()
  plan.flashes[0].at = 25
  expect warnings_for(plan) == ["There's no time to say “Open.” before 1.25 s."]
}

test "a call may come just as the last one ends" {
  (at, warnings) = each((25, 1), (26, 0))
  var plan = Example.twice_over.plan()
  plan.flashes[0].at = at
  expect warnings_for(plan).size == warnings
}

fn lit_from(gel: Gel, from: Tick, off_at: Tick? = none) -> Lamp {
  var path = Track(from, Spot { x: 0, y: 0 })
  if off_at is some(at) { path.set(at, Spot { x: 0, y: 0, glow: :off }) }
  Lamp { gel, path }
}

test "every lamp is checked against the shutter, and only one that's on film can burn it" {
  lamps = [
    lit_from(:gold, 100, off_at: 200),
    lit_from(:rose, 200),
    lit_from(:teal, 80, off_at: 210),
    lit_from(:gold, 199),
  ]
  expect wasted_lamps(Plan { shutter: Span { from: 100, to: 200 }, lamps }) == [
    "Teal is lit for 1.5 s while no light gets in.",
    "Gold 2 is left on at 9.95 s, and may burn a bright spot.",
  ]
}

import ./examples { Example }

test "no example needs a warning" {
  for example in Example.all { expect warnings_for(example.plan()) == [] }
}

test "a lost flash says why it's lost" {
  var plan = Example.twice_over.plan()
  (plan.flashes[0].at, plan.flashes[1].at) = (0, 250)
  expect warnings_for(plan) == [
    "The flash at 0 s is lost, since the shutter is closed.",
    "The flash at 12.5 s is lost, since the lens is covered.",
  ]
}

test "a ribbon that runs into a cover, and a lamp that's left on" {
  var plan = Example.twice_over.plan()
  plan.covers[0].from = 170
  plan.lamps[1].path.value(7).glow = :behind
  expect warnings_for(plan) == [
    "Gold is lit for 1.5 s while no light gets in.",
    "Teal is left on at 21.5 s, and may burn a bright spot.",
  ]
}

test "a call that comes too soon after another" {
  var plan = Example.twice_over.plan()
  plan.flashes[0].at = 25
  expect warnings_for(plan) == ["There's no time to say “Open.” before 1.25 s."]
}

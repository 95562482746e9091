fn sweep() -> Lamp {
  var path = Track(20, Spot { x: 100, y: 50 })
  path.set(40, Spot { x: 200, y: 50, glow: :behind })
  path.set(60, Spot { x: 300, y: 50 })
  path.set(80, Spot { x: 400, y: 50, glow: :off })
  Lamp { gel: :gold, path }
}

test "a lamp passes through its keys, and waits at either end" {
  across = [0, 20, 40, 50, 80, 99].map(tick => sweep().position(tick).x)
  expect across == [100.0, 100.0, 200.0, 250.0, 400.0, 400.0]
}

test "a lamp is off until its first key, and then does what its latest key says" {
  glows = [19, 20, 39, 40, 60, 80].map(tick => sweep().glow(tick))
  expect glows == [:off, :front, :front, :behind, :front, :off]
}

test "a lamp stays put between two keys in one place" {
  var lamp = sweep()
  lamp.path.set(60, Spot { x: 200, y: 50 })
  expect lamp.position(45) == Point(200.0, 50.0)
}

// Adds a key every four ticks from `start`. The lamp is lit at each of them but the last.
fn add_run(edit lamp: Lamp, start: Int, spots: [Spot]) {
  for step, spot in spots {
    glow: Glow = if step + 1 == spots.size {
      :off
    } else if spot.glow == :off {
      :front
    } else {
      spot.glow
    }

    lamp.path.set(start + 4 * step, Spot { ..spot, glow })
  }
}

test "a trail is the same wherever the lamp goes while it's off" (runs: [[Spot; 4]; 3]) {
  var lamp = Lamp { gel: :gold, path: Track(0, runs[0][0]) }
  for index, run in runs { add_run(edit lamp, 20 * index, run) }
  for index, run in runs {
    start = 20 * index
    var alone = Lamp { gel: :gold, path: Track(start, run[0]) }
    add_run(edit alone, start, run)
    for tick in start..=start + 12 { expect lamp.position(tick) == alone.position(tick) }
  }
}

test "a stretch's legs join where the lamp goes behind or comes in front, and stop at its end" {
  legs = sweep().legs(Span { from: 20, to: 61 })
  expect legs.map(leg => (leg.glow, leg.points.size)) == [(:front, 21), (:behind, 21), (:front, 2)]
  expect legs.map(leg => leg.points[0].x) == [100.0, 200.0, 300.0]
  expect legs[0].points[20] == legs[1].points[0] and legs[2].points[1] == sweep().position(61)
}

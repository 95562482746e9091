const three_spots = [Spot { x: 1, y: 0 }, Spot { x: 2, y: 0 }, Spot { x: 3, y: 0 }]

fn lit_lamp() -> Lamp { Lamp { gel: :gold, path: Track(0, Spot { x: 9, y: 0 }) } }

fn keys_of(lamp: Lamp) -> Text {
  lamp.path.keys.map(key => "{key.at} {key.value.x} {key.value.glow.name}").join(", ")
}

test "a ring goes behind on its far side, and comes back in front" {
  ring = Ribbon.ring.around(Point(300.0, 130.0))
  expect ring.map(spot => spot.glow)
    == [:behind, :behind, :front, :front, :front, :behind, :behind, :behind]
  expect (ring[2].x, ring[5].x) == (465, 135)
  expect ring[1].y < 300 and ring[4].y > 300
}

test "a path replaces the keys in its time, and a trail that it cuts gets a key at each cut" {
  var lamp = lit_lamp()
  lamp.path.set(25, Spot { x: 8, y: 0 })
  lamp.path.set(90, Spot { x: 7, y: 0 })
  expect follow(edit lamp, three_spots, 20, 10) == 59
  expect keys_of(lamp)
    == "0 9 front, 20 8 off, 40 1 front, 50 2 front, 59 3 off, 60 7 front, 90 7 front"
}

test "a second path leaves the whole of the first" {
  var lamp = lit_lamp()
  off_at = follow(edit lamp, three_spots, 0, 10)
  _ = follow(edit lamp, three_spots, off_at, 10)
  expect keys_of(lamp) == "0 1 front, 10 2 front, 20 3 off, 40 1 front, 50 2 front, 60 3 off"
}

test "a second ribbon doesn't bend the end of the first" {
  var lamp = lit_lamp()
  off_at = follow(edit lamp, Ribbon.spiral.around(Point(195.0, 204.0)), 0, ribbon_pace)
  alone = lamp.position(off_at - 3)
  _ = follow(edit lamp, Ribbon.spiral.around(Point(525.0, 124.0)), 300, ribbon_pace)
  expect lamp.position(off_at - 3) == alone
}

test "a path is cut short at the end of the minute" {
  var lamp = lit_lamp()
  _ = follow(edit lamp, three_spots, 1185, 10)
  expect keys_of(lamp) == "0 9 off, 1185 1 front, 1195 2 off"
}

test "a path that there's no time for leaves the end of a trail where it was" {
  var lamp = lit_lamp()
  lamp.path.set(last_tick, Spot { x: 7, y: 0 })
  expect follow(edit lamp, three_spots, last_tick, 10) == last_tick
  expect keys_of(lamp) == "0 9 front, 1200 7 off"
}

test "a path that there's no time for leaves the start of a trail lit, and where it was" {
  var lamp = Lamp { gel: :gold, path: Track(1195, Spot { x: 9, y: 0 }) }
  lamp.path.set(last_tick, Spot { x: 7, y: 0 })
  expect follow(edit lamp, three_spots, 1195, 10) == 1195
  expect keys_of(lamp) == "1195 9 front, 1200 7 front"
}

// Everything is on a coarse grid, so that points often fall on the playhead or the path's end.
type Slot = Int where 0 <= it <= 16
type Nudge = Int where -1 <= it <= 1
type Moment = (Slot, Nudge)

fn tick_of(moment: Moment, is_late: Bool) -> Tick {
  first = if is_late { last_tick - 80 } else { 0 }
  (first + 5 * moment.0 + moment.1).clamp(0, last_tick)
}

fn trail_at(lamp: Lamp, tick: Int) -> Glow {
  if lamp.path.keys.any(key => key.at > tick) { lamp.glow(tick) } else { :off }
}

fn expect_only_its_own_time(before: Lamp, spots: [Spot], from: Tick, pace: u8) {
  var lamp = copy before
  off_at = follow(edit lamp, spots, from, pace)

  is_cut = trail_at(before, from - 1) != :off
  start = if is_cut { min(from + 20, last_tick) } else { from }
  var end = start + (spots.size - 1) * pace
  while end > last_tick { end -= pace }
  is_rejoined = trail_at(before, end) != :off
  expect off_at == if is_rejoined and end > start { end - 1 } else { end }

  for tick in max(from - 100, 0)..=min(from + 100, last_tick) {
    if tick < from {
      expect lamp.glow(tick) == trail_at(before, tick)
    } else if tick >= end {
      expect trail_at(lamp, tick) == trail_at(before, tick)
    } else if start <= tick < off_at {
      spot = spots[(tick - start) / pace]
      expect lamp.glow(tick) == spot.glow
      if (tick - start) % pace == 0 { expect lamp.position(tick) == spot.point() }
    } else {
      expect lamp.glow(tick) == :off
    }
  }

  for key in before.path.keys {
    if key.at < from or key.at > end { expect lamp.position(key.at) == key.value.point() }
  }

  for (is_kept, tick) in [(is_cut, from), (is_rejoined, end)] {
    if is_kept {
      expect lamp.position(tick) == spot_at(before.position(tick), :off).point()
    }
  }
}

test "a path takes its own time, and leaves each trail outside it" (
  points: [(Moment, Spot); 4],
  spots: [Spot; 4],
  is_late: Bool,
  is_quick: Bool,
) {
  var path = Track(tick_of(points[0].0, is_late), points[0].1)
  for (moment, spot) in points { path.set(tick_of(moment, is_late), spot) }
  for slot in 0..=16 {
    from = tick_of((slot, 0), is_late)
    expect_only_its_own_time(Lamp { gel: :gold, path }, spots, from, if is_quick { 5 } else { 10 })
  }
}

const three_spots = [Spot { x: 1, y: 0 }, Spot { x: 2, y: 0 }, Spot { x: 3, y: 0 }]

fn lit_lamp() -> Lamp { Lamp { gel: :gold, path: Track(0, Spot { x: 9, y: 0 }) } }

fn keys_of(lamp: Lamp) -> Text {
  lamp.path.keys.map(key => "{key.at} {key.value.x} {key.value.glow.name}").join(", ")
}

test "a ring goes behind on its far side, and comes back in front" {
  ring = Ribbon.ring.around(Point(300.0, 130.0))
  expect ring.map(spot => spot.glow)
    == [:behind, :behind, :front, :front, :front, :behind, :behind, :behind]
  expect (ring[2].x, ring[5].x) == (465, 135)
  expect ring[1].y < 300 and ring[4].y > 300
}

test "a path replaces the keys in its time, and the lamp is dark on either side of it" {
  var lamp = lit_lamp()
  lamp.path.set(25, Spot { x: 8, y: 0 })
  lamp.path.set(90, Spot { x: 7, y: 0 })
  expect follow(edit lamp, three_spots, 20, 10) == 40
  expect keys_of(lamp) == "0 9 off, 20 1 front, 30 2 front, 40 3 off, 90 7 front"
}

test "a second path leaves the whole of the first" {
  var lamp = lit_lamp()
  end = follow(edit lamp, three_spots, 0, 10)
  _ = follow(edit lamp, three_spots, end, 10)
  expect keys_of(lamp) == "0 1 front, 10 2 front, 20 3 off, 40 1 front, 50 2 front, 60 3 off"
}

test "a second ribbon doesn't bend the end of the first" {
  var lamp = lit_lamp()
  end = follow(edit lamp, Ribbon.spiral.around(Point(195.0, 204.0)), 0, ribbon_pace)
  alone = lamp.position(end - 3)
  _ = follow(edit lamp, Ribbon.spiral.around(Point(525.0, 124.0)), 300, ribbon_pace)
  expect lamp.position(end - 3) == alone
}

test "a path is cut short at the end of the minute" {
  var lamp = lit_lamp()
  _ = follow(edit lamp, three_spots, 1185, 10)
  expect keys_of(lamp) == "0 9 off, 1185 1 front, 1195 2 off"
}

test "an arrow stays on the end of a way, unless that's by the ring" {
  (xs, middle, heading) = each(
    ([0.0, 200.0, 100.0], 100.0, -1.0),
    ([0.0, 200.0, 44.0], 44.0, -1.0),
    ([0.0, 200.0, 0.0], 44.0, -1.0),
    ([0.0, 200.0, -30.0], 44.0, -1.0),
    ([0.0, 20.0, 0.0], -44.0, -1.0),
    ([0.0, 10.0, 10.0], 44.0, 1.0),
  )
  expect arrow_for(xs.map(x => Point(x, 7.0)))
    == Arrow { middle: Point(middle, 7.0), heading: Point(heading, 0.0) }
}

type Near = Int where -60 <= it <= 60

test "however a lamp wanders near its start, it has an arrow that's well clear of the ring" (
  steps: List<(Near, Near)>,
  comes_back: Bool,
) {
  start = Point(300.0, 200.0)
  var way = [start] + steps.map(((x, y)) => start + Point(F64(x), F64(y)))
  if comes_back { way.push(start) }
  expect (arrow_for(way) is none) == way.all(point => point == start)

  corners = arrow_for(way)?.corners() else return
  for index, corner in corners {
    for tenth in 0..10 {
      on_edge = corner.toward(corners[(index + 1) % 3], F64(tenth) / 10.0)
      expect 25.0 < (on_edge - start).length() < 110.0
    }
  }
}

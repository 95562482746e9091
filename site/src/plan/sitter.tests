const seated = Placement { x: 200, pose: :seated }
const standing = Placement { x: 500, pose: :standing }

fn moving_to(placement: Placement, at: Tick) -> Sitter {
  var moves = Track(20, Move { placement: seated })
  moves.set(at, Move { placement, travel: 40 })
  Sitter { name: "Awa", outfit: :boubou, dye: :saffron, moves }
}

test "a sitter holds still, and then travels in time to arrive on the key" {
  sitter = moving_to(standing, 200)
  expect sitter.stance(0) == sitter.stance(160)
  expect sitter.stance(170) == Stance { ..sitter.stance(0), to: standing, percent: 25 }
  expect sitter.stance(200).from == standing and sitter.stance(200) == sitter.stance(900)
}

test "a journey doesn't begin before the last one has ended" {
  expect moving_to(standing, 30).journey(1) == Span { from: 20, to: 30 }
}

test "two keys with the same placement need no journey" {
  expect moving_to(seated, 200).journey(1) is none
}

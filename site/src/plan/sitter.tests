import ./builders { sitter_with, standing }

const seated = Placement { x: 200, pose: :seated }

test "a sitter holds still, and then travels in time to arrive on the key" {
  sitter = sitter_with([(20, seated), (200, standing(500))], travel: 40)
  expect sitter.stance(0) == sitter.stance(160)
  expect sitter.stance(170) == Stance { ..sitter.stance(0), to: standing(500), percent: 25 }
  expect sitter.stance(200).from == standing(500) and sitter.stance(200) == sitter.stance(900)
}

test "a journey doesn't begin before the last one has ended" {
  sitter = sitter_with([(20, seated), (30, standing(500))], travel: 40)
  expect sitter.journey(1) == Span { from: 20, to: 30 }
}

test "two keys with the same placement need no journey" {
  expect sitter_with([(20, seated), (200, seated)]).journey(1) is none
}

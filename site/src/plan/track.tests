fn three_keys() -> Track<Int> {
  var track = Track(20, 2)
  track.set(30, 3)
  track.set(10, 1)
  track
}

test "keys are kept in order, and a second one at a moment replaces the first" {
  var track = three_keys()
  expect track.set(20, 9) == 1
  expect track.keys.map(key => (key.at, key.value)) == [(10, 1), (20, 9), (30, 3)]
}

test "a key is reached at its own moment" {
  expect [9, 10, 19, 20, 99].map(tick => three_keys().reached(tick)) == [none, 0, 0, 1, 2]
}

test "a key that's moved stops short of its neighbors" {
  var track = three_keys()
  track.retime(1, 500)
  expect track.keys[1].at == 29
  track.retime(1, 0)
  expect track.keys[1].at == 11
}

test "the last key stays" {
  var track = three_keys()
  for _ in 0..5 { track.remove(0) }
  expect track.keys.map(key => key.value) == [3]
}

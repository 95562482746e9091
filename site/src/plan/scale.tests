test "a distance is from the middle, and a half rounds up on either side" {
  expect [195.0, 525.0].map(x => distance_text(270, x)) == ["62 cm left", "62 cm right"]
  expect [195.0, 525.0].map(x => distance_text(360, x)) == ["83 cm left", "83 cm right"]
  expect [358.0, 359.0, 360.0, 361.0].map(x => distance_text(270, x))
    == ["1 cm left", "middle", "middle", "middle"]
}

test "a height is from the floor, and never below it" {
  expect [0.0, 518.0, 522.0, 540.0].map(y => height_text(270, y))
    == ["196 cm up", "2 cm up", "0 cm up", "0 cm up"]
}

test "at every frame width, every length is what whole numbers make it" {
  for frame_width in 150..=600 by 10 {
    for pixels in 0..=1400 {
      nearest = (2 * pixels * frame_width + 720) / 1440
      expect width_text(frame_width, pixels) == "{nearest} cm wide"
      expect height_text(frame_width, F64(522 - pixels)) == "{nearest} cm up"
      for (x, side) in [(360 - pixels, "left"), (360 + pixels, "right")] {
        expected = if nearest == 0 { "middle" } else { "{nearest} cm {side}" }
        expect distance_text(frame_width, F64(x)) == expected
      }
    }
  }
}

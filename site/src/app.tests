import test_tabs { css, open_tab, wait }

with test_tabs

test "the photograph is black until the shutter opens, though the room can be seen" {
  tab = open_tab("/")
  wait(100ms)
  expect tab.color_at(css("#photograph"), 205.0, 400.0).r > 100
  tab.type("Playhead", "19")
  wait(100ms)
  expect tab.color_at(css("#photograph"), 205.0, 400.0).r == 0
  expect tab.color_at(css("#room"), 205.0, 400.0).r > 50
}

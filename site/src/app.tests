// Tests of watching the first example in both pictures, and of the page as a whole.
import test_tabs { css, wait }

import ./helpers { in_photograph, in_room, open_planner, scrub_to, text_of }

with test_tabs

test "the photograph is black until the shutter opens, though the room can be seen" {
  tab = open_planner()
  expect in_photograph(tab, 195, 360).r > 150
  scrub_to(tab, 0.95)
  expect tab.is_visible("Shutter closed")
  expect in_photograph(tab, 195, 360).r == 0 and in_room(tab, 195, 360).r > 50
}

test "a flash lights the room for a moment, and stays on the film once" {
  tab = open_planner()
  scrub_to(tab, 2.0)
  (room, film) = (in_room(tab, 195, 360), in_photograph(tab, 195, 360))
  expect film.r > 150
  for seconds in [1.95, 2.0, 9.0, 1.5, 2.05] { scrub_to(tab, seconds) }
  expect in_room(tab, 195, 360).r < room.r - 50
  scrub_to(tab, 2.0)
  expect in_photograph(tab, 195, 360) == film
  expect text_of(tab, "#tally") == "On the film: 1.05 s of light, 1 of 2 flashes"
}

test "while the lens is covered, Awa crosses the room and leaves no blur" {
  tab = open_planner()
  scrub_to(tab, 11.95)
  expect tab.is_visible("Gathering light")
  (room, film) = (in_room(tab, 360, 390), in_photograph(tab, 360, 390))
  scrub_to(tab, 14.0)
  expect tab.is_visible("Lens covered")
  expect in_room(tab, 360, 390) != room and in_photograph(tab, 360, 390) == film
  expect text_of(tab, "#tally") == "On the film: 11.00 s of light, 1 of 2 flashes"
}

test "Finished shows the whole exposure, wherever the playhead is" {
  tab = open_planner()
  finished = in_photograph(tab, 525, 400)
  scrub_to(tab, 5.0)
  expect in_photograph(tab, 525, 400) != finished
  tab.click("Finished")
  expect in_photograph(tab, 525, 400) == finished
  expect text_of(tab, "#tally") == "On the film: 18.00 s of light, 2 of 2 flashes"
}

test "playing starts from the top, can be paused, and ends as the shutter closes" {
  tab = open_planner()
  tab.click("Play")
  wait(510ms)
  tab.click("Pause")
  wait(1s)
  expect text_of(tab, "#clock") == "0.50 s"
  scrub_to(tab, 21.5)
  tab.click("Play")
  wait(2s)
  expect text_of(tab, "#clock") == "23.00 s" and tab.is_visible("Play")
}

test "the page fits a phone, where a finger scrubs on the ruler and not on the lanes" {
  tab = open_planner()
  tab.resize(390, 800)
  expect not tab.overflows_horizontally(css("html"))
  x = tab.bounding_box(css("#lanes")).width / 5.0
  for (y, clock) in [(140.0, "23.00 s"), (10.0, "5.00 s")] {
    tab.finger_down(css("#lanes"), x, y)
    tab.finger_up()
    expect text_of(tab, "#clock") == clock
  }
}

test "pressing things at random breaks nothing" {
  set_time_limit(5m)
  open_planner().run_random_steps(60)
}

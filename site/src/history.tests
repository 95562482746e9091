// Tests of Undo, the examples and the keyboard.
import test_tabs { css, wait }

import ./helpers { open_planner, pull, scrub_to, settle, start_from, text_of }

with test_tabs

test "a whole drag is one step to undo, and a click is none" {
  tab = open_planner()
  tab.click("Flash at 2 s")
  expect tab.is_disabled("Undo")
  pull(tab, "Flash at 2 s", 1.0)
  tab.point_at(css("#lanes"), tab.bounding_box(css("#lanes")).width * 0.2, 5.0)
  tab.pointer_up()
  tab.click("Undo")
  expect tab.is_visible("Flash at 2 s") and tab.is_disabled("Undo")
  tab.click("Redo")
  expect tab.is_visible("Flash at 5 s")
}

test "a key in the middle of a drag ends it, and the rest of the drag moves nothing" {
  (key, flashes) = each(("escape", 2), ("ctrl+z", 2), ("delete", 1))
  tab = open_planner()
  pull(tab, "Flash at 2 s", 3.0)
  tab.press(key)
  tab.point_at(css("#lanes"), 300.0, 5.0)
  tab.pointer_up()
  expect tab.count(css(".bolt")) == flashes and tab.is_visible("Flash at 17 s")
  expect tab.is_visible("Flash at 2 s") == (flashes == 2)
}

test "undoing a new lamp lets go of it" {
  tab = open_planner()
  tab.click("Add a lamp")
  tab.click("Undo")
  expect tab.is_visible("The studio")
}

test "an example replaces the plan, until that's undone" {
  tab = open_planner()
  tab.click("Teal lamp at 19 s")
  start_from(tab, "An empty studio")
  settle()
  expect text_of(tab, "#tally") == "On the film: 9.00 s of light, 0 of 0 flashes"
  expect tab.is_visible("No face is on the film yet.")
  tab.click("Undo")
  expect tab.is_visible("Teal lamp at 19 s")
}

test "shortcuts move the playhead and add things, but not while typing" {
  tab = open_planner()
  tab.type("Title", "jklfc")
  tab.click("Back to the start")
  for key in ["l", "l", "l", "l", "j", "f", "c", "k"] { tab.press(key) }
  wait(260ms)
  tab.press("k")
  expect tab.is_visible("Lost flash at 3 s") and tab.count(css(".bolt")) == 3
  expect text_of(tab, "#clock") == "3.25 s"
}

test "a lane's name selects its key at the playhead, and Space and Backspace work too" {
  tab = open_planner()
  tab.press("space")
  expect tab.is_visible("Pause")
  scrub_to(tab, 4.2)
  tab.click("Awa")
  expect tab.is_visible("Awa, pose 1 of 2")
  tab.click("Gold lamp")
  expect tab.is_visible("Gold lamp, point 3 of 15")
  tab.press("backspace")
  expect tab.count(css(".dot")) == 14 + 8
}

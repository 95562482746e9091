// Tests of what the timeline shows, and of dragging and nudging on it.
import test_tabs { BrowserTab, css }

import ./helpers { drag_by, in_photograph, open_planner, text_of }

with test_tabs

test "dragging along the ruler scrubs, and stops at the ends" {
  tab = open_planner()
  width = tab.bounding_box(css("#lanes")).width
  tab.point_at(css("#lanes"), width * 0.2, 10.0)
  tab.pointer_down()
  expect text_of(tab, "#clock") == "5.00 s"
  tab.point_at(css("#lanes"), -40.0, 10.0)
  tab.pointer_up()
  tab.point_at(css("#lanes"), width * 0.5, 10.0)
  expect text_of(tab, "#clock") == "0.00 s"
}

test "things are drawn at their times, and a click goes there without moving them" {
  tab = open_planner()
  lanes = tab.bounding_box(css("#lanes"))
  for (name, seconds) in [("Flash", 17), ("Uncover", 16), ("Awa's pose", 15), ("Gold lamp", 4)] {
    box = tab.bounding_box("{name} at {seconds} s")
    expect (box.x + box.width / 2.0).is_near(lanes.x + lanes.width * F64(seconds) / 25.0, 1.0)
    tab.click("{name} at {seconds} s")
    expect text_of(tab, "#clock") == "{seconds}.00 s"
  }
}

test "a flash that's dragged under the cover is lost" {
  tab = open_planner()
  tab.click("Finished")
  expect in_photograph(tab, 525, 400).r > 150
  drag_by(tab, "Flash at 17 s", -1.45)
  expect tab.is_visible("Lost flash at 15.5 s")
  expect text_of(tab, ".caution")
    == "The flash at 15.5 s is lost, since the lens is covered. | "
      + "There's no time to say “Awa, hold.” before 15.5 s."
  expect in_photograph(tab, 525, 400).r < 100
  expect text_of(tab, "#tally") == "On the film: 18.00 s of light, 1 of 2 flashes"
}

test "a cover is moved by its middle, and stretched by its end" {
  tab = open_planner()
  drag_by(tab, "Covered for 4 s at 12 s", -2.0)
  drag_by(tab, "Uncover at 14 s", 1.0)
  expect tab.is_visible("Covered for 5 s at 10 s")
}

test "the timeline grows once the shutter has been pulled to its end" {
  tab = open_planner()
  drag_by(tab, "Shutter closes at 23 s", 2.2)
  expect tab.is_visible("Shutter closes at 25 s") and tab.attribute("Playhead", "max") == "600"
}

test "the arrow keys nudge what has the focus" {
  tab = open_planner()
  tab.press_in("Flash at 2 s", "right")
  tab.press("shift+left")
  expect tab.is_focused("Flash at 2.2 s")
}

test "a drag that's interrupted is taken back" {
  tab = open_planner()
  tab.finger_down("Flash at 2 s", 10.0, 10.0)
  tab.finger_move(css("#lanes"), 300.0, 100.0)
  expect not tab.is_visible("Flash at 2 s")
  tab.cancel_touch()
  expect tab.is_visible("Flash at 2 s")
}

test "the shaded times, Awa's journey and the lamps' turns in front are drawn to scale" {
  tab = open_planner()
  expect spans_of(tab, ".darkness") == "0.0-1.0 12.0-16.0 23.0-25.0"
  expect spans_of(tab, ".journey") == "12.0-15.0"
  expect spans_of(tab, ".glow-front").starts_with("4.5-5.0 5.0-5.5 5.5-6.0 7.5-8.0 ")
}

fn spans_of(tab: BrowserTab, selector: Str) -> Text {
  lanes = tab.bounding_box(css("#lanes"))
  scale = 25.0 / lanes.width
  spans = tab.bounding_boxes(css(selector)).map(box => {
    from = (box.x - lanes.x) * scale
    "{from.to_fixed(1)}-{(from + box.width * scale).to_fixed(1)}"
  })

  spans.join(" ")
}

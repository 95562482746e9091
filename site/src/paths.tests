// Tests of what a new path does to the trails that a lamp already has.
import test_tabs { BrowserTab, css }

import ./helpers { in_photograph, open_with, scrub_to, text_of }
import ./plan/examples { Example }
import ./plan/lamp { Glow, Lamp, Spot }
import ./plan/plan { Plan }
import ./plan/ticks { Tick }
import ./plan/track { Track }

with test_tabs

// An empty studio whose lamp draws a line from 50 to 650, and is selected.
fn open_line(from: Tick, to: Tick, last: Glow = :off) -> BrowserTab {
  var path = Track(from, Spot { x: 50, y: 90 })
  path.set(to, Spot { x: 650, y: 90, glow: last })
  tab = open_with(Plan { ..Example.empty.plan(), lamps: [Lamp { gel: :gold, path }] })
  tab.click("Gold lamp")
  tab
}

// The sheet's times and places for the lamp, without their heights.
fn stretches(tab: BrowserTab) -> Text {
  tab.click("Shoot sheet")
  ends = tab.texts(css("#sheet-lamps figcaption p")).map(end => "{end.cut(',').0})")
  tab.click("Back to the plan")
  ends.join(" ")
}

test "a halo leaves the line that leads up to it, and begins a second later" {
  tab = open_line(20, 100, last: :front)
  scrub_to(tab, 4.95)
  line = [60, 200, 350, 640].map(x => in_photograph(tab, x, 90))
  expect line.all(color => color.r > 200)
  scrub_to(tab, 5.0)
  tab.click("Halo")
  expect stretches(tab)
    == "On at 1 s (116 cm left) Off at 5 s (109 cm right) On at 6 s (middle) Off at 10 s (middle)"
  expect tab.is_visible("Shutter closes at 11 s")
  scrub_to(tab, 4.95)
  expect [60, 200, 350, 640].map(x => in_photograph(tab, x, 90)) == line
}

test "a lamp that was left on goes off at its last point, and a later halo begins at once" {
  tab = open_line(20, 100, last: :front)
  scrub_to(tab, 7.0)
  tab.click("Halo")
  expect stretches(tab)
    == "On at 1 s (116 cm left) Off at 5 s (109 cm right) On at 7 s (middle) Off at 11 s (middle)"
}

test "a halo leaves the line that follows it, and the lamp gets there in the dark" {
  tab = open_line(100, 180)
  tab.click("Finished")
  line = [60, 200, 640].map(x => in_photograph(tab, x, 90))
  expect line.all(color => color.r > 200)
  scrub_to(tab, 1.0)
  tab.click("Halo")
  expect [60, 200, 640].map(x => in_photograph(tab, x, 90)) == line

  // This is halfway from the halo's end to the line's start.
  expect in_photograph(tab, 205, 148).r == 0
  expect text_of(tab, ".caution") == "There's no time to say “Gold off.” before 5 s."
  tab.click("Count")
  expect text_of(tab, "tbody tr")
    == "1 s Open. Gold on, behind. | 4.95 s Gold off. | 5 s Gold on. | 9 s Gold off. | 10 s Close."
}

test "a line that a halo runs into goes on from where the lamp was" {
  tab = open_line(100, 180)
  scrub_to(tab, 2.0)
  tab.click("Halo")
  expect stretches(tab)
    == "On at 2 s (middle) Off at 5.95 s (middle) On at 6 s (71 cm left) Off at 9 s (109 cm right)"
}

test "a path in the middle of a line leaves both its ends, and one Undo takes it back" {
  (ribbon, rest) = each(
    ("Halo", "On at 4 s (middle) Off at 7.95 s (middle) On at 8 s (90 cm right)"),
    ("Ring", "On at 4 s (31 cm left) Off at 7.45 s (31 cm right) On at 7.5 s (77 cm right)"),
  )
  tab = open_line(20, 180)
  before = tab.stored(:local, "plan")
  scrub_to(tab, 3.0)
  tab.click(ribbon)
  expect stretches(tab)
    == "On at 1 s (116 cm left) Off at 3 s (71 cm left) {rest} Off at 9 s (109 cm right)"
  tab.click("Undo")
  expect tab.stored(:local, "plan") == before
}

test "a path that's drawn by hand leaves both ends of a line too" {
  tab = open_line(20, 180)
  scrub_to(tab, 3.0)
  tab.click("By hand")
  tab.point_at(css("#room-handles"), 400.0, 300.0)
  tab.pointer_down()
  tab.point_at(css("#room-handles"), 560.0, 300.0)
  tab.pointer_up()
  expect stretches(tab)
    == "On at 1 s (116 cm left) Off at 3 s (71 cm left) "
      + "On at 4 s (15 cm right) Off at 4.95 s (75 cm right) "
      + "On at 5 s (4 cm left) Off at 9 s (109 cm right)"
}

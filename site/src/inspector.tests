// Tests of the settings of the studio, a flash and a cover.
import test_tabs
import ./helpers { in_photograph, open_planner, scrub_to, start_from, text_of }

with test_tabs

test "another backdrop, or more light in the room, is developed at once" {
  tab = open_planner()
  expect in_photograph(tab, 360, 75).b > 50
  tab.click("Plain black")
  expect in_photograph(tab, 360, 75).b < 30
  before = in_photograph(tab, 525, 400).g
  tab.type("Light in the room", "10")
  expect in_photograph(tab, 525, 400).g > before + 10
}

test "a flash is added at the playhead, changed and removed" {
  tab = open_planner()
  scrub_to(tab, 1.5)
  tab.click("Add a flash")
  tab.click("Add a flash")
  expect text_of(tab, "#tally") == "On the film: 0.55 s of light, 1 of 3 flashes"
  full = in_photograph(tab, 195, 360).r
  tab.type("Power", "20")
  weak = in_photograph(tab, 195, 360).r
  tab.type("Aim", "540")
  tab.type("Width", "180")
  expect full > weak > in_photograph(tab, 195, 360).r
  expect text_of(tab, ".reading") == "1.5 s | 20% | 68 cm right | 135 cm wide"
  tab.click("Remove flash")
  expect text_of(tab, "#tally") == "On the film: 0.55 s of light, 0 of 2 flashes"
  expect tab.is_visible("The studio")
}

test "a new cover takes its time off the exposure, and can't end before it begins" {
  tab = open_planner()
  tab.click("Finished")
  scrub_to(tab, 1.5)
  tab.click("Add a cover")
  expect text_of(tab, "#tally") == "On the film: 16.00 s of light, 1 of 2 flashes"
  tab.type("Uncover at", "0")
  expect text_of(tab, "#tally") == "On the film: 17.95 s of light, 2 of 2 flashes"
}

test "the shutter waits for a flash that's added as it closes" {
  tab = open_planner()
  tab.click("Add a flash")
  expect tab.is_visible("The shutter now stays open until 24 s.")
  expect text_of(tab, "#tally") == "On the film: 18.05 s of light, 3 of 3 flashes"
}

test "a new flash is aimed at the first sitter, though he has left and another hasn't" {
  tab = open_planner()
  start_from(tab, "The visitor")
  scrub_to(tab, 14.0)
  tab.click("Add a flash")
  expect tab.is_visible("Shutter closes at 15 s")
  tab.click("Shoot sheet")
  expect text_of(tab, "#sheet-flashes tbody tr:last-child td")
    == "Flash 3 | 14 s | 100% | 210 cm right | 165 cm wide"
}

test "a new sitter and a new lamp each get a lane" {
  tab = open_planner()
  tab.click("Add a sitter")
  tab.click("Add a lamp")
  expect text_of(tab, ".name")
    == "Shutter | Cover | Flash | Awa | Madou | Gold lamp | Teal lamp | Rose lamp"
}

test "the sliders read in centimeters, by the frame's width" {
  (frame_width, flash, pose, spot) = each(
    ("270", "54 cm left | 240 cm wide", "62 cm left", "121 cm left | 12 cm up"),
    ("360", "73 cm left | 320 cm wide", "83 cm left", "162 cm left | 17 cm up"),
  )
  tab = open_planner()
  tab.type("Frame width", frame_width)
  expect text_of(tab, ".reading") == "1 of 10 | {frame_width} cm"
  tab.click("Flash at 2 s")
  expect text_of(tab, ".reading") == "2 s | 100% | {flash}"
  tab.click("Awa's pose at 0 s")
  expect text_of(tab, ".reading") == pose
  tab.click("Gold lamp at 3 s")
  expect text_of(tab, ".reading") == "3 s | {spot} | 5 of 10"
}

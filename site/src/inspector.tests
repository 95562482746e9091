import test_tabs
import ./helpers { in_photograph, open_planner, scrub_to, text_of }

with test_tabs

test "another backdrop, or more light in the room, is developed at once" {
  tab = open_planner()
  expect in_photograph(tab, 360, 75).b > 50
  tab.click("Plain black")
  expect in_photograph(tab, 360, 75).b < 30
  before = in_photograph(tab, 525, 400).g
  tab.type("Light in the room", "10")
  expect in_photograph(tab, 525, 400).g > before + 10
}

test "a flash is added at the playhead, changed and removed" {
  tab = open_planner()
  scrub_to(tab, 1.5)
  tab.click("Add a flash")
  tab.click("Add a flash")
  expect text_of(tab, "#tally") == "On the film: 0.55 s of light, 1 of 3 flashes"
  full = in_photograph(tab, 195, 360).r
  tab.type("Power", "20")
  weak = in_photograph(tab, 195, 360).r
  tab.type("Aim", "540")
  tab.type("Width", "180")
  expect full > weak > in_photograph(tab, 195, 360).r
  expect text_of(tab, ".reading") == "1.5 s | 20% | 75% across | 50% of the frame"
  tab.click("Remove flash")
  expect text_of(tab, "#tally") == "On the film: 0.55 s of light, 0 of 2 flashes"
  expect tab.is_visible("The studio")
}

test "a new cover takes its time off the exposure, and can't end before it begins" {
  tab = open_planner()
  tab.click("Finished")
  scrub_to(tab, 1.5)
  tab.click("Add a cover")
  expect text_of(tab, "#tally") == "On the film: 16.00 s of light, 1 of 2 flashes"
  tab.type("Uncover at", "0")
  expect text_of(tab, "#tally") == "On the film: 17.95 s of light, 2 of 2 flashes"
}

test "the shutter waits for a flash that's added as it closes" {
  tab = open_planner()
  tab.click("Add a flash")
  expect tab.is_visible("The shutter now stays open until 24 s.")
  expect text_of(tab, "#tally") == "On the film: 18.05 s of light, 3 of 3 flashes"
}

test "a new sitter and a new lamp each get a lane" {
  tab = open_planner()
  tab.click("Add a sitter")
  tab.click("Add a lamp")
  expect text_of(tab, ".name")
    == "Shutter | Cover | Flash | Awa | Madou | Gold lamp | Teal lamp | Rose lamp"
}

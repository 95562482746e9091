// Tests of a flash that fires at Close, on the timeline, in the count and on the sheet.
import test_tabs { BrowserTab, becomes_true, css }

import ./helpers { drag_by, in_photograph, open_file, open_planner, scrub_to, start_from, text_of }

with test_tabs

fn flip(tab: BrowserTab, flash: Str) {
  tab.click(flash)
  tab.click("Fire at Close")
}

// The first example, with its second flash at Close.
fn open_switched() -> BrowserTab {
  tab = open_planner()
  flip(tab, "Flash at 17 s")
  tab
}

fn close_at(tab: BrowserTab, seconds: Int) {
  tab.click(css(".shutter .bar"))
  tab.type("Closes at", "{20 * seconds}")
}

// The flashes and the calls, as the sheet lists them.
fn read_sheet(tab: BrowserTab) -> (List<Text>, Text) {
  tab.click("Shoot sheet")
  parts = (tab.texts(css("#sheet-flashes tbody tr")), text_of(tab, "#sheet-calls tbody tr"))
  tab.click("Back to the plan")
  parts
}

test "a flash that's switched to Close is called, listed and caught there, with no warning" {
  set_time_limit(2m)
  tab = open_planner()
  before = in_photograph(tab, 525, 400)
  flip(tab, "Flash at 17 s")
  expect in_photograph(tab, 525, 400) == before
  expect text_of(tab, ".reading") == "at Close | 100% | 69 cm right | 188 cm wide"
  expect tab.count(css("[aria-label='Fires at']")) == 0 and text_of(tab, ".caution") == ""
  (flashes, calls) = read_sheet(tab)
  expect flashes[1] == "Flash 2 at Close 100% 69 cm right 188 cm wide"
  expect not calls.contains("17 s") and calls.ends_with("| 23 s Flash! Close.")
  for (seconds, caught) in [(22.5, 1), (23.0, 2), (24.0, 2)] {
    scrub_to(tab, seconds)
    expect text_of(tab, "#tally").ends_with("{caught} of 2 flashes")
    expect (in_photograph(tab, 525, 400) == before) == (caught == 2)
  }
}

test "it goes with an earlier Close, and is lost only if that's under the cover" {
  set_time_limit(2m)
  tab = open_switched()
  close_at(tab, 11)
  expect tab.is_visible("Flash at 11 s") and text_of(tab, "#tally").ends_with("2 of 2 flashes")
  expect not text_of(tab, ".caution").contains("lost")
  expect read_sheet(tab).1.ends_with("| 11 s Flash! Close.")
  close_at(tab, 16)
  expect tab.is_visible("Lost flash at 16 s") and text_of(tab, "#tally").ends_with("1 of 2 flashes")
  expect text_of(tab, ".caution")
    .starts_with("The flash at Close is lost, since the lens is covered.")
}

test "it stays last when the shutter waits for a new flash, and leaves its own time free" {
  set_time_limit(2m)
  tab = open_switched()
  scrub_to(tab, 23.0)
  tab.click("Add a flash")
  expect tab.is_visible("The shutter now stays open until 24 s.")
  expect not tab.is_checked("Fire at Close")
  (flashes, calls) = read_sheet(tab)
  expect calls.ends_with("| 23 s Flash! | 24 s Flash! Close.")
  expect flashes[1].starts_with("Flash 2 23 s") and flashes[2].starts_with("Flash 3 at Close")
  tab.click("Undo")
  scrub_to(tab, 17.0)
  tab.click("Add a flash")
  expect tab.count(css(".bolt")) == 3
  expect tab.is_visible("Flash at 17 s") and tab.is_visible("Flash at 23 s")
}

test "it stays last when the shutter waits for a new path" {
  tab = open_switched()
  tab.click("Teal lamp")
  tab.click("Halo")
  expect tab.is_visible("Shutter closes at 28 s") and tab.is_visible("Flash at 28 s")
}

test "it can't be dragged or nudged, is kept at a reload, and goes back to its own time" {
  set_time_limit(2m)
  tab = open_switched()
  before = tab.stored(:local, "plan")
  drag_by(tab, "Flash at 23 s", -3.0)
  for key in ["left", "shift+left", "right"] { tab.press_in("Flash at 23 s", key) }
  expect tab.stored(:local, "plan") == before and tab.is_visible("Shutter closes at 23 s")
  close_at(tab, 25)
  tab.reload()
  tab.click("Flash at 25 s")
  expect tab.is_checked("Fire at Close")
  tab.click("Fire at Close")
  expect tab.is_visible("Flash at 17 s") and tab.value("Fires at") == "340"
  expect read_sheet(tab).1.ends_with("| 25 s Close.")
}

test "the switch is one step to undo and redo, and the playhead follows the flash" {
  tab = open_switched()
  expect text_of(tab, "#clock") == "23.00 s"
  tab.click("Undo")
  expect tab.is_visible("Flash at 17 s") and not tab.is_checked("Fire at Close")
  expect tab.is_disabled("Undo")
  tab.click("Redo")
  expect tab.is_visible("Flash at 23 s") and tab.is_checked("Fire at Close")
}

fn is_switched(tab: BrowserTab, flash: Str) -> Bool {
  tab.click(flash)
  tab.is_checked("Fire at Close")
}

test "a file keeps each flash's switch, and an older one has them all off" {
  set_time_limit(2m)
  tab = open_switched()
  tab.click("Save")
  tab.click("The plan, to open later")
  file = tab.downloads()[0]
  start_from(tab, "The visitor")
  open_file(tab, file.body)
  expect becomes_true(1s, () => tab.is_visible("Flash at 23 s"))
  expect is_switched(tab, "Flash at 23 s") and not is_switched(tab, "Flash at 2 s")

  older = `{"shutter":{"from":20,"to":200},"flashes":[`
    + `{"at":60,"power":100,"aim":215,"spread":320},{"at":200,"power":100,"aim":545,"spread":250}]}`
  open_file(tab, older)
  expect becomes_true(1s, () => tab.is_visible("Flash at 3 s"))
  expect not is_switched(tab, "Flash at 3 s") and not is_switched(tab, "Lost flash at 10 s")
}

test "two flashes at Close are both called, and are listed as they were added" {
  set_time_limit(2m)
  tab = open_planner()
  start_from(tab, "Saturday night")
  flip(tab, "Flash at 15 s")
  flip(tab, "Flash at 6 s")
  (flashes, calls) = read_sheet(tab)
  expect calls.ends_with("| 16 s Flash! Flash! Close.")
  expect flashes[1] == "Flash 2 at Close 100% middle 128 cm wide"
  expect flashes[2] == "Flash 3 at Close 100% 83 cm right 128 cm wide"
}

test "at the end of the minute, a flash at Close is caught and an ordinary one is lost" {
  set_time_limit(2m)
  tab = open_planner()
  start_from(tab, "An empty studio")

  // The timeline grows by 5 s each time that Close reaches its end.
  for seconds in 15..=60 by 5 { close_at(tab, seconds) }

  for seconds in [60.0, 5.0] {
    scrub_to(tab, seconds)
    tab.click("Add a flash")
  }

  tab.click("Fire at Close")
  expect text_of(tab, ".caution") == "The flash at 60 s is lost, since the shutter is closed."
  (flashes, calls) = read_sheet(tab)
  expect flashes[0].starts_with("Flash 1 at Close") and flashes[1].starts_with("Flash 2, lost 60 s")
  expect calls == "1 s Open. | 60 s Flash! Close."
  tab.click("Finished")
  expect text_of(tab, "#tally") == "On the film: 59.00 s of light, 1 of 2 flashes"
}

test "flashes that share Close can each be picked, and the lanes stay beside their names" {
  set_time_limit(2m)
  tab = open_planner()
  lane_height = tab.bounding_box(css(".lane.cover")).height
  flip(tab, "Flash at 17 s")
  expect tab.bounding_box(css(".lane.flash")).height == lane_height
  flip(tab, "Flash at 2 s")
  scrub_to(tab, 22.0)
  tab.click("Add a flash")
  tab.type("Fires at", "460")

  close = tab.bounding_box("Shutter closes at 23 s")
  for index, width in ["240 cm wide", "188 cm wide", "165 cm wide"] {
    bolt = css(".bolt:nth-child({index + 1})")
    box = tab.bounding_box(bolt)
    expect (box.x + box.width / 2.0).is_near(close.x + close.width / 2.0, 1.0)
    tab.click(bolt)
    expect text_of(tab, ".reading").ends_with(width)
  }

  (names, lanes) = (tab.bounding_boxes(css(".name")), tab.bounding_boxes(css(".lane")))
  expect names.size == 6
  for index, name in names { expect name.y.is_near(lanes[index].y, 1.0) }
}

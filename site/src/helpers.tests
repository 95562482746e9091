// What the page tests share. Most of them start from the first example, whose times are:
//
//     1 s open, 2 s flash, 3 to 10 s gold, 12 s cover, 12 to 15 s Awa moves, 16 s uncover,
//     17 s flash, 18 to 21.5 s teal, 23 s close
import json
import test_tabs { BrowserTab, TestColor, css, open_blank_tab, open_tab, role, wait }

import ./plan/frame { width }
import ./plan/plan { Plan }
import ./state/voice { Voice }

// Lets both workers finish their pictures.
pub fn settle() { wait(300ms) }

// Opens the page for the first time, so that it has the first example.
pub fn open_planner() -> BrowserTab {
  tab = open_tab("/")
  settle()
  tab
}

// Opens the page in a browser that has kept this plan.
pub fn open_with(plan: Plan, window: (Int, Int)? = none) -> BrowserTab {
  open_with_text(json.encode(plan), window: window)
}

// This is for a plan that today's page wouldn't write, such as an older or a damaged one.
pub fn open_with_text(kept: Str, window: (Int, Int)? = none) -> BrowserTab {
  tab = open_blank_tab()
  if window is some((across, down)) { tab.resize(across, down) }
  tab.store(:local, "plan", kept)
  tab.visit("/")
  settle()
  tab
}

pub fn open_sheet(plan: Plan) -> BrowserTab {
  tab = open_with(plan)
  tab.click("Shoot sheet")
  tab
}

// The page hears this as another tab's change.
pub fn store_plan(tab: BrowserTab, plan: Plan) { tab.store(:local, "plan", json.encode(plan)) }

// Gives the Open button a file. The page takes a moment to read it.
pub fn open_file(tab: BrowserTab, contents: [u8]) {
  tab.add_file("plan.json", "application/json", contents)
  tab.type("Open", "plan.json")
}

pub fn start_from(tab: BrowserTab, label: Str) {
  tab.click("Start from")
  tab.click(role(:menuitem, label))
}

pub fn scrub_to(tab: BrowserTab, seconds: F64) {
  tab.type("Playhead", (seconds * 20.0).to_fixed(0))
  settle()
}

pub fn text_of(tab: BrowserTab, selector: Str) -> Text { tab.texts(css(selector)).join(" | ") }

// These two take a place in the camera's frame, whatever size the canvas is shown at.
pub fn in_photograph(tab: BrowserTab, x: Int, y: Int) -> TestColor {
  color_in(tab, "#photograph", x, y)
}

pub fn in_room(tab: BrowserTab, x: Int, y: Int) -> TestColor { color_in(tab, "#room", x, y) }

fn color_in(tab: BrowserTab, canvas: Str, x: Int, y: Int) -> TestColor {
  settle()
  color_now(tab, canvas, x, y)
}

// This doesn't wait for the picture to be finished.
pub fn color_now(tab: BrowserTab, canvas: Str, x: Int, y: Int) -> TestColor {
  scale = tab.bounding_box(css(canvas)).width / F64(width)
  tab.color_at(css(canvas), (F64(x) + 0.5) * scale, (F64(y) + 0.5) * scale)
}

// Presses a handle on a timeline of 25 seconds, and drags it along without letting go.
pub fn pull(tab: BrowserTab, handle: Str, seconds: F64) {
  (lanes, box) = (tab.bounding_box(css("#lanes")), tab.bounding_box(handle))
  tab.hover(handle)
  tab.pointer_down()
  tab.point_at(css("#lanes"), box.x + box.width / 2.0 - lanes.x + lanes.width * seconds / 25.0, 5.0)
}

pub fn drag_by(tab: BrowserTab, handle: Str, seconds: F64) {
  pull(tab, handle, seconds)
  tab.pointer_up()
}

pub data FakeVoice { is_there: Bool = true, is_busy: Bool = false }

pub FakeVoice is Voice {
  fn is_available(self) -> Bool { @is_there }
  fn is_speaking(self) -> Bool { @is_busy }
  fn say(self, _words: Str) {}
  fn hush(self) {}
}

pub fn heard() -> Text { Voice.say.calls.map(call => call.args.words).join(" ") }

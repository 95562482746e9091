import json
import test_tabs { BrowserTab, becomes_true, css, open_blank_tab }

import ./helpers { open_planner, scrub_to, settle, text_of }
import ./picture/darkroom { finished_photograph }
import ./plan/examples { Example }
import ./plan/plan { Plan }

with test_tabs

fn open_sheet(plan: Plan) -> BrowserTab {
  tab = open_blank_tab()
  tab.store(:local, "plan", json.encode(plan))
  tab.visit("/")
  tab.click("Shoot sheet")
  tab
}

fn is_developed(tab: BrowserTab) -> Bool { tab.count(css("#sheet-photograph")) == 1 }

// Compares the cloth, both faces, the gold trail and the floor with what Save writes.
fn expect_photograph(tab: BrowserTab, plan: Plan) {
  expect becomes_true(5s, () => is_developed(tab))
  saved = finished_photograph(plan)
  scale = tab.bounding_box(css("#sheet-photograph")).width / 720.0
  faces = List.filled_by(8, step => (497 + 8 * step, 124)) + [(212, 204)]
  for (x, y) in faces + [(360, 75), (200, 420), (195, 522), (525, 522)] {
    shown = tab.color_at(css("#sheet-photograph"), (F64(x) + 0.5) * scale, (F64(y) + 0.5) * scale)
    at = 4 * (720 * y + x)
    expect [shown.r, shown.g, shown.b] == [0, 1, 2].map(channel => Int(saved[at + channel]))
  }
}

test "an empty studio's sheet has its settings, a black photograph and two calls" {
  tab = open_sheet(Example.empty.plan())
  expect becomes_true(5s, () => is_developed(tab))
  expect tab.color_at(css("#sheet-photograph"), 100.0, 100.0) == test_tabs.TestColor { a: 255 }
  expect text_of(tab, "dialog h2, dialog dd")
    == "An empty studio | Bògòlan mud cloth | pitch dark | 270 cm"
  expect text_of(tab, "dialog h3") == "The count"
  expect text_of(tab, "#sheet-calls tbody tr") == "1 s Open. | 10 s Close."
  tab.press("escape")
  expect tab.count(css("dialog")) == 0
}

test "the sheet's photograph is the finished one, with no ghosts marked and never an old cloth" {
  set_time_limit(3m)
  tab = open_planner()
  scrub_to(tab, 5.0)
  tab.click("Mark ghosts")
  tab.click("Shoot sheet")
  expect_photograph(tab, Example.twice_over.plan())
  tab.click("Back to the plan")
  tab.click("Checked blanket")
  tab.click("Shoot sheet")
  expect tab.is_visible("The photograph is still developing.") and not is_developed(tab)
  expect_photograph(tab, Plan { ..Example.twice_over.plan(), cloth: :checks })
  expect not tab.is_visible("The photograph is still developing.")
}

test "the sheet follows a plan that another tab changes, and drops the old photograph at once" {
  set_time_limit(3m)
  tab = open_sheet(Example.visitor.plan())
  expect becomes_true(5s, () => is_developed(tab))
  changed = Plan { ..Example.twice_over.plan(), title: " ", frame_width: 360 }
  tab.store(:local, "plan", json.encode(changed))
  expect text_of(tab, "dialog h2, dialog dd") == "Untitled | Indigo rings | 1 of 10 | 360 cm"
  expect not is_developed(tab)

  // The frame's width doesn't change the photograph.
  expect_photograph(tab, Example.twice_over.plan())
}

test "the sheet has the warnings and every call, and is all that's printed" {
  tab = open_planner()
  scrub_to(tab, 13.0)
  tab.click("Add a flash")
  tab.click("Count")
  calls = text_of(tab, "tbody tr")
  tab.click("Shoot sheet")
  settle()
  expect tab.texts(css("#sheet-warnings li")) == [
    "The flash at 13 s is lost, since the lens is covered.",
    "There's no time to say “Cover. Awa, mark B, hands on hips, face your right.” before 13 s.",
  ]
  expect text_of(tab, "#sheet-calls tbody tr") == calls
  tab.set_printing(true)
  expect text_of(tab, "h1, h2, button") == "Awa, twice over"
  expect text_of(tab, "#sheet-calls tbody tr") == calls and text_of(tab, ".count") == ""
}

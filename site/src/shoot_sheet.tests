// Tests of the shoot sheet as a whole, and of its photograph, flashes and calls.
import test_tabs { BrowserTab, becomes_true, css }

import ./helpers {
  color_now, open_planner, open_sheet, scrub_to, settle, start_from, store_plan, text_of,
}
import ./picture/darkroom { finished_photograph }
import ./plan/examples { Example }
import ./plan/plan { Plan }

with test_tabs

fn is_developed(tab: BrowserTab) -> Bool { tab.count(css("#sheet-photograph")) == 1 }

// Compares the cloth, both faces, the gold trail and the floor with what Save writes.
fn expect_photograph(tab: BrowserTab, plan: Plan) {
  expect becomes_true(5s, () => is_developed(tab))
  saved = finished_photograph(plan)
  faces = List.filled_by(8, step => (497 + 8 * step, 124)) + [(212, 204)]
  for (x, y) in faces + [(360, 75), (200, 420), (195, 522), (525, 522)] {
    shown = color_now(tab, "#sheet-photograph", x, y)
    at = 4 * (720 * y + x)
    expect [shown.r, shown.g, shown.b] == [0, 1, 2].map(channel => Int(saved[at + channel]))
  }
}

test "an empty studio's sheet has its settings, a black photograph and two calls" {
  tab = open_sheet(Example.empty.plan())
  expect becomes_true(5s, () => is_developed(tab))
  expect tab.color_at(css("#sheet-photograph"), 100.0, 100.0) == test_tabs.TestColor { a: 255 }
  expect text_of(tab, "dialog h2, dialog dd")
    == "An empty studio | Bògòlan mud cloth | pitch dark | 270 cm"
  expect text_of(tab, "dialog h3") == "The count"
  expect text_of(tab, "#sheet-calls tbody tr") == "1 s Open. | 10 s Close."
  tab.press("escape")
  expect tab.count(css("dialog")) == 0
}

test "the sheet's photograph is the finished one, with no ghosts marked and never an old cloth" {
  set_time_limit(3m)
  tab = open_planner()
  scrub_to(tab, 5.0)
  tab.click("Mark ghosts")
  tab.click("Shoot sheet")
  expect_photograph(tab, Example.twice_over.plan())
  tab.click("Back to the plan")
  tab.click("Checked blanket")
  tab.click("Shoot sheet")
  expect tab.is_visible("The photograph is still developing.") and not is_developed(tab)
  expect_photograph(tab, Plan { ..Example.twice_over.plan(), cloth: :checks })
  expect not tab.is_visible("The photograph is still developing.")
}

test "the sheet follows a plan that another tab changes, and drops the old photograph at once" {
  set_time_limit(3m)
  tab = open_sheet(Example.visitor.plan())
  expect becomes_true(5s, () => is_developed(tab))
  changed = Plan { ..Example.twice_over.plan(), title: " ", frame_width: 360 }
  store_plan(tab, changed)
  expect text_of(tab, "dialog h2, dialog dd") == "Untitled | Indigo rings | 1 of 10 | 360 cm"
  expect not is_developed(tab)

  // The frame's width doesn't change the photograph.
  expect_photograph(tab, Example.twice_over.plan())
}

test "the sheet has the warnings and every call, and is all that's printed" {
  tab = open_planner()
  scrub_to(tab, 13.0)
  tab.click("Add a flash")
  tab.click("Count")
  calls = text_of(tab, "tbody tr")
  tab.click("Shoot sheet")
  settle()
  expect tab.texts(css("#sheet-warnings li")) == [
    "The flash at 13 s is lost, since the lens is covered.",
    "There's no time to say “Cover. Awa, mark B, hands on hips, face your right.” before 13 s.",
  ]
  expect text_of(tab, "#sheet-calls tbody tr") == calls
  tab.set_printing(true)
  expect text_of(tab, "h1, h2, button") == "Awa, twice over"
  expect text_of(tab, "#sheet-calls tbody tr") == calls and text_of(tab, ".count") == ""
}

test "keys don't edit the plan behind the sheet, and a message isn't printed on it" {
  tab = open_planner()
  start_from(tab, "The visitor")
  before = tab.stored(:local, "plan")
  expect tab.count(css(".toast")) == 1
  tab.click("Shoot sheet")
  tab.click(css("dialog h2"))
  for key in ["f", "c", "ctrl+z"] { tab.press(key) }
  expect tab.stored(:local, "plan") == before
  tab.set_printing(true)
  expect text_of(tab, ".toast") == ""
}

test "the sheet numbers the flashes, and says which is lost" {
  tab = open_planner()
  scrub_to(tab, 13.0)
  tab.click("Add a flash")
  tab.click("Shoot sheet")
  expect tab.texts(css("#sheet-flashes tbody tr")) == [
    "Flash 1 2 s 100% 54 cm left 240 cm wide",
    "Flash 2, lost 13 s 100% 62 cm left 165 cm wide",
    "Flash 3 17 s 100% 69 cm right 188 cm wide",
  ]
  store_plan(tab, Plan { ..Example.twice_over.plan(), frame_width: 360 })
  expect text_of(tab, "#sheet-flashes tbody tr").starts_with("Flash 1 2 s 100% 73 cm left 320 cm")
}

test "the sheet's parts come in order" {
  var plan = Example.twice_over.plan()
  plan.flashes[0].at = 0
  expect text_of(open_sheet(plan), "dialog h3")
    == "Warnings | Marks on the floor | Sitters | Flashes | Lamps | The count"
}

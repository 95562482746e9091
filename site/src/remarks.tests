// Tests of the two lists under the pictures, when they have more than there's room for.
import json
import test_tabs { BoundingBox, BrowserTab, css, open_blank_tab }

import ./helpers { settle, text_of }
import ./plan/examples { Example }
import ./plan/plan { Flash, Plan }
import ./plan/sitter { Mark, Move, Outfit, Sitter }
import ./plan/ticks { Span }
import ./plan/track { Track }

with test_tabs

fn open_finished(plan: Plan, width: Int, height: Int) -> BrowserTab {
  tab = open_blank_tab()
  tab.resize(width, height)
  tab.store(:local, "plan", json.encode(plan))
  tab.visit("/")
  settle()
  tab
}

fn holds(outer: BoundingBox, inner: BoundingBox) -> Bool {
  outer.y - 1.0 <= inner.y and inner.y + inner.height <= outer.y + outer.height + 1.0
}

fn moving(name: Str, outfit: Outfit, first: Mark, second: Mark) -> Sitter {
  var moves = Track(0, Move(first))
  moves.set(160, Move(second))
  Sitter { name, outfit, dye: :white, moves }
}

fn four_faces() -> Plan {
  Plan {
    cloth: :checks,
    shutter: Span { from: 20, to: 300 },
    flashes: [Flash { at: 40, aim: 300, spread: 400 }, Flash { at: 200, aim: 560, spread: 220 }],
    sitters: [
      moving("Awa", :boubou, Mark { x: 100, pose: :seated }, Mark { x: 620, pose: :proud }),
      moving("Madou", :suit, Mark { x: 280, pose: :standing }, Mark { x: 440, pose: :standing }),
    ],
  }
}

// Awa alone, with flashes that all come after Close.
fn with_warnings(count: Size) -> Plan {
  awa = Mark { x: 360, pose: :standing }
  Plan {
    shutter: Span { from: 20, to: 40 },
    flashes: List.filled_by(count, index => Flash { at: 60 + 20 * index }),
    sitters: [moving("Awa", :boubou, awa, awa)],
  }
}

test "four faces and their ghosts are counted in plain sight, and the fourth can be reached" {
  tab = open_finished(four_faces(), 1440, 900)
  expect tab.is_visible("4 faces, 2 strong ghosts")
  window = BoundingBox { x: 0.0, y: 0.0, width: 1440.0, height: 900.0 }
  expect holds(window, tab.bounding_box(css(".faces .summary")))
  fourth = css(".faces li", text: "Awa, hands on hips: strong ghost, 24% cloth")
  expect not holds(tab.bounding_box(css(".faces ul")), tab.bounding_box(fourth))
  tab.scroll_by(css(".faces ul"), 0.0, 100.0)
  settle()
  expect holds(tab.bounding_box(css(".faces ul")), tab.bounding_box(fourth))
}

test "on a phone, Saturday night's third face and its ghost are counted" {
  var plan = Example.saturday_night.plan()
  for index in 1..3 { plan.flashes[index].is_at_close = true }
  tab = open_finished(plan, 390, 800)
  tab.click("Finished")
  settle()
  expect tab.count(css(".faces li")) == 3
  expect text_of(tab, ".faces .summary") == "3 faces, 1 strong ghost"
}

test "on a phone, five warnings are counted, and don't move the timeline" {
  tab = open_finished(with_warnings(0), 390, 800)
  top = tab.bounding_box(css("#lanes")).y
  tab.store(:local, "plan", json.encode(with_warnings(5)))
  expect tab.count(css(".caution")) == 5 and tab.is_visible("5 warnings")
  expect tab.bounding_box(css("#lanes")).y == top
}

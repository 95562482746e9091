// Tests of the two lists under the pictures, when they have more than there's room for.
import test_tabs { BoundingBox, BrowserTab, css }

import ./helpers { open_with, settle, store_plan, text_of }
import ./plan/builders { sitter_with, spaced, standing }
import ./plan/examples { Example }
import ./plan/plan { Flash, Plan }
import ./plan/sitter { Placement }
import ./plan/ticks { Span }

with test_tabs

fn holds(outer: BoundingBox, inner: BoundingBox) -> Bool {
  outer.y - 1.0 <= inner.y and inner.y + inner.height <= outer.y + outer.height + 1.0
}

fn four_faces() -> Plan {
  (seated, proud) = (Placement { x: 100, pose: :seated }, Placement { x: 620, pose: :proud })
  Plan {
    cloth: :checks,
    shutter: Span { from: 20, to: 300 },
    flashes: [Flash { at: 40, aim: 300, spread: 400 }, Flash { at: 200, aim: 560, spread: 220 }],
    sitters: [
      sitter_with([(0, seated), (160, proud)]),
      sitter_with([(0, standing(280)), (160, standing(440))], name: "Madou", outfit: :suit),
    ],
  }
}

// Awa alone, with flashes that all come after Close.
fn with_warnings(count: Size) -> Plan {
  Plan {
    shutter: Span { from: 20, to: 40 },
    flashes: List.filled_by(count, index => Flash { at: 60 + 20 * index }),
    sitters: [sitter_with([(0, standing(360)), (160, standing(360))])],
  }
}

test "four faces and their ghosts are counted in plain sight, and the fourth can be reached" {
  tab = open_with(four_faces(), window: (1440, 900))
  expect tab.is_visible("4 faces, 2 strong ghosts")
  window = BoundingBox { x: 0.0, y: 0.0, width: 1440.0, height: 900.0 }
  expect holds(window, tab.bounding_box(css(".faces .summary")))
  fourth = css(".faces li", text: "Awa, hands on hips: strong ghost, 24% cloth")
  expect not holds(tab.bounding_box(css(".faces ul")), tab.bounding_box(fourth))
  tab.scroll_by(css(".faces ul"), 0.0, 100.0)
  settle()
  expect holds(tab.bounding_box(css(".faces ul")), tab.bounding_box(fourth))
}

test "on a phone, Saturday night's third face and its ghost are counted" {
  var plan = Example.saturday_night.plan()
  for index in 1..3 { plan.flashes[index].is_at_close = true }
  tab = open_with(plan, window: (390, 800))
  tab.click("Finished")
  settle()
  expect tab.count(css(".faces li")) == 3
  expect text_of(tab, ".faces .summary") == "3 faces, 1 strong ghost"
}

test "on a phone, five warnings are counted, and don't move the timeline" {
  tab = open_with(with_warnings(0), window: (390, 800))
  top = tab.bounding_box(css("#lanes")).y
  store_plan(tab, with_warnings(5))
  expect tab.count(css(".caution")) == 5 and tab.is_visible("5 warnings")
  expect tab.bounding_box(css("#lanes")).y == top
}

// A row of sitters who come in after a flash on the left, so that their ghosts fade to the right.
// Each brings a lost flash, and so a warning.
fn crowd(size: Size) -> Plan {
  sitters = List.filled_by(size, index => {
    placements = [920, 60 + 120 * index].map(x => Placement { x, pose: :proud })
    sitter_with(spaced(placements, 160), travel: 1, name: "Oumou Sangaré", outfit: :suit)
  })

  Plan {
    cloth: :checks,
    shutter: Span { from: 20, to: 300 },
    flashes: [Flash { at: 40, power: 20, aim: 0, spread: 400 }, Flash { at: 280, spread: 700 }]
      + List.filled_by(size, index => Flash { at: 300 + index }),
    sitters,
  }
}

// The number that a summary gives for something, which it leaves out if there's none.
fn number_of(summary: Str, thing: Str) -> Int? {
  part = summary.split(',').list().first_where(part => part.contains(thing)) else return 0
  part.trim().cut(' ').0.to_int()
}

// Each row of text in a list, since one long warning can be taller than the list itself.
fn rows_of(tab: BrowserTab, list: Str) -> List<BoundingBox> {
  height = 20.0
  tab.bounding_boxes(css("{list} li")).flat_map(item => {
    count = (item.height / height).round().to_int() else panic("a height is finite")
    List.filled_by(count, row => BoundingBox { ..item, y: item.y + F64(row) * height, height })
  })
}

// Each row has to be wholly in sight at some point, on the way down by the keys.
fn expect_all_reached(tab: BrowserTab, list: Str) {
  var unseen = Set.of(List.filled_by(rows_of(tab, list).size, index => index))
  tab.press_in(css(list), "home")
  for _ in 0..30 {
    settle()
    box = tab.bounding_box(css(list))
    for index, row in rows_of(tab, list) {
      if holds(box, row) { _ = unseen.swap_remove(index) }
    }

    if unseen.size == 0 { return }
    tab.press("down")
  }

  expect unseen.size == 0
}

test "at any width, both lists are counted in sight, can be read through, and move nothing" {
  set_time_limit(3m)
  width = each(320, 390, 700, 1100, 1440)
  tab = open_with(crowd(0), window: (width, 900))
  gap = tab.bounding_box(css("#lanes")).y - tab.bounding_box(css("#room")).y
  for size in [1, 3, 6] {
    store_plan(tab, crowd(size))
    settle()
    expect tab.bounding_box(css("#lanes")).y - tab.bounding_box(css("#room")).y == gap
    summaries = text_of(tab, ".summary").replace(" |", ",")
    expect number_of(summaries, "face") == size
    expect number_of(summaries, "warning") == tab.count(css(".caution"))
    for ghost in ["strong ghost", "faint ghost"] {
      expect number_of(summaries, ghost) == tab.count(css(".faces li"), showing: ghost)
    }

    boxes = tab.bounding_boxes(css(".remarks"))
    for index, summary in tab.bounding_boxes(css(".summary")) {
      expect holds(boxes[index], summary)
    }

    expect not tab.overflows_horizontally(css("html, .remarks"))
    for list in ["[aria-label=Warnings]", ".faces ul"] { expect_all_reached(tab, list) }
  }

  expect tab.has_text(css(".faces ul"), "strong ghost") and tab.has_text(css(".faces ul"), "faint")
}

test "a finger scrolls a list, under a summary that stays" {
  list = each("[aria-label=Warnings]", ".faces ul")
  tab = open_with(crowd(6), window: (390, 1000))
  summaries = tab.bounding_boxes(css(".summary"))
  tab.finger_down(css(list), 50.0, 30.0)
  tab.finger_move(css(list), 50.0, -300.0)
  tab.finger_up()
  settle()
  rows = rows_of(tab, list)
  expect rows.size > 3 and holds(tab.bounding_box(css(list)), rows[rows.size - 1])
  expect tab.bounding_boxes(css(".summary")) == summaries
}

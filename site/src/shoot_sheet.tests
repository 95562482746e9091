import test_tabs { BoundingBox, BrowserTab, becomes_true, css }

import ./helpers {
  color_now, open_planner, open_with, scrub_to, settle, start_from, store_plan, text_of,
}
import ./picture/darkroom { finished_photograph }
import ./picture/silhouette { silhouette }
import ./plan/builders { sitter_with, spaced, standing }
import ./plan/examples { Example }
import ./plan/frame { Across }
import ./plan/lamp { Lamp, Spot }
import ./plan/plan { Plan }
import ./plan/sitter { Placement }
import ./plan/ticks { Span }
import ./plan/track { Track }

with test_tabs

fn open_sheet(plan: Plan) -> BrowserTab {
  tab = open_with(plan)
  tab.click("Shoot sheet")
  tab
}

fn is_developed(tab: BrowserTab) -> Bool { tab.count(css("#sheet-photograph")) == 1 }

// Compares the cloth, both faces, the gold trail and the floor with what Save writes.
fn expect_photograph(tab: BrowserTab, plan: Plan) {
  expect becomes_true(5s, () => is_developed(tab))
  saved = finished_photograph(plan)
  faces = List.filled_by(8, step => (497 + 8 * step, 124)) + [(212, 204)]
  for (x, y) in faces + [(360, 75), (200, 420), (195, 522), (525, 522)] {
    shown = color_now(tab, "#sheet-photograph", x, y)
    at = 4 * (720 * y + x)
    expect [shown.r, shown.g, shown.b] == [0, 1, 2].map(channel => Int(saved[at + channel]))
  }
}

test "an empty studio's sheet has its settings, a black photograph and two calls" {
  tab = open_sheet(Example.empty.plan())
  expect becomes_true(5s, () => is_developed(tab))
  expect tab.color_at(css("#sheet-photograph"), 100.0, 100.0) == test_tabs.TestColor { a: 255 }
  expect text_of(tab, "dialog h2, dialog dd")
    == "An empty studio | Bògòlan mud cloth | pitch dark | 270 cm"
  expect text_of(tab, "dialog h3") == "The count"
  expect text_of(tab, "#sheet-calls tbody tr") == "1 s Open. | 10 s Close."
  tab.press("escape")
  expect tab.count(css("dialog")) == 0
}

test "the sheet's photograph is the finished one, with no ghosts marked and never an old cloth" {
  set_time_limit(3m)
  tab = open_planner()
  scrub_to(tab, 5.0)
  tab.click("Mark ghosts")
  tab.click("Shoot sheet")
  expect_photograph(tab, Example.twice_over.plan())
  tab.click("Back to the plan")
  tab.click("Checked blanket")
  tab.click("Shoot sheet")
  expect tab.is_visible("The photograph is still developing.") and not is_developed(tab)
  expect_photograph(tab, Plan { ..Example.twice_over.plan(), cloth: :checks })
  expect not tab.is_visible("The photograph is still developing.")
}

test "the sheet follows a plan that another tab changes, and drops the old photograph at once" {
  set_time_limit(3m)
  tab = open_sheet(Example.visitor.plan())
  expect becomes_true(5s, () => is_developed(tab))
  changed = Plan { ..Example.twice_over.plan(), title: " ", frame_width: 360 }
  store_plan(tab, changed)
  expect text_of(tab, "dialog h2, dialog dd") == "Untitled | Indigo rings | 1 of 10 | 360 cm"
  expect not is_developed(tab)

  // The frame's width doesn't change the photograph.
  expect_photograph(tab, Example.twice_over.plan())
}

test "the sheet has the warnings and every call, and is all that's printed" {
  tab = open_planner()
  scrub_to(tab, 13.0)
  tab.click("Add a flash")
  tab.click("Count")
  calls = text_of(tab, "tbody tr")
  tab.click("Shoot sheet")
  settle()
  expect tab.texts(css("#sheet-warnings li")) == [
    "The flash at 13 s is lost, since the lens is covered.",
    "There's no time to say “Cover. Awa, mark B, hands on hips, face your right.” before 13 s.",
  ]
  expect text_of(tab, "#sheet-calls tbody tr") == calls
  tab.set_printing(true)
  expect text_of(tab, "h1, h2, button") == "Awa, twice over"
  expect text_of(tab, "#sheet-calls tbody tr") == calls and text_of(tab, ".count") == ""
}

fn marks_on(tab: BrowserTab) -> Text { text_of(tab, "#sheet-marks .mark") }

test "the floor plan has the frame's edges, and each mark's letter and distance" {
  tab = open_sheet(Example.twice_over.plan())
  expect tab.texts(css("#sheet-marks li")) == [
    "Frame's edge 135 cm left",
    "A 62 cm left",
    "Frame's middle",
    "B 62 cm right",
    "Frame's edge 135 cm right",
  ]
  store_plan(tab, Plan { ..Example.twice_over.plan(), frame_width: 360 })
  expect marks_on(tab) == "A 83 cm left | B 83 cm right"
  store_plan(tab, Example.visitor.plan())
  expect marks_on(tab) == "A 45 cm left | B 49 cm right"
}

// Awa goes to each place in turn, and holds her hand out toward the middle.
fn with_marks_at(places: [Across], ticks: Int) -> Plan {
  placements =
    places.map(x => Placement { x, pose: :offering, facing: if x < 360 { :right } else { :left } })
  awa = sitter_with(spaced(placements, ticks), travel: ticks)

  // The lens is covered only to spare the test a minute's developing.
  minute = Span { from: 0, to: 1200 }
  Plan { shutter: minute, covers: [minute], sitters: [awa] }
}

// The places are those of the marks. Every label is whole, at its size, and clear of every other
// label and of every line but its own.
fn expect_readable_plan(tab: BrowserTab, places: [Across]) {
  (sheet, band) = (tab.bounding_box(css("dialog article")), tab.bounding_box(css(".frame")))
  lines = tab.bounding_boxes(css("#sheet-marks .mark"))
  expect lines.size == places.size
  for index, x in places {
    drawn = if x <= 360 { lines[index].x } else { lines[index].x + lines[index].width }
    expect (drawn - band.x - band.width * F64(x) / 720.0).abs() < 1.0
  }

  (labels, boxes) =
    (tab.bounding_boxes(css("#sheet-marks span")), tab.bounding_boxes(css("#sheet-marks li")))
  for index, label in labels {
    expect label.height >= 12.0 and sheet.x <= label.x <= sheet.x + sheet.width - label.width
    for other, box in boxes {
      if other == index { continue }
      line_x = if box.y < band.y { box.x } else { box.x + box.width - 1.0 }
      expect not label.overlaps(labels[other])
      expect not label.overlaps(BoundingBox { ..box, x: line_x, width: 1.0 })
    }
  }

  expect not tab.overflows_horizontally(css("dialog, dialog h2, dialog .sheet-table, dialog td"))
}

// A4 is about 680 by 1010 pixels inside its margins, and the floor plan has to fit on one.
fn expect_readable_anywhere(tab: BrowserTab, places: [Across]) {
  tab.resize(320, 700)
  expect_readable_plan(tab, places)
  tab.resize(680, 1010)
  tab.set_printing(true)
  expect_readable_plan(tab, places)
  expect tab.bounding_box(css("#sheet-marks")).height < 1010.0
}

test "twenty-eight marks are drawn to scale, and can be read on a phone and on paper" {
  set_time_limit(2m)
  places = List.filled_by(28, step => Across(100 + 20 * step))
  tab = open_sheet(with_marks_at(places, 40))
  expect marks_on(tab).ends_with("Z 90 cm right | AA 98 cm right | AB 105 cm right")
  expect_readable_anywhere(tab, places)
}

test "so can marks that are as close as they can be, from one wing to the other" {
  set_time_limit(2m)
  places = List.filled_by(69, step => Across(-184 + 16 * step))
  tab = open_sheet(Plan { ..with_marks_at(places, 17), frame_width: 600 })
  expect marks_on(tab).starts_with("A 453 cm left") and marks_on(tab).ends_with("BQ 453 cm right")
  expect_readable_anywhere(tab, places)
}

test "the sheet says who starts where, and how, wherever the playhead is" {
  tab = open_sheet(Example.twice_over.plan())
  expect text_of(tab, "#sheet-sitters td")
    == "Awa | Boubou and head wrap, hibiscus | A | chin on hand | face your left"
  store_plan(tab, Example.visitor.plan())
  expect tab.texts(css("#sheet-sitters tbody tr")) == [
    "Madou Suit and hat, white B hand out face your right",
    "Fanta Boubou and head wrap, emerald A sit face the camera",
  ]
}

test "two sitters who are near enough start on one mark" {
  awa = sitter_with([(0, standing(300)), (100, standing(315)), (180, standing(316))])
  madou = sitter_with([(0, standing(310))], name: "Madou")
  tab = open_sheet(Plan { ..Example.empty.plan(), sitters: [awa, madou] })
  expect marks_on(tab) == "A 23 cm left | B 17 cm left"
  expect text_of(tab, "#sheet-sitters td:nth-child(3)") == "A | A"
}

test "a sitter who starts out of the frame has marks only where she's sent before Close" {
  (close, marks) = each((40, ""), (140, "A 195 cm right"), (160, "A 60 cm left | B 195 cm right"))
  reaching = Placement { x: 880, pose: :offering, facing: :left }
  awa = sitter_with([(0, standing(880)), (100, reaching), (200, standing(200))])
  tab = open_sheet(Plan { shutter: Span { from: 20, to: close }, sitters: [awa] })
  expect marks_on(tab) == marks and tab.is_visible("Marks on the floor") == (marks != "")
  expect text_of(tab, "#sheet-sitters td:nth-child(3)") == "out of frame, right"
}

test "keys don't edit the plan behind the sheet, and a message isn't printed on it" {
  tab = open_planner()
  start_from(tab, "The visitor")
  before = tab.stored(:local, "plan")
  expect tab.count(css(".toast")) == 1
  tab.click("Shoot sheet")
  tab.click(css("dialog h2"))
  for key in ["f", "c", "ctrl+z"] { tab.press(key) }
  expect tab.stored(:local, "plan") == before
  tab.set_printing(true)
  expect text_of(tab, ".toast") == ""
}

test "the sheet numbers the flashes, and says which is lost" {
  tab = open_planner()
  scrub_to(tab, 13.0)
  tab.click("Add a flash")
  tab.click("Shoot sheet")
  expect tab.texts(css("#sheet-flashes tbody tr")) == [
    "Flash 1 2 s 100% 54 cm left 240 cm wide",
    "Flash 2, lost 13 s 100% 62 cm left 165 cm wide",
    "Flash 3 17 s 100% 69 cm right 188 cm wide",
  ]
  store_plan(tab, Plan { ..Example.twice_over.plan(), frame_width: 360 })
  expect text_of(tab, "#sheet-flashes tbody tr").starts_with("Flash 1 2 s 100% 73 cm left 320 cm")
}

test "the longest names and titles wrap, on a phone and on paper" {
  set_time_limit(2m)
  var plan = Example.twice_over.plan()
  (plan.title, plan.sitters[0].name) = ("W".repeat(40), "W".repeat(40))
  plan.flashes[0].at = 241
  expect_readable_anywhere(open_sheet(plan), [195, 525])
}

test "the sheet says when and where each lamp comes on and goes off, up to Close" {
  (close, teal) = each(
    (460, "On at 18 s (31 cm right, 96 cm up) | Off at 21.5 s (93 cm right, 103 cm up)"),
    (400, "On at 18 s (31 cm right, 96 cm up) | Off at 20 s (31 cm right, 68 cm up)"),
    (360, "It isn't lit before Close."),
  )
  var plan = Example.twice_over.plan()
  (plan.shutter.to, plan.lamps[1].fitting, plan.lamps[1].brightness) = (close, :bulb, 8)
  tab = open_sheet(plan)
  expect text_of(tab, "#sheet-lamps :is(h4, p:not(.note))")
    == [
      "Gold. Wand, for a ribbon. Brightness 5 of 10.",
      "On at 3 s (121 cm left, 12 cm up) | Off at 10 s (45 cm left, 127 cm up)",
      "Teal. Bulb, for a line. Brightness 8 of 10.",
      teal,
    ].join(" | ")
}

test "the sheet's parts come in order" {
  var plan = Example.twice_over.plan()
  plan.flashes[0].at = 0
  expect text_of(open_sheet(plan), "dialog h3")
    == "Warnings | Marks on the floor | Sitters | Flashes | Lamps | The count"
}

// The box round one part of a lamp's drawing, in the frame's pixels.
fn drawn(tab: BrowserTab, drawing: Str, part: Str) -> BoundingBox {
  within = "svg[aria-label=\"{drawing}\"]"
  (edges, box) =
    (tab.bounding_box(css("{within} .edges")), tab.bounding_box(css("{within} {part}")))
  scale = 720.0 / edges.width
  BoundingBox {
    x: (box.x - edges.x) * scale,
    y: (box.y - edges.y) * scale,
    width: box.width * scale,
    height: box.height * scale,
  }
}

fn is_round(box: BoundingBox, x: F64, y: F64) -> Bool {
  (box.x + box.width / 2.0 - x).abs() < 10.0 and (box.y + box.height / 2.0 - y).abs() < 10.0
}

test "each stretch is drawn over the sitters as they are when it begins" {
  tab = open_sheet(Example.twice_over.plan())
  (gold, teal) = ("Gold's path from 3 s", "Teal's path from 18 s")
  expect tab.count(css(".leg-behind")) == 3 + 2 and tab.count(css(".leg-front")) == 2 + 1
  expect is_round(drawn(tab, gold, "circle"), 37.0, 489.0)
  expect is_round(drawn(tab, gold, ".arrow"), 241.0, 183.0)

  // Awa sits on the left for one, and stands on the right for the other.
  expect is_round(drawn(tab, gold, ".outline"), 195.0, 316.0)
  expect is_round(drawn(tab, teal, ".outline"), 525.0, 276.0)
}

test "a sitter who sets off during a stretch is drawn where he was when it began" {
  tab = open_planner()
  start_from(tab, "Saturday night")
  tab.click("Madou's pose at 14 s")
  tab.type("Is there by", "220")
  tab.click("Shoot sheet")
  expect text_of(tab, "#sheet-calls tbody tr").contains(
    "7 s Rose on, behind. | 8 s Madou, mark C, dance, face your right. | 11 s Madou, hold. Rose off."
  )
  madou = Example.saturday_night.plan().sitters[0]
  arms_raised = silhouette(madou.holding(Placement { x: 360, pose: :rejoicing }))
  expect tab.attribute(css("svg[aria-label=\"Rose's path from 7 s\"] .outline"), "d") == arms_raised
}

test "a path in the wings is drawn whole with its arrow, and a lamp that's held still has none" {
  var path = Track(20, Spot { x: 500, y: 0 })
  path.set(40, Spot { x: 920, y: 0, glow: :off })
  path.set(60, Spot { x: 100, y: 100, glow: :behind })
  tab = open_sheet(Plan { ..Example.empty.plan(), lamps: [Lamp { gel: :rose, path }] })
  expect tab.count(css("dialog figure")) == 2 and tab.count(css(".arrow")) == 1
  expect tab.count(css(".start-behind")) == 1
  corners = tab.attribute(css(".arrow"), "points") else ""
  expect corners == "938.0,0.0 907.4,12.6 907.4,-12.6"
  whole = tab.attribute(css("figure:first-child svg"), "viewBox")
  expect whole == "-20 -20 960 580"
}

test "a halo's arrow is clear of its ring, and points the way that it comes in" {
  tab = open_sheet(Example.saturday_night.plan())
  for screen_width in [1280, 320] {
    tab.resize(screen_width, 700)
    (ring, arrow) = (tab.bounding_box(css("figure circle")), tab.bounding_box(css(".arrow")))

    // Rose sets off to the right from under Madou's chin, so she comes back from the left.
    expect 2.0 < ring.x - (arrow.x + arrow.width) < ring.width
  }

  corners = (tab.attribute(css(".arrow"), "points") else "").words().list()
  xs = corners.map(corner => corner.cut(',').0.to_float() else panic("a corner has an x"))
  expect xs[0] > xs[1] and xs[0] > xs[2]
}

test "a tiny loop in the frame's corner has its whole arrow in the drawing" {
  var path = Track(20, Spot { x: 0, y: 0 })
  path.set(30, Spot { x: 20, y: 0 })
  path.set(40, Spot { x: 0, y: 0, glow: :off })
  tab = open_sheet(Plan { ..Example.empty.plan(), lamps: [Lamp { gel: :rose, path }] })
  expect tab.attribute(css(".arrow"), "points") == "-62.0,0.0 -31.4,-12.6 -31.4,12.6"
  expect tab.attribute(css("figure svg"), "viewBox") == "-64 -20 804 580"
}

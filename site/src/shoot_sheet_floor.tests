// Tests of the shoot sheet's floor plan and starting marks, and of how they fit a phone or a page.
import test_tabs { BoundingBox, BrowserTab, css }

import ./helpers { open_sheet, store_plan, text_of }
import ./plan/builders { sitter_with, spaced, standing }
import ./plan/examples { Example }
import ./plan/frame { Across }
import ./plan/plan { Plan }
import ./plan/sitter { Placement }
import ./plan/ticks { Span }

with test_tabs

fn marks_on(tab: BrowserTab) -> Text { text_of(tab, "#sheet-marks .mark") }

test "the floor plan has the frame's edges, and each mark's letter and distance" {
  tab = open_sheet(Example.twice_over.plan())
  expect tab.texts(css("#sheet-marks li")) == [
    "Frame's edge 135 cm left",
    "A 62 cm left",
    "Frame's middle",
    "B 62 cm right",
    "Frame's edge 135 cm right",
  ]
  store_plan(tab, Plan { ..Example.twice_over.plan(), frame_width: 360 })
  expect marks_on(tab) == "A 83 cm left | B 83 cm right"
  store_plan(tab, Example.visitor.plan())
  expect marks_on(tab) == "A 45 cm left | B 49 cm right"
}

// Awa goes to each place in turn, and holds her hand out toward the middle.
fn with_marks_at(places: [Across], ticks: Int) -> Plan {
  placements =
    places.map(x => Placement { x, pose: :offering, facing: if x < 360 { :right } else { :left } })
  awa = sitter_with(spaced(placements, ticks), travel: ticks)

  // The lens is covered only to spare the test a minute's developing.
  minute = Span { from: 0, to: 1200 }
  Plan { shutter: minute, covers: [minute], sitters: [awa] }
}

// The places are those of the marks. Every label is whole, at its size, and clear of every other
// label and of every line but its own.
fn expect_readable_plan(tab: BrowserTab, places: [Across]) {
  (sheet, band) = (tab.bounding_box(css("dialog article")), tab.bounding_box(css(".frame")))
  lines = tab.bounding_boxes(css("#sheet-marks .mark"))
  expect lines.size == places.size
  for index, x in places {
    drawn = if x <= 360 { lines[index].x } else { lines[index].x + lines[index].width }
    expect (drawn - band.x - band.width * F64(x) / 720.0).abs() < 1.0
  }

  (labels, boxes) =
    (tab.bounding_boxes(css("#sheet-marks span")), tab.bounding_boxes(css("#sheet-marks li")))
  for index, label in labels {
    expect label.height >= 12.0 and sheet.x <= label.x <= sheet.x + sheet.width - label.width
    for other, box in boxes {
      if other == index { continue }
      line_x = if box.y < band.y { box.x } else { box.x + box.width - 1.0 }
      expect not label.overlaps(labels[other])
      expect not label.overlaps(BoundingBox { ..box, x: line_x, width: 1.0 })
    }
  }

  expect not tab.overflows_horizontally(css("dialog, dialog h2, dialog .sheet-table, dialog td"))
}

// A4 is about 680 by 1010 pixels inside its margins, and the floor plan has to fit on one.
fn expect_readable_anywhere(tab: BrowserTab, places: [Across]) {
  tab.resize(320, 700)
  expect_readable_plan(tab, places)
  tab.resize(680, 1010)
  tab.set_printing(true)
  expect_readable_plan(tab, places)
  expect tab.bounding_box(css("#sheet-marks")).height < 1010.0
}

test "twenty-eight marks are drawn to scale, and can be read on a phone and on paper" {
  set_time_limit(2m)
  places = List.filled_by(28, step => Across(100 + 20 * step))
  tab = open_sheet(with_marks_at(places, 40))
  expect marks_on(tab).ends_with("Z 90 cm right | AA 98 cm right | AB 105 cm right")
  expect_readable_anywhere(tab, places)
}

test "so can marks that are as close as they can be, from one wing to the other" {
  set_time_limit(2m)
  places = List.filled_by(69, step => Across(-184 + 16 * step))
  tab = open_sheet(Plan { ..with_marks_at(places, 17), frame_width: 600 })
  expect marks_on(tab).starts_with("A 453 cm left") and marks_on(tab).ends_with("BQ 453 cm right")
  expect_readable_anywhere(tab, places)
}

test "the sheet says who starts where, and how, wherever the playhead is" {
  tab = open_sheet(Example.twice_over.plan())
  expect text_of(tab, "#sheet-sitters td")
    == "Awa | Boubou and head wrap, hibiscus | A | chin on hand | face your left"
  store_plan(tab, Example.visitor.plan())
  expect tab.texts(css("#sheet-sitters tbody tr")) == [
    "Madou Suit and hat, white B hand out face your right",
    "Fanta Boubou and head wrap, emerald A sit face the camera",
  ]
}

test "two sitters who are near enough start on one mark" {
  set_time_limit(2m)
  awa = sitter_with([(0, standing(300)), (100, standing(315)), (180, standing(316))])
  madou = sitter_with([(0, standing(310))], name: "Madou")
  tab = open_sheet(Plan { ..Example.empty.plan(), sitters: [awa, madou] })
  expect marks_on(tab) == "A 23 cm left | B 17 cm left"
  expect text_of(tab, "#sheet-sitters td:nth-child(3)") == "A | A"
}

test "a sitter who starts out of the frame has marks only where she's sent before Close" {
  (close, marks) = each((40, ""), (140, "A 195 cm right"), (160, "A 60 cm left | B 195 cm right"))
  reaching = Placement { x: 880, pose: :offering, facing: :left }
  awa = sitter_with([(0, standing(880)), (100, reaching), (200, standing(200))])
  tab = open_sheet(Plan { shutter: Span { from: 20, to: close }, sitters: [awa] })
  expect marks_on(tab) == marks and tab.is_visible("Marks on the floor") == (marks != "")
  expect text_of(tab, "#sheet-sitters td:nth-child(3)") == "out of frame, right"
}

test "the longest names and titles wrap, on a phone and on paper" {
  set_time_limit(2m)
  var plan = Example.twice_over.plan()
  (plan.title, plan.sitters[0].name) = ("W".repeat(40), "W".repeat(40))
  plan.flashes[0].at = 241
  expect_readable_anywhere(open_sheet(plan), [195, 525])
}

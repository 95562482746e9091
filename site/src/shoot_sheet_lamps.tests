// Tests of the shoot sheet's lamps, and the drawing of each stretch.
import test_tabs { BoundingBox, BrowserTab, css }

import ./helpers { open_planner, open_sheet, start_from, text_of }
import ./picture/silhouette { silhouette }
import ./plan/examples { Example }
import ./plan/lamp { Lamp, Spot }
import ./plan/plan { Plan }
import ./plan/sitter { Placement }
import ./plan/track { Track }

with test_tabs

test "the sheet says when and where each lamp comes on and goes off, up to Close" {
  (close, teal) = each(
    (460, "On at 18 s (31 cm right, 96 cm up) | Off at 21.5 s (93 cm right, 103 cm up)"),
    (400, "On at 18 s (31 cm right, 96 cm up) | Off at 20 s (31 cm right, 68 cm up)"),
    (360, "It isn't lit before Close."),
  )
  var plan = Example.twice_over.plan()
  (plan.shutter.to, plan.lamps[1].fitting, plan.lamps[1].brightness) = (close, :bulb, 8)
  tab = open_sheet(plan)
  expect text_of(tab, "#sheet-lamps :is(h4, p:not(.note))")
    == [
      "Gold. Wand, for a ribbon. Brightness 5 of 10.",
      "On at 3 s (121 cm left, 12 cm up) | Off at 10 s (45 cm left, 127 cm up)",
      "Teal. Bulb, for a line. Brightness 8 of 10.",
      teal,
    ].join(" | ")
}

// The box round one part of a lamp's drawing, in the frame's pixels.
fn drawn(tab: BrowserTab, drawing: Str, part: Str) -> BoundingBox {
  within = "svg[aria-label=\"{drawing}\"]"
  (edges, box) =
    (tab.bounding_box(css("{within} .edges")), tab.bounding_box(css("{within} {part}")))
  scale = 720.0 / edges.width
  BoundingBox {
    x: (box.x - edges.x) * scale,
    y: (box.y - edges.y) * scale,
    width: box.width * scale,
    height: box.height * scale,
  }
}

fn is_round(box: BoundingBox, x: F64, y: F64) -> Bool {
  (box.x + box.width / 2.0 - x).abs() < 10.0 and (box.y + box.height / 2.0 - y).abs() < 10.0
}

test "each stretch is drawn over the sitters as they are when it begins" {
  tab = open_sheet(Example.twice_over.plan())
  (gold, teal) = ("Gold's path from 3 s", "Teal's path from 18 s")
  expect tab.count(css(".leg-behind")) == 3 + 2 and tab.count(css(".leg-front")) == 2 + 1
  expect is_round(drawn(tab, gold, "circle"), 37.0, 489.0)
  expect is_round(drawn(tab, gold, ".arrow"), 241.0, 183.0)

  // Awa sits on the left for one, and stands on the right for the other.
  expect is_round(drawn(tab, gold, ".outline"), 195.0, 316.0)
  expect is_round(drawn(tab, teal, ".outline"), 525.0, 276.0)
}

test "a sitter who sets off during a stretch is drawn where he was when it began" {
  tab = open_planner()
  start_from(tab, "Saturday night")
  tab.click("Madou's pose at 14 s")
  tab.type("Is there by", "220")
  tab.click("Shoot sheet")
  expect text_of(tab, "#sheet-calls tbody tr").contains(
    "7 s Rose on, behind. | 8 s Madou, mark C, dance, face your right. | 11 s Madou, hold. Rose off."
  )
  madou = Example.saturday_night.plan().sitters[0]
  arms_raised = silhouette(madou.holding(Placement { x: 360, pose: :rejoicing }))
  expect tab.attribute(css("svg[aria-label=\"Rose's path from 7 s\"] .outline"), "d") == arms_raised
}

test "a path in the wings is drawn whole with its arrow, and a lamp that's held still has none" {
  var path = Track(20, Spot { x: 500, y: 0 })
  path.set(40, Spot { x: 920, y: 0, glow: :off })
  path.set(60, Spot { x: 100, y: 100, glow: :behind })
  tab = open_sheet(Plan { ..Example.empty.plan(), lamps: [Lamp { gel: :rose, path }] })
  expect tab.count(css("dialog figure")) == 2 and tab.count(css(".arrow")) == 1
  expect tab.count(css(".start-behind")) == 1
  corners = tab.attribute(css(".arrow"), "points") else ""
  expect corners == "938.0,0.0 907.4,12.6 907.4,-12.6"
  whole = tab.attribute(css("figure:first-child svg"), "viewBox")
  expect whole == "-20 -20 960 580"
}

test "a halo's arrow is clear of its ring, and points the way that it comes in" {
  tab = open_sheet(Example.saturday_night.plan())
  for screen_width in [1280, 320] {
    tab.resize(screen_width, 700)
    (ring, arrow) = (tab.bounding_box(css("figure circle")), tab.bounding_box(css(".arrow")))

    // Rose sets off to the right from under Madou's chin, so she comes back from the left.
    expect 2.0 < ring.x - (arrow.x + arrow.width) < ring.width
  }

  corners = (tab.attribute(css(".arrow"), "points") else "").words().list()
  xs = corners.map(corner => corner.cut(',').0.to_float() else panic("a corner has an x"))
  expect xs[0] > xs[1] and xs[0] > xs[2]
}

test "a tiny loop in the frame's corner has its whole arrow in the drawing" {
  var path = Track(20, Spot { x: 0, y: 0 })
  path.set(30, Spot { x: 20, y: 0 })
  path.set(40, Spot { x: 0, y: 0, glow: :off })
  tab = open_sheet(Plan { ..Example.empty.plan(), lamps: [Lamp { gel: :rose, path }] })
  expect tab.attribute(css(".arrow"), "points") == "-62.0,0.0 -31.4,-12.6 -31.4,12.6"
  expect tab.attribute(css("figure svg"), "viewBox") == "-64 -20 804 580"
}

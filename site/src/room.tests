// Tests of the room's view, and of dragging and drawing in it.
import test_tabs { BrowserTab, css }

import ./helpers { in_photograph, in_room, open_planner, scrub_to, text_of }

with test_tabs

// Presses at the first point and goes through the rest, without letting go.
fn trace_in_room(tab: BrowserTab, points: [(F64, F64)]) {
  for index, (x, y) in points {
    tab.point_at(css("#room-handles"), x, y)
    if index == 0 { tab.pointer_down() }
  }
}

test "dragging a sitter moves the pose that she's holding" {
  tab = open_planner()
  trace_in_room(tab, [(525.0, 420.0), (363.0, 300.0)])
  tab.pointer_up()
  expect tab.is_visible("Awa, pose 2 of 2") and tab.is_visible("1 cm right")
  expect in_room(tab, 360, 400).r > 50 and text_of(tab, "#clock") == "23.00 s"
}

test "a sitter who's caught on the move is taken where she's going" {
  tab = open_planner()
  scrub_to(tab, 14.0)
  trace_in_room(tab, [(360.0, 500.0)])
  tab.pointer_up()
  expect tab.is_visible("Awa, pose 2 of 2") and text_of(tab, "#clock") == "15.00 s"
}

test "a lamp's trail follows a point that's dragged" {
  tab = open_planner()
  expect in_photograph(tab, 690, 100).g < 150
  trace_in_room(tab, [(690.0, 274.0), (690.0, 100.0)])
  tab.pointer_up()
  expect tab.is_visible("Teal lamp, point 3 of 8") and in_photograph(tab, 690, 100).g > 200
}

test "a flash is aimed by dragging, and a press on the cloth lets go of it" {
  tab = open_planner()
  tab.click("Flash at 2 s")
  trace_in_room(tab, [(215.0, 230.0), (75.0, 230.0)])
  tab.pointer_up()
  expect tab.is_visible("107 cm left")
  trace_in_room(tab, [(400.0, 20.0)])
  expect tab.is_visible("The studio")
}

test "the keyboard can take a lamp out of the frame" {
  tab = open_planner()
  tab.press_in("Teal lamp at 19 s", "enter")
  tab.press_in("Place", "end")
  expect tab.is_visible("210 cm right")
}

test "a slider goes just as far as dragging does" {
  set_time_limit(3m)
  (handle, from, slider, lowest, highest) = each(
    ("Awa's pose at 15 s", (525.0, 420.0), "Place", (-250.0, 420.0), (970.0, 420.0)),
    ("Flash at 2 s", (215.0, 230.0), "Aim", (-250.0, 230.0), (970.0, 230.0)),
    ("Teal lamp at 19 s", (690.0, 274.0), "Place", (-250.0, 274.0), (970.0, 274.0)),
    ("Teal lamp at 19 s", (690.0, 274.0), "Height", (690.0, 590.0), (690.0, -50.0)),
  )
  tab = open_planner()

  // A wide window leaves the pointer room on each side.
  tab.resize(2400, 900)
  tab.press_in(handle, "enter")
  for (key, to) in [("home", lowest), ("end", highest)] {
    trace_in_room(tab, [from, to])
    tab.pointer_up()
    dragged = tab.stored(:local, "plan")
    tab.click("Undo")
    tab.press_in(slider, key)
    is_same = tab.stored(:local, "plan") == dragged
    expect is_same
    tab.click("Undo")
  }
}

test "a path that's drawn by hand is painted in light" {
  tab = open_planner()
  scrub_to(tab, 4.0)
  tab.click("Add a lamp")
  tab.click("By hand")
  trace_in_room(tab, [(400.0, 60.0), (560.0, 60.0)])
  tab.pointer_up()
  expect tab.is_visible("Rose lamp, point 5 of 5") and text_of(tab, "#clock") == "5.00 s"
  expect in_photograph(tab, 480, 60).r > 200
}

test "a drawing is dropped if it's only a tap, or something else is picked first" {
  tab = open_planner()
  tab.click("Add a lamp")
  tab.click("By hand")
  trace_in_room(tab, [(400.0, 60.0)])
  tab.pointer_up()
  expect tab.is_visible("Draw the lamp's path here, in one stroke.")
  tab.click("Gold lamp at 4 s")
  trace_in_room(tab, [(400.0, 20.0), (600.0, 20.0)])
  tab.pointer_up()
  expect tab.count(css(".dot")) == 15 + 8 + 1
}

test "the room shows a lamp where it is now, and keeps no trail" {
  tab = open_planner()
  scrub_to(tab, 19.0)
  expect in_room(tab, 690, 274).g > 200
  scrub_to(tab, 20.5)
  expect in_room(tab, 690, 274).g < 80 and in_photograph(tab, 690, 274).g > 200
}

test "a lamp's path is dashed where it goes behind" {
  tab = open_planner()
  expect tab.count(css(".way-behind")) == 8 + 4 and tab.count(css(".way-front")) == 6 + 3
}

// Where the middle of each cross is, in the camera's frame.
fn crosses(tab: BrowserTab) -> List<Text> {
  room = tab.bounding_box(css("#room"))
  tab.bounding_boxes(css("#room-marks path")).map(box => {
    (x, y) = (box.x + box.width / 2.0 - room.x, box.y + box.height / 2.0 - room.y)
    "{(x * 720.0 / room.width).round()}, {(y * 540.0 / room.height).round()}"
  })
}

test "the room's floor has the marks that are in the frame, under their own letters" {
  tab = open_planner()
  expect text_of(tab, "#room-marks text") == "A | B" and crosses(tab) == ["195, 522", "525, 522"]
  tab.click("Awa's pose at 15 s")
  tab.type("Place", "-20")
  expect text_of(tab, "#room-marks text") == "B" and crosses(tab) == ["195, 522"]
}

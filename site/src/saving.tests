// Tests of keeping the plan in the browser, and of saving and opening files.
import test_tabs { BrowserTab, becomes_true, css, wait }

import ./helpers {
  drag_by, open_file, open_planner, open_with_text, pull, settle, store_plan, text_of,
}
import ./plan/plan { Plan }
import ./plan/ticks { Span }

with test_tabs

test "the plan is still there after a reload" {
  tab = open_planner()
  drag_by(tab, "Flash at 2 s", 1.0)
  tab.reload()
  expect tab.is_visible("Flash at 3 s")
}

test "the frame's width is undone, redone and kept" {
  tab = open_planner()
  tab.type("Frame width", "360")
  tab.click("Undo")
  expect tab.value("Frame width") == "270"
  tab.click("Redo")
  expect tab.value("Frame width") == "360"
  tab.reload()
  expect tab.value("Frame width") == "360"
}

test "a title that's still being typed is there after a reload" {
  tab = open_planner()
  tab.type("Title", "Wedding")
  tab.reload()
  expect tab.value("Title") == "Wedding"
}

// A finger doesn't take the focus from a text field, as a mouse does.
fn slide_by_finger(tab: BrowserTab, slider: Str) {
  box = tab.bounding_box(slider)
  tab.finger_down(slider, box.width * 0.3, box.height / 2.0)
  tab.finger_move(slider, box.width * 0.4, box.height / 2.0)
  tab.finger_up()
}

test "a title that's still being typed is kept when a finger moves a slider" {
  tab = open_planner()
  tab.type("Title", "Wedding")
  slide_by_finger(tab, "Light in the room")
  expect tab.value("Light in the room") == "4"
  expect tab.value("Title") == "Wedding"
}

type Edit = title | name | slider | on_timeline | in_room

// Starts an edit, and stops short of whatever would finish it.
fn begin(tab: BrowserTab, kind: Edit) {
  match kind {
    :title => tab.type("Title", "Wedding")
    :name => {
      tab.click("Awa")
      tab.type("Name", "Kadi")
    }
    :slider => {
      tab.point_at("Light in the room", 150.0, 8.0)
      tab.pointer_down()
    }
    :on_timeline => pull(tab, "Flash at 2 s", 1.0)
    :in_room => {
      tab.point_at(css("#room-handles"), 525.0, 420.0)
      tab.pointer_down()
      tab.point_at(css("#room-handles"), 400.0, 420.0)
    }
  }
}

test "any edit is kept as soon as it shows, and none of it once it's canceled" {
  set_time_limit(3m)
  tab = open_planner()
  tab.click("Plain black")
  before = tab.stored(:local, "plan")
  begin(tab, Edit.all[each(0..Edit.all.size)])
  is_kept = tab.stored(:local, "plan") != before
  expect is_kept
  tab.press("escape")
  expect tab.stored(:local, "plan") == before
}

test "a slider leaves the field before it as it was typed, and is a step of its own to undo" {
  set_time_limit(3m)
  (kind, field, slider) = each(
    (Edit.title, "Title", "Light in the room"),
    (Edit.name, "Name", "Place"),
    (Edit.name, "Name", "Is there by"),
    (Edit.name, "Name", "Time to get there"),
  )
  tab = open_planner()
  begin(tab, kind)
  (typed, amount) = (tab.value(field), tab.value(slider))
  slide_by_finger(tab, slider)
  expect tab.value(field) == typed and tab.value(slider) != amount
  tab.click("Undo")
  expect tab.value(field) == typed and tab.value(slider) == amount
}

test "a saved plan that can't be read gives way to the first example" {
  tab = open_with_text(`{"shutter":{"from":50,"to":10}}`)
  expect tab.value("Title") == "Awa, twice over"
}

test "if another tab removes what's selected, this one lets go and forgets its history" {
  tab = open_planner()
  drag_by(tab, "Flash at 17 s", 1.0)
  store_plan(tab, Plan { shutter: Span { from: 10, to: 50 } })
  settle()
  expect tab.count(css(".bolt")) == 0 and tab.is_visible("The studio") and tab.is_disabled("Undo")
}

test "a plan that's saved as a file can be opened again" {
  tab = open_planner()
  tab.click("Save")
  tab.click("The plan, to open later")
  file = tab.downloads()[0]
  expect file.name == "Awa, twice over.json"
  drag_by(tab, "Flash at 2 s", 1.0)
  open_file(tab, file.body)
  expect becomes_true(1s, () => tab.is_visible("Flash at 2 s"))
}

test "a file whose lamp has no path is refused" {
  tab = open_planner()
  open_file(tab, `{"shutter":{"from":0,"to":9},"lamps":[{"gel":"gold","path":{"keys":[]}}]}`)
  refusal = "That file isn't a plan from this page, so nothing was changed."
  expect becomes_true(1s, () => tab.is_visible(refusal))
  expect tab.is_disabled("Undo")
}

test "a file with no frame width opens at 270 cm, and one with 100 is refused" {
  tab = open_planner()
  tab.type("Frame width", "360")
  open_file(tab, `{"frame_width":100,"shutter":{"from":0,"to":9}}`)
  refusal = "That file isn't a plan from this page, so nothing was changed."
  expect becomes_true(1s, () => tab.is_visible(refusal))
  expect tab.value("Frame width") == "360"
  open_file(tab, `{"shutter":{"from":0,"to":9}}`)
  expect becomes_true(1s, () => tab.value("Frame width") == "270")
}

test "the photograph that's saved doesn't depend on the playhead or on Mark ghosts" {
  tab = open_planner()
  for saved in 1..=2 {
    tab.click("Save")
    tab.click("The finished photograph")
    expect becomes_true(5s, () => tab.downloads().size == saved)
    tab.click("Back to the start")
    tab.click("Mark ghosts")
  }

  [first, second] = tab.downloads() else panic("two were saved")
  expect first.name == "Awa, twice over.png" and first.body[1..4] == "PNG".bytes
  expect first.body.size > 100_000 and first == second
}

test "each photograph that's asked for is saved, of the plan as it was then" {
  tab = open_planner()
  for title in ["First", "Second", "Third"] {
    tab.type("Title", title)
    tab.click("Save")
    tab.click("The finished photograph")
  }

  tab.type("Title", "Unsaved")
  wait(5s)
  expect tab.downloads().map(file => file.name) == ["First.png", "Second.png", "Third.png"]
}

test "a title of spaces is saved as Long exposure, and its sheet is Untitled" {
  tab = open_planner()
  tab.type("Title", "   ")
  for choice in ["The plan, to open later", "The finished photograph"] {
    tab.click("Save")
    tab.click(choice)
  }

  expect becomes_true(5s, () => tab.downloads().size == 2)
  expect tab.downloads().map(file => file.name) == ["Long exposure.json", "Long exposure.png"]
  tab.click("Shoot sheet")
  expect text_of(tab, "dialog h2") == "Untitled"
}

test "the plan can still be changed when the browser's storage is full" {
  tab = open_planner()
  tab.set_storage_full(true)
  drag_by(tab, "Flash at 2 s", 1.0)
  tab.click("Add a lamp")
  expect tab.is_visible("Flash at 3 s") and tab.is_visible("Rose lamp, point 1 of 1")
}

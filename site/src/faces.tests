// Tests of the faces that are listed under the photograph, and of Mark ghosts.
import test_tabs { BrowserTab }

import ./helpers { in_photograph, open_planner, open_with_text, scrub_to, settle, text_of }

with test_tabs

fn faces(tab: BrowserTab) -> Text {
  settle()
  text_of(tab, ".faces li")
}

test "faces are listed as they reach the film" {
  tab = open_planner()
  scrub_to(tab, 1.95)
  expect faces(tab) == "No face is on the film yet."
  scrub_to(tab, 2.0)
  expect faces(tab) == "Awa, chin on hand: clear, 0% cloth"
}

test "a face that drifts in dim light is listed, with its share of cloth" {
  tab = open_with_text(
    `{"room_light":4,"shutter":{"from":20,"to":220},`
      + `"sitters":[{"name":"Awa","outfit":"boubou","dye":"saffron","moves":{"keys":[`
      + `{"at":0,"value":{"mark":{"x":350,"pose":"standing"}}},`
      + `{"at":220,"value":{"mark":{"x":365,"pose":"standing"},"travel":200}}]}}]}`
  )
  expect faces(tab) == "Awa, standing: clear, 4% cloth"
}

test "the first flash prints the cloth in the second face, until it's narrowed" {
  tab = open_planner()
  tab.click("Finished")
  expect faces(tab).contains("Awa, hands on hips: faint ghost")
  tab.click("Flash at 2 s")
  tab.type("Width", "700")
  expect faces(tab).contains("Awa, hands on hips: strong ghost")
  tab.type("Width", "200")
  expect faces(tab).contains("Awa, hands on hips: clear")
}

test "marking ghosts colors the face that has one, and repeats each figure beside its face" {
  tab = open_planner()
  tab.click("Flash at 2 s")
  tab.type("Width", "700")
  tab.type("Power", "200")
  tab.click("Finished")

  // The second place is on a pale ring of the cloth. The dark indigo between them isn't marked.
  (clear, ghosted) = (in_photograph(tab, 200, 220), in_photograph(tab, 532, 140))
  tab.click("Mark ghosts")
  expect in_photograph(tab, 200, 220) == clear
  expect ghosted.b < 255 and in_photograph(tab, 532, 140).b == 255
  listed = faces(tab).split_text(" | ").map(line => line.cut_last(',').1?.trim() else "")
  expect text_of(tab, "#photograph ~ svg text") == listed.join(" | ")
}

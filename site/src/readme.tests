// The example in README.md, step by step.
import test_tabs { wait }

import ./helpers { FakeVoice, heard, open_planner, settle, text_of }
import ./state/voice { Voice }

with test_tabs

test "the README's example runs as shown" with Voice = FakeVoice {} {
  set_time_limit(5m)
  tab = open_planner()
  expect tab.value("Title") == "Awa, twice over"
  tab.click("Finished")
  expect text_of(tab, ".faces li").ends_with("Awa, hands on hips: faint ghost, 10% cloth")

  tab.click("Mark ghosts")
  tab.click("Flash at 2 s")
  expect text_of(tab, ".reading").ends_with("240 cm wide")
  tab.type("Width", "200")
  settle()
  expect text_of(tab, ".reading").ends_with("150 cm wide")
  expect text_of(tab, ".faces li").ends_with("Awa, hands on hips: clear, 2% cloth")

  tab.click("Shoot sheet")
  expect text_of(tab, "#sheet-marks .mark") == "A 62 cm left | B 62 cm right"
  tab.click("Back to the plan")

  tab.click("Call the shoot")
  wait(26100ms)
  expect heard().starts_with("Places, please. Ready. 0 Open. Flash! Gold on, behind.")
  expect heard().contains("Cover. Awa, mark B, hands on hips, face your right.")
  expect heard().ends_with("Close.") and text_of(tab, "#next-call") == "That's the photograph."
}

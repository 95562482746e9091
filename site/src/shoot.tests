import test_tabs { BrowserTab, open_blank_tab, wait }

import ./helpers { text_of }
import ./state/voice { Voice }

with test_tabs

data FakeVoice { is_there: Bool = true, is_busy: Bool = false }

FakeVoice is Voice {
  fn is_available(self) -> Bool { @is_there }
  fn is_speaking(self) -> Bool { @is_busy }
  fn say(self, _words: Str) {}
  fn hush(self) {}
}

// The shutter is open from 0.5 s to 3 s, with a flash at 1.5 s.
fn open_short_plan() -> BrowserTab {
  tab = open_blank_tab()
  tab.store(:local, "plan", `{"shutter":{"from":10,"to":60},"flashes":[{"at":30}]}`)
  tab.visit("/")
  tab
}

fn heard() -> Text { Voice.say.calls.map(call => call.args.words).join(" ") }

test "the shoot is called on time, and each line is said once" with Voice = FakeVoice {} {
  tab = open_short_plan()
  tab.click("Call the shoot")
  expect text_of(tab, "#next-call") == "In 2 s: Ready."
  wait(4480ms)
  expect heard() == "Places, please. Ready. 0 Open. 1"
  wait(30ms)
  expect heard().ends_with("1 Flash!") and text_of(tab, "#call") == "Flash!"
  wait(3s)
  expect heard() == "Places, please. Ready. 0 Open. 1 Flash! 2 Close."
  tab.click("Back to the plan")
  expect text_of(tab, "#tally") == "On the film: 2.50 s of light, 1 of 1 flash"
}

test "a voice that's behind drops numbers and no calls, even in a hidden tab"
    with Voice = FakeVoice { is_busy: true } {
  tab = open_short_plan()
  tab.click("Call the shoot")
  tab.hide()
  wait(7s)
  expect heard() == "Places, please. Ready. Open. Flash! Close."
}

test "a shoot can be started again, and stopping it stops the voice" with Voice = FakeVoice {} {
  tab = open_short_plan()
  tab.click("Call the shoot")
  wait(1500ms)
  tab.click("Start again")
  wait(1500ms)
  tab.press("escape")
  wait(5s)
  expect heard() == "Places, please. Places, please." and Voice.hush.calls.size == 2
  expect text_of(tab, "#clock") == "0.00 s"
}

test "a browser with no voice says so" with Voice = FakeVoice { is_there: false } {
  tab = open_short_plan()
  tab.click("Call the shoot")
  wait(2s)
  expect tab.is_visible("This browser has no voice, so someone will have to read the count out.")
}

test "the browser's own voice can be started and stopped" {
  tab = open_short_plan()
  tab.click("Call the shoot")
  wait(3100ms)
  expect text_of(tab, "#call") == "0"
  tab.click("Stop")
}

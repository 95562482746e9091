// Tests of the shoot, its wake lock, and the count as it's spoken or written.
import test_tabs { BrowserTab, css, wait }

import ./helpers { FakeVoice, drag_by, heard, open_planner, open_with, text_of }
import ./plan/plan { Flash, Plan }
import ./plan/ticks { Span }
import ./state/voice { Voice }

with test_tabs

// The shutter is open from 0.5 s to 3 s, with a flash at 1.5 s.
const short_plan = Plan { shutter: Span { from: 10, to: 60 }, flashes: [Flash { at: 30 }] }

test "the shoot is called on time, and each line is said once" with Voice = FakeVoice {} {
  tab = open_with(short_plan)
  tab.click("Call the shoot")
  expect text_of(tab, "#next-call") == "In 2 s: Ready."
  wait(4480ms)
  expect heard() == "Places, please. Ready. 0 Open. 1"
  wait(30ms)
  expect heard().ends_with("1 Flash!") and text_of(tab, "#call") == "Flash!"
  wait(3s)
  expect heard() == "Places, please. Ready. 0 Open. 1 Flash! 2 Close."
  tab.click("Back to the plan")
  expect text_of(tab, "#tally") == "On the film: 2.50 s of light, 1 of 1 flash"
}

test "a flash at Close is spoken with it, and not before" with Voice = FakeVoice {} {
  tab = open_with(short_plan)
  tab.click("Flash at 1.5 s")
  tab.click("Fire at Close")
  tab.click("Call the shoot")
  wait(5980ms)
  expect heard() == "Places, please. Ready. 0 Open. 1 2"
  wait(30ms)
  expect heard().ends_with("2 Flash! Close.") and text_of(tab, "#call") == "Flash! Close."
}

test "a voice that's behind drops numbers and no calls, even in a hidden tab"
    with Voice = FakeVoice { is_busy: true } {
  tab = open_with(short_plan)
  tab.click("Call the shoot")
  tab.hide()
  wait(7s)
  expect heard() == "Places, please. Ready. Open. Flash! Close."
}

test "a shoot can be started again, and stopping it stops the voice" with Voice = FakeVoice {} {
  tab = open_with(short_plan)
  tab.click("Call the shoot")
  wait(1500ms)
  tab.click("Start again")
  wait(1500ms)
  tab.press("escape")
  wait(5s)
  expect heard() == "Places, please. Places, please." and Voice.hush.calls.size == 2
  expect text_of(tab, "#clock") == "0.00 s"
}

test "play that's under way gives way to the shoot, and a shoot that's left to play"
    with Voice = FakeVoice {} {
  tab = open_with(short_plan)
  tab.click("Play")
  wait(1010ms)
  tab.click("Call the shoot")
  wait(3610ms)
  tab.click("Stop")
  tab.click("Play")
  wait(1010ms)
  expect heard() == "Places, please. Ready. 0 Open." and text_of(tab, "#clock") == "1.60 s"
}

test "a voice that's still behind when the count ends is stopped before it starts again"
    with Voice = FakeVoice { is_busy: true } {
  tab = open_with(short_plan)
  tab.click("Call the shoot")
  wait(7s)
  hushes = Voice.hush.calls.size
  tab.click("Start again")
  expect Voice.hush.calls.size > hushes
}

test "every way of leaving a count stops the voice, whether or not its clock has run out"
    with Voice = FakeVoice { is_busy: true } {
  set_time_limit(3m)
  (start, during, after) = each(
    ("Call the shoot", "Start again", "Start again"),
    ("Call the shoot", "Stop", "Back to the plan"),
    ("Play", "Pause", "Play"),
    ("Play", "Back to the start", "Back to the start"),
    ("Play", "Call the shoot", "Call the shoot"),
  )
  (time, button) = each((60ms, during), (4s, after))
  tab = open_with(Plan { shutter: Span { from: 0, to: 4 } })
  if start == "Play" {
    tab.click("Count")
    tab.click("Speak while playing")
  }

  tab.click(start)
  wait(time)
  hushes = Voice.hush.calls.size
  tab.click(button)
  expect Voice.hush.calls.size > hushes
}

test "a browser with no voice says so" with Voice = FakeVoice { is_there: false } {
  tab = open_with(short_plan)
  tab.click("Call the shoot")
  wait(2s)
  expect tab.is_visible("This browser has no voice, so someone will have to read the count out.")
}

test "the browser's own voice can be started and stopped" {
  tab = open_with(short_plan)
  tab.click("Call the shoot")
  wait(3100ms)
  expect text_of(tab, "#call") == "0"
  tab.click("Stop")
}

// The browser takes a moment to grant a lock, or to let one go.
fn wake_locks(tab: BrowserTab) -> Text? {
  wait(100ms)
  tab.attribute(css(".planner"), "data-wake-locks")
}

test "the screen is kept awake until the shoot's screen is left" with Voice = FakeVoice {} {
  tab = open_with(short_plan)
  expect wake_locks(tab) == "0"
  tab.click("Call the shoot")
  expect wake_locks(tab) == "1"
  wait(7s)
  expect wake_locks(tab) == "1"
  tab.click("Back to the plan")
  expect wake_locks(tab) == "0"
}

test "the screen is kept awake again once the page has been hidden, but not after Stop"
    with Voice = FakeVoice {} {
  tab = open_with(short_plan)
  tab.click("Call the shoot")
  tab.hide()
  tab.show()
  tab.click("Start again")
  expect wake_locks(tab) == "1"
  tab.click("Stop")
  expect wake_locks(tab) == "0"
  tab.hide()
  tab.show()
  expect wake_locks(tab) == "0"
}

type Happening = call | stop | hide | glance_away | run_out

test "whatever happens, the screen is kept awake just while the shoot's screen is in view"
    with Voice = FakeVoice {} {
  set_time_limit(3m)
  first = each(Happening.call, Happening.stop)
  happenings =
    Happening.all.flat_map(second => Happening.all.flat_map(third => [first, second, third]))
  tab = open_with(short_plan)
  var is_shooting = false
  for happening in happenings {
    match happening {
      :call => {
        tab.click(if is_shooting { "Start again" } else { "Call the shoot" })
        is_shooting = true
      }
      :stop => {
        tab.press("escape")
        is_shooting = false
      }
      :hide => {
        tab.hide()
        expect wake_locks(tab) == "0"
        tab.show()
      }
      :glance_away => {
        tab.hide()
        tab.show()
      }
      :run_out => {
        tab.hide()
        wait(7s)
        tab.show()
      }
    }

    expect wake_locks(tab) == if is_shooting { "1" } else { "0" }
  }
}

test "playing is silent unless it's asked to speak" with Voice = FakeVoice {} {
  tab = open_with(short_plan)
  tab.click("Play")
  wait(1200ms)
  tab.click("Count")
  tab.click("Speak while playing")
  wait(2s)
  expect heard() == "Flash! 2 Close."
}

test "pausing on a flash doesn't call it twice" with Voice = FakeVoice {} {
  tab = open_with(short_plan)
  tab.click("Count")
  tab.click("Speak while playing")
  tab.type("Playhead", "20")
  for _ in 0..2 {
    tab.click("Play")
    wait(510ms)
    tab.click("Pause")
  }

  expect heard() == "1 Flash! 2"
}

test "the written count follows the plan and the playhead, and is all that's printed" {
  tab = open_planner()
  drag_by(tab, "Flash at 2 s", -1.0)
  tab.click("Count")
  expect text_of(tab, "tbody tr").starts_with("1 s Open. Flash! | 3 s Gold on, behind. | 4.5 s")
  expect text_of(tab, ".now") == "1 s | Open. Flash!"
  tab.set_printing(true)
  expect text_of(tab, "h2") == "Awa, twice over"
    and text_of(tab, "tbody tr").ends_with("23 s Close.")
  tab.set_printing(false)
  tab.click("Flash at 1 s")
  expect tab.is_visible("Remove flash")
}

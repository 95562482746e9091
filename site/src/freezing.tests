// Tests of the count when the page has been held up. To the page, that's a jump in its clock.
import test_tabs { BrowserTab, css, wait }

import ./helpers { FakeVoice, heard, open_planner, open_with, store_plan, text_of }
import ./plan/plan { Flash, Plan }
import ./plan/ticks { Span }
import ./state/stopwatch { Stopwatch }
import ./state/voice { Voice }

with test_tabs
with Voice = FakeVoice {}
with Stopwatch = HandStopwatch {}

shared type HandStopwatch { time: Duration = 0s }

HandStopwatch is Stopwatch {
  fn read(self) -> Duration { @time }
}

const stop = "Stop. The count lost time. Close the shutter."
const opening = "Places, please. Ready. 0 Open."

// The page next looks at the time once this much has gone by.
fn freeze(time: Duration) {
  Stopwatch.time += time
  wait(25ms)
}

// The page looks at the time at least four times a second.
fn run(time: Duration) {
  for _ in 0..time / 250ms { freeze(250ms) }
  freeze(time - time.round_down(250ms))
}

// Calls the first example's shoot, and lets it run from its lead-in until this time.
fn shoot_until(time: Duration) -> BrowserTab {
  tab = open_planner()
  tab.click("Call the shoot")
  run(3s + time)
  tab
}

test "a shoot that's frozen for 17 s stops, and can be started again" {
  set_time_limit(3m)
  tab = shoot_until(1.5s)
  freeze(17s)
  expect heard() == "{opening} {stop}"
  run(6s)
  expect heard() == "{opening} {stop}" and text_of(tab, "#call") == stop
  expect not tab.has_text(css("dialog"), "That's the photograph.")

  tab.click("Start again")
  expect text_of(tab, "#call") == "Places, please."
  run(26s)
  expect heard()
    == "{opening} {stop} {opening} Flash! Gold on, behind. 4 Gold in front. Gold behind. 7 "
      + "Gold in front. Gold behind. Gold off. 11 Cover. Awa, mark B, hands on hips, face your right. "
      + "Awa, hold. Uncover. Flash! Teal on, behind. Teal in front. 20 Teal behind. Teal off. Close."
  expect text_of(tab, "#next-call") == "That's the photograph."
}

test "a shoot that's frozen for 2 s gives the calls that it owes, and goes on" {
  set_time_limit(3m)
  tab = shoot_until(1.5s)
  freeze(2s)
  expect heard() == "{opening} Flash! Gold on, behind."
  run(19450ms)
  expect heard().ends_with("Teal off.")
  run(50ms)
  expect heard().ends_with("Teal off. Close.") and text_of(tab, "#call") == "Close."
}

test "a longer freeze between two calls leaves them both on time" {
  set_time_limit(3m)
  _ = shoot_until(12.1s)
  freeze(2.8s)
  run(50ms)
  expect heard().ends_with("11 Cover. Awa, mark B, hands on hips, face your right.")
  run(50ms)
  expect heard().ends_with("face your right. Awa, hold.")
}

test "play that woke long after Close goes on from there, once Close has been put later" {
  tab = open_with(Plan { shutter: Span { from: 0, to: 20 } })
  tab.click("Count")
  tab.click("Speak while playing")
  tab.click("Play")
  freeze(10s)
  store_plan(tab, Plan { shutter: Span { from: 0, to: 60 }, flashes: [Flash { at: 30 }] })
  tab.click("Play")
  run(2s)
  expect heard() == "Open. Flash! 2 Close."
}

// The count of a plan that's open from 0.5 s to 5 s with a flash at 1.5 s, in milliseconds.
const script: List<(Int, Text)> = [
  (-3000, "Places, please."),
  (-1000, "Ready."),
  (0, "0"),
  (500, "Open."),
  (1000, "1"),
  (1500, "Flash!"),
  (2000, "2"),
  (3000, "3"),
  (4000, "4"),
  (5000, "Close."),
]

// The page wakes on a half second or just after it, to be on either side of the limit.
test "wherever a freeze falls, nothing is said over 2 s late, and only a missed call stops a shoot" {
  set_time_limit(3m)
  (is_shoot, frozen_at) =
    each((true, -3000), (true, -1000), (true, 1500), (true, 4500), (false, 0), (false, 1500))
  tab = open_with(Plan { shutter: Span { from: 10, to: 100 }, flashes: [Flash { at: 30 }] })
  tab.click("Count")
  tab.click("Speak while playing")
  for length in [500, 2500, 2501, 3500, 3501, 4000, 4001, 5500, 5501, 60_000] {
    tab.click("Back to the start")
    tab.click(if is_shoot { "Call the shoot" } else { "Play" })
    run(Duration.from_ms(frozen_at + if is_shoot { 3000 } else { 0 }))
    (said, hushes) = (Voice.say.calls.size, Voice.hush.calls.size)
    freeze(Duration.from_ms(length))

    woken_at = frozen_at + length
    owed = script.filter(((at, _)) => frozen_at < at <= woken_at)
    stops = is_shoot and owed.any(((at, words)) => words.to_int() is none and woken_at - at > 2000)
    fresh = owed.filter(((at, _)) => woken_at - at <= 2000).map(((_, words)) => words)
    expected: List<Text> = if stops { [stop] } else { fresh }
    expect Voice.say.calls[said..].map(call => call.args.words) == expected

    // A voice that's behind mustn't keep the crew waiting to hear that they should stop.
    expect (Voice.hush.calls.size > hushes) == stops
    expect (text_of(tab, ".play") == "Play") == (stops or woken_at >= 5000)
    if is_shoot {
      expect (text_of(tab, "#call") == stop) == stops
      expect (text_of(tab, "#next-call") == "That's the photograph.")
        == (woken_at >= 5000 and not stops)
      tab.press("escape")
    }
  }
}

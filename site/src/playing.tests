// Tests of what the photograph shows while it's being developed. In a test, a worker takes 10 ms to
// develop each 6 s of a plan, and 10 ms more to print it.
import json
import test_tabs { BrowserTab, becomes_true, css, wait }

import ./helpers {
  color_now, open_file, open_planner, open_with, scrub_to, settle, store_plan, text_of,
}
import ./plan/builders { sitter_with, standing }
import ./plan/plan { Flash, Plan }
import ./plan/sitter { Dye, Placement }
import ./plan/ticks { Span, Tick }

with test_tabs

const no_face = "No face is on the film yet."

// A standing sitter's keys, for each place in turn. She gets to the second at 11 s, and to another
// every 10 s.
fn rounds(places: [Int]) -> List<(Tick, Placement)> {
  ticks: List<Tick> = [0, 220, 420, 620]
  List.filled_by(places.size, index => (ticks[index], standing(places[index])))
}

fn open_swapping_sitters(tab: BrowserTab) {
  plan = Plan {
    title: "Swapping",
    room_light: 3,
    shutter: Span { from: 20, to: 620 },
    flashes: [Flash { at: 40, is_at_close: true }],
    sitters: [
      sitter_with(rounds([150, 570, 150, 570]), travel: 200, name: "Fanta", dye: :emerald),
      sitter_with(rounds([570, 150, 570, 150]), travel: 200, name: "Oumou", dye: :sky),
    ],
  }

  open_file(tab, json.encode(plan))
  expect becomes_true(1s, () => tab.value("Title") == "Swapping")
}

fn is_developing(tab: BrowserTab) -> Bool { text_of(tab, ".developing") == "Developing…" }

fn red_now(tab: BrowserTab, x: Int, y: Int) -> Int { color_now(tab, "#photograph", x, y).r }

// The cloth in the middle of the frame, some of which is nearly black.
fn cloth_level(tab: BrowserTab) -> Int { [200, 215, 230, 245, 260].sum(y => red_now(tab, 360, y)) }

test "a plan that's played as soon as it's opened starts black, and builds up to its flash" {
  set_time_limit(3m)
  tab = open_planner()
  expect red_now(tab, 195, 360) > 150
  open_swapping_sitters(tab)
  tab.click("Play")
  for _ in 0..49 {
    expect red_now(tab, 195, 360) == 0 and text_of(tab, ".faces li") == no_face
    wait(20ms)
  }

  var level = 0
  for _ in 0..10 {
    wait(100ms)
    expect cloth_level(tab) >= level and not is_developing(tab)
    level = cloth_level(tab)
  }

  expect level > 0 and text_of(tab, "#clock") == "1.95 s"
  scrub_to(tab, 30.5)
  unflashed = cloth_level(tab)
  tab.click("Play")
  wait(400ms)
  expect unflashed <= cloth_level(tab) <= unflashed + 5
  settle()
  expect cloth_level(tab) > unflashed + 50
}

test "with Finished, it says that it's developing until it has this plan's photograph" {
  set_time_limit(3m)
  tab = open_planner()
  tab.click("Finished")
  open_swapping_sitters(tab)
  tab.click("Play")
  expect text_of(tab, ".faces li").contains("Awa")
  while text_of(tab, ".faces li").contains("Awa") {
    expect is_developing(tab)
    wait(10ms)
  }

  expect not is_developing(tab) and tab.is_visible("Pause")
}

test "a change during play gives black, which is developing if that's over a second behind" {
  (seconds, is_behind) = each((0.5, false), (10.0, true))
  tab = open_planner()
  scrub_to(tab, seconds)
  tab.click("Play")
  tab.click("Plain black")
  expect red_now(tab, 195, 360) == 0 and is_developing(tab) == is_behind
  wait(210ms)
  expect (red_now(tab, 195, 360) > 150) == is_behind and not is_developing(tab)
  expect text_of(tab, "#clock") == "{(seconds + 0.2).to_fixed(2)} s"
}

// Each of three flashes catches the sitter in a new place, and prints the cloth in her other faces.
// Nothing else gives any light, so the photograph only changes at 2 s, 12 s and 22 s.
fn flashed_thrice(name: Str, dye: Dye) -> Plan {
  Plan {
    cloth: :checks,
    shutter: Span { from: 20, to: 600 },
    flashes: [40, 240, 440].map(at => Flash { at, power: 30, spread: 700 }),
    sitters: [sitter_with(rounds([120, 360, 600]), travel: 1, name: name, dye: dye)],
  }
}

// The colors of her cheeks and dress in her first place, and the names of the faces.
data Sight { levels: List<Int>, names: List<Text> }

fn look(tab: BrowserTab) -> Sight {
  colors = [(105, 130), (135, 130), (120, 300)].map(((x, y)) => color_now(tab, "#photograph", x, y))
  faces = tab.texts(css(".faces li")).filter(line => line != no_face)
  Sight {
    levels: colors.flat_map(color => [color.r, color.g, color.b]),
    names: faces.map(line => Text(line.cut(',').0)),
  }
}

// Whether all that one sight has is still there in the other.
fn leads_to(earlier: Sight, later: Sight) -> Bool {
  for index, level in earlier.levels {
    if level > later.levels[index] { return false }
  }

  earlier.names.size <= later.names.size and earlier.names == later.names[..earlier.names.size]
}

type Step = other_plan | scrub_back | scrub_on | finished | mark_ghosts | play | catch_up

test "whatever came just before, playing on only ever adds to this plan's photograph so far" {
  set_time_limit(5m)
  first = each(Step.all)
  plans = [flashed_thrice("Awa", :hibiscus), flashed_thrice("Fanta", :emerald)]
  tab = open_with(plans[0])
  var changes = 0
  for second in Step.all {
    scrub_to(tab, 15.0)
    for step in [first, second] {
      match step {
        :other_plan => {
          changes += 1
          store_plan(tab, plans[changes % 2])
        }
        :scrub_back => tab.type("Playhead", "100")
        :scrub_on => tab.type("Playhead", "500")
        :finished => tab.click("Finished")
        :mark_ghosts => tab.click("Mark ghosts")
        :play => tab.press("k")
        :catch_up => settle()
      }

      wait(5ms)
    }

    tab.click("So far")
    if tab.is_checked("Mark ghosts") { tab.click("Mark ghosts") }
    if text_of(tab, ".play") == "Play" { tab.click("Play") }
    var sights = List<Sight>()
    for _ in 0..12 {
      sights.push(look(tab))

      // It's seconds since the first flash, so black is well behind.
      if sights[sights.size - 1].names.is_empty() { expect is_developing(tab) }
      wait(10ms)
    }

    expect not is_developing(tab)
    tab.click("Pause")
    settle()
    expect sights.last() == look(tab)
    for index in 1..sights.size { expect leads_to(sights[index - 1], sights[index]) }
  }
}

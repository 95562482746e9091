// Tests of what the photograph shows while it's being developed. In a test, a worker takes 10 ms to
// develop each 6 s of a plan, and 10 ms more to print it.
import json
import test_tabs { BrowserTab, becomes_true, css, wait }

import ./helpers { color_now, in_photograph, open_planner, scrub_to, text_of }
import ./plan/plan { Flash, Plan }
import ./plan/sitter { Dye, Mark, Move, Sitter }
import ./plan/ticks { Span }
import ./plan/track { Track }

with test_tabs

const no_face = "No face is on the film yet."

// She stands in each place in turn, every 10 s.
fn visiting(name: Str, dye: Dye, places: [Int], travel: Int) -> Sitter {
  var moves = Track(0, Move(Mark { x: places[0], pose: :standing }))
  for index in 1..places.size {
    moves.set(20 + 200 * index, Move { mark: Mark { x: places[index], pose: :standing }, travel })
  }

  Sitter { name, outfit: :boubou, dye, moves }
}

fn open_swapping_sitters(tab: BrowserTab) {
  plan = Plan {
    title: "Swapping",
    room_light: 3,
    shutter: Span { from: 20, to: 620 },
    flashes: [Flash { at: 40, is_at_close: true }],
    sitters: [
      visiting("Fanta", :emerald, [150, 570, 150, 570], 200),
      visiting("Oumou", :sky, [570, 150, 570, 150], 200),
    ],
  }

  tab.add_file("plan.json", "application/json", json.encode(plan).bytes)
  tab.type("Open", "plan.json")
  expect becomes_true(1s, () => tab.value("Title") == "Swapping")
}

fn is_developing(tab: BrowserTab) -> Bool { text_of(tab, ".developing") == "Developing…" }

fn red_now(tab: BrowserTab, x: Int, y: Int) -> Int { color_now(tab, "#photograph", x, y).r }

test "a plan that's played as soon as it's opened starts black, and builds up to its flash" {
  set_time_limit(3m)
  tab = open_planner()
  expect red_now(tab, 195, 360) > 150
  open_swapping_sitters(tab)
  tab.click("Play")
  for _ in 0..49 {
    expect red_now(tab, 195, 360) == 0 and text_of(tab, ".faces li") == no_face
    wait(20ms)
  }

  var level = 0
  for _ in 0..10 {
    wait(100ms)
    expect red_now(tab, 360, 230) >= level and not is_developing(tab)
    level = red_now(tab, 360, 230)
  }

  expect level > 0 and text_of(tab, "#clock") == "1.95 s"
  scrub_to(tab, 30.5)
  unflashed = in_photograph(tab, 360, 230).r
  tab.click("Play")
  wait(400ms)
  expect unflashed <= red_now(tab, 360, 230) <= unflashed + 2
  expect in_photograph(tab, 360, 230).r > unflashed + 20
}

test "with Finished, it says that it's developing until it has this plan's photograph" {
  set_time_limit(3m)
  tab = open_planner()
  tab.click("Finished")
  open_swapping_sitters(tab)
  tab.click("Play")
  expect text_of(tab, ".faces li").contains("Awa")
  while text_of(tab, ".faces li").contains("Awa") {
    expect is_developing(tab)
    wait(10ms)
  }

  expect not is_developing(tab) and tab.is_visible("Pause")
}

test "a change during play gives black, which is developing if that's over a second behind" {
  (seconds, is_behind) = each((0.5, false), (10.0, true))
  tab = open_planner()
  scrub_to(tab, seconds)
  tab.click("Play")
  tab.click("Plain black")
  expect red_now(tab, 195, 360) == 0 and is_developing(tab) == is_behind
  wait(210ms)
  expect (red_now(tab, 195, 360) > 150) == is_behind and not is_developing(tab)
  expect text_of(tab, "#clock") == "{(seconds + 0.2).to_fixed(2)} s"
}

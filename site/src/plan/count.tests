import ./examples { Example }
import ./plan { Flash }
import ./ticks { Span, to_seconds }

fn script(plan: Plan) -> List<Text> {
  count_for(plan).map(line => "{to_seconds(line.at)} {line.words}")
}

test "the first example's count" {
  expect script(Example.twice_over.plan()) == [
    "-3 Places, please.", "-1 Ready.", "0 0", "1 Open.", "2 Flash!", "3 Gold on, behind.", "4 4",
    "4.5 Gold in front.", "6 Gold behind.", "7 7", "7.5 Gold in front.", "9 Gold behind.",
    "10 Gold off.", "11 11", "12 Cover.", "13 Awa, your left, hands on hips.", "15 Awa, hold.",
    "16 Uncover.", "17 Flash!", "18 Teal on, behind.", "19 Teal in front.", "20 20",
    "20.5 Teal behind.", "21.5 Teal off.", "23 Close.",
  ]
}

test "a sitter who goes out of the frame is told to leave" {
  expect script(Example.visitor.plan()).has("9 Madou, leave to your left.")
}

type Early = Int where 0 <= it <= 12

fn span(from: Early, extra: Early) -> Span { Span { from, to: from + extra + 1 } }

test "a crew that does just as it's told catches the flashes that the preview does" (
  shutter: (Early, Early),
  covers: List<(Early, Early)>,
  flashes: List<Early>,
) {
  plan = Plan {
    shutter: span(shutter.0, shutter.1),
    covers: covers.map(((from, extra)) => span(from, extra / 4)),
    flashes: flashes.map(at => Flash { at }),
  }

  var is_open = false, is_covered = false, caught = List<Int>()
  for line in count_for(plan) {
    for call in line.words.words() {
      match call {
        "Open." | "Close." => is_open = call == "Open."
        "Cover." | "Uncover." => is_covered = call == "Cover."
        "Flash!" if is_open and not is_covered => caught.push(line.at)
        else => {}
      }
    }
  }

  expect not is_open
  expect caught == flashes.filter(at => plan.is_exposing(at)).map(at => Int(at)).sorted()
}

// A model of the crew who work the camera, the flashes and the lamps. They do just what the count's
// words say, and what they get is compared with the preview.
import ./builders { Early, RoamingKey, roaming }
import ./count { Line, count_for }
import ./lamp { Gel, Glow, Lamp, Spot }
import ./plan { Flash, Plan }
import ./sitter { Sitter }
import ./ticks { Span }
import ./track { Track }

fn span(from: Early, extra: Early) -> Span { Span { from, to: from + extra + 1 } }

test "a crew that does just as it's told catches the flashes that the preview does" (
  shutter: (Early, Early),
  covers: List<(Early, Early)>,
  flashes: List<(Early, Bool)>,
) {
  plan = Plan {
    shutter: span(shutter.0, shutter.1),
    covers: covers.map(((from, extra)) => span(from, extra / 4)),
    flashes: flashes.map(((at, is_at_close)) => Flash { at, is_at_close }),
  }

  var is_open = false, is_covered = false, caught = List<Int>()
  for line in count_for(plan) {
    for call in line.words.words() {
      match call {
        "Open." | "Close." => is_open = call == "Open."
        "Cover." | "Uncover." => is_covered = call == "Cover."
        "Flash!" if is_open and not is_covered => caught.push(line.at)
        else => {}
      }
    }
  }

  expect not is_open
  on_film = plan.flashes.filter(flash => plan.has_caught(flash, plan.shutter.to))
  expect caught
    == on_film
      .map(flash => Int(if flash.is_at_close { plan.shutter.to } else { flash.at }))
      .sorted()
}

// The calls to sitters and lamps at one moment, without their full stops.
pub fn heard_on_stage(count: [Line], tick: Int) -> List<Text> {
  count
    .filter(line => line.at == tick and line.is_call)
    .flat_map(line => line.words.split('.').map(call => "{call.trim()}"))
    .filter(call => call is not "" | "Open")
}

// What follows a name, in each call that begins with it.
pub fn said_to(name: Str, calls: [Text]) -> List<Text> {
  calls.filter_map(call => "{try call.strip_prefix(name)}")
}

// What whoever carries a lamp does with it. It's none if the call makes no sense just then.
table carry_out(glow: Glow, call: Str) -> Glow? {
  :off              | "on"         => :front
  :off              | "on, behind" => :behind
  :front            | "behind"     => :behind
  :behind           | "in front"   => :front
  :front or :behind | "off"        => :off
  _                 | _            => none
}

fn lamp_with(gel: Gel, keys: [(Early, Glow)]) -> Lamp {
  var path = Track(12, Spot { x: 0, y: 0 })
  for (at, glow) in keys { path.set(at, Spot { x: 0, y: 0, glow }) }
  Lamp { gel, path }
}

test "a crew that does just as it's told has every lamp lit as the preview does" (
  opens: Early,
  paths: [List<(Early, Glow)>; 8],
) {
  gels: List<Gel> = [:gold, :rose, :gold, :teal, :violet, :green, :white, :gold]
  names = ["Gold", "Rose", "Gold 2", "Teal", "Violet", "Green", "White", "Gold 3"]
  lamps = List.filled_by(8, row => lamp_with(gels[row], paths[row]))
  count = count_for(Plan { shutter: Span { from: opens, to: 14 }, lamps })

  var glows = List.filled(8, Glow.off)
  for tick in 0..14 {
    calls = heard_on_stage(count, tick)
    var obeyed = 0
    for row, name in names {
      // "Gold 2 on" isn't for Gold.
      for call in said_to("{name} ", calls).filter(words => not words[0].is_digit()) {
        glows[row] = carry_out(glows[row], call) else panic("{name} can't follow “{call}”")
        obeyed += 1
      }
    }

    expect obeyed == calls.size
    expect glows == lamps.map(lamp => lamp.glow(tick))
  }
}

// Whether a sitter is on the way anywhere between this tick and the next.
fn is_walking(sitter: Sitter, tick: Int) -> Bool {
  sitter.stance(tick).is_moving() or sitter.stance(tick) != sitter.stance(tick + 1)
}

test "between two calls of one line, the film sees nothing that the preview doesn't" (
  opens: Early,
  covers: List<(Early, Early)>,
  flashes: List<Early>,
  path: List<(Early, Glow)>,
  keys: List<RoamingKey>,
) {
  (lamp, sitter) = (lamp_with(:gold, path), roaming("Awa", keys))
  plan = Plan {
    shutter: Span { from: opens, to: 14 },
    covers: covers.map(((from, extra)) => span(from, extra / 4)),
    flashes: flashes.map(at => Flash { at }),
    sitters: [sitter],
    lamps: [lamp],
  }

  var is_open = false, is_covered = false, glow = Glow.off, is_moving = false
  for line in count_for(plan).filter(line => line.is_call and line.at >= 0) {
    // The preview has these on film, just before the line or just after it.
    exposed = [line.at - 1, line.at].filter(tick => plan.is_exposing(tick))
    for call in line.words.replace("!", ".").split('.').map(call => "{call.trim()}") {
      match call {
        "Open" | "Close" => is_open = call == "Open"
        "Cover" | "Uncover" => is_covered = call == "Cover"
        "Flash" => expect is_moving == ([line.at - 1, line.at].all(at => is_walking(sitter, at)))
        else => {}
      }

      if call.strip_prefix("Awa, ") is some(words) { is_moving = words != "hold" }
      if call.strip_prefix("Gold ") is some(words) {
        glow = carry_out(glow, words) else panic("Gold can't follow “{words}”")
      }

      if is_open and not is_covered {
        expect glow == :off or exposed.any(tick => lamp.glow(tick) == glow)
        expect not is_moving or exposed.any(tick => is_walking(sitter, tick))
      }
    }
  }
}

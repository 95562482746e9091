// What's said aloud during the shoot: a call for each thing to do, and the seconds in between.
import ./frame { width }
import ./lamp { Glow }
import ./plan { Plan }
import ./sitter { Mark, Sitter }
import ./ticks { per_second }

// The count begins this many ticks before the timeline does.
pub const lead_in = 3 * per_second

const ticks_per_word = 6

// A line is a call, or else only the number of a second.
pub data Line { at: Int, words: Text, is_call: Bool = true }

// About when a voice will have finished saying it.
pub fn Line.end(self) -> Int { @at + ticks_per_word * @words.words().list().size }

pub fn count_for(plan: Plan) -> List<Line> {
  var lines: List<Line> = [
    Line { at: -lead_in, words: "Places, please." },
    Line { at: -per_second, words: "Ready." },
  ]
  for at in 0..plan.shutter.to {
    calls = camera_calls(plan, at) + stage_calls(plan, at)
    if not calls.is_empty() { lines.push(Line { at, words: calls.join(" ") }) }
  }

  lines.push(Line { at: plan.shutter.to, words: "Close." })
  for at in 0..plan.shutter.to by per_second {
    second = Line { at, words: "{at / per_second}", is_call: false }
    if lines.all(line => line.end() <= at or second.end() <= line.at) { lines.push(second) }
  }

  lines.sorted_by(line => line.at)
}

// Calls at one moment come in the order that makes the planned picture. A cover goes on before the
// shutter opens, and the lens is ready before a flash.
fn camera_calls(plan: Plan, tick: Int) -> List<Text> {
  var calls = List<Text>()
  if plan.is_covered(tick) != plan.is_covered(tick - 1) {
    calls.push(if plan.is_covered(tick) { "Cover." } else { "Uncover." })
  }

  if tick == plan.shutter.from { calls.push("Open.") }
  for flash in plan.flashes {
    if flash.at == tick { calls.push("Flash!") }
  }

  calls
}

fn stage_calls(plan: Plan, tick: Int) -> List<Text> {
  var calls = plan.sitters.filter_map(sitter => sitter_call(sitter, tick))
  for row, lamp in plan.lamps {
    if lamp_call(lamp.glow(tick - 1), lamp.glow(tick)) is some(words) {
      calls.push("{plan.lamp_name(row)} {words}.")
    }
  }

  calls
}

// Someone who sets off again as they arrive isn't told to hold.
fn sitter_call(sitter: Sitter, tick: Int) -> Text? {
  index = try sitter.moves.reached(tick)
  if sitter.journey(index + 1)?.from == tick {
    (from, to) = (sitter.moves.value(index).mark, sitter.moves.value(index + 1).mark)
    return "{sitter.label()}, {directions(from, to)}."
  }

  if sitter.journey(index)?.to == tick { "{sitter.label()}, hold." } else { none }
}

// Left and right are the sitter's own, which are the opposite of the camera's.
fn directions(from: Mark, to: Mark) -> Text {
  side = if to.x > from.x { "your left" } else { "your right" }
  if to.x > max(from.x, width) or to.x < min(from.x, 0) { return "leave to {side}" }

  var parts = List<Text>()
  if to.x != from.x { parts.push(side) }
  if to.pose != from.pose { parts.push(to.pose.call) }
  if parts.is_empty() { "turn" } else { parts.join(", ") }
}

table lamp_call(before: Glow, now: Glow) -> Str? {
  :off              | :front  => "on"
  :off              | :behind => "on, behind"
  :front            | :behind => "behind"
  :behind           | :front  => "in front"
  :front or :behind | :off    => "off"
  _                 | _       => none
}

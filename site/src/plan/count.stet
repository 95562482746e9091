// What's said aloud during the shoot: a call for each thing to do, and the seconds in between.
import ../picture/stage { is_in_frame }
import ./floor { Floor }
import ./frame { width }
import ./lamp { Glow }
import ./plan { Plan }
import ./scale { FrameWidth }
import ./sitter { Placement, Sitter }
import ./ticks { per_second, to_duration }

// The count begins this many ticks before the timeline does.
pub const lead_in = 3 * per_second

const ticks_per_word = 6

// A line is a call, or else only the number of a second.
pub data Line { at: Int, words: Text, is_call: Bool = true }

pub fn Line.time(self) -> Duration { to_duration(@at) }

// About when a voice will have finished saying it.
pub fn Line.end(self) -> Int { @at + ticks_per_word * @words.words().list().size }

// Calls at one moment take turns in the order that makes the planned picture. A cover goes on
// first. Sitters and lit lamps settle before the film sees them, and start after a flash.
type Turn = cover | settle | expose | flash | start
data Call { turn: Turn, words: Text }

fn Call.new(turn: Turn, take words: Text) -> Call { Call { turn, words } }

pub fn count_for(plan: Plan) -> List<Line> {
  // The last thing that's said is Close, with a "Flash!" for each flash that's at Close.
  spec flashes = "Flash! ".repeat(plan.flashes.count(flash => flash.is_at_close))
  spec closing = Line { at: plan.shutter.to, words: "{flashes}Close." }
  claim result.last() == closing

  var lines: List<Line> = [
    Line { at: -lead_in, words: "Places, please." },
    Line { at: -per_second, words: "Ready." },
  ]
  (names, floor) = (plan.sitter_names(), Floor(plan))
  for at in 0..plan.shutter.to {
    invariant every line in lines { line.at < plan.shutter.to }

    var calls = camera_calls(plan, at) + stage_calls(plan, names, floor, at)
    calls.sort_by(call => Int(call.turn))
    if not calls.is_empty() {
      lines.push(Line { at, words: calls.map(call => call.words).join(" ") })
    }
  }

  last_flashes = "Flash! ".repeat(plan.flashes.count(flash => flash.is_at_close))
  lines.push(Line { at: plan.shutter.to, words: "{last_flashes}Close." })
  for at in 0..plan.shutter.to by per_second {
    invariant lines.has(closing) and every line in lines { line.at < closing.at or line == closing }

    second = Line { at, words: "{at / per_second}", is_call: false }
    if lines.all(line => line.end() <= at or second.end() <= line.at) { lines.push(second) }
  }

  lines.sorted_by(line => line.at)
}

pub proof fn the_count_ignores_frame_width(plan: Plan, frame_width: FrameWidth) {
  claim count_for(Plan { ..plan, frame_width }) == count_for(plan)
}

fn camera_calls(plan: Plan, tick: Int) -> List<Call> {
  // Before Close, only the ordinary flashes are called.
  claim if tick < plan.shutter.to {
    result.count(call => call.words == "Flash!")
      == plan.flashes.count(flash => flash.at == tick and not flash.is_at_close)
  }

  var calls = List<Call>()
  if plan.is_covered(tick) != plan.is_covered(tick - 1) {
    calls.push(
      if plan.is_covered(tick) { Call(:cover, "Cover.") } else { Call(:expose, "Uncover.") }
    )
  }

  if tick == plan.shutter.from { calls.push(Call(:expose, "Open.")) }
  for flash in plan.flashes {
    if plan.flash_call_tick(flash) == tick { calls.push(Call(:flash, "Flash!")) }
  }

  calls
}

fn stage_calls(plan: Plan, names: [Text], floor: Floor, tick: Int) -> List<Call> {
  proved require tick < plan.shutter.to
  proved require every sitter in plan.sitters { floor.is_ready_for(sitter, plan.shutter.to) }

  var calls = List<Call>()
  for row, sitter in plan.sitters {
    if sitter_call(sitter, names[row], floor, tick) is some(call) { calls.push(call) }
  }

  for row, lamp in plan.lamps {
    before = lamp.glow(tick - 1)
    words = lamp_call(before, lamp.glow(tick)) else continue
    turn: Turn = if before == :off { :start } else { :settle }
    calls.push(Call(turn, "{plan.lamp_name(row)} {words}."))
  }

  calls
}

// Someone who sets off again as they arrive isn't told to hold.
fn sitter_call(sitter: Sitter, name: Str, floor: Floor, tick: Int) -> Call? {
  proved require floor.is_ready_for(sitter, tick + 1)

  index = try sitter.moves.reached(tick)
  if sitter.journey(index + 1)?.from == tick {
    (from, to) = (sitter.moves.value(index).placement, sitter.moves.value(index + 1).placement)
    return Call(:start, "{name}, {directions(sitter, floor, from, to)}.")
  }

  if sitter.journey(index)?.to == tick { Call(:settle, "{name}, hold.") } else { none }
}

// Left and right are the sitter's own, which are the opposite of the camera's.
fn directions(sitter: Sitter, floor: Floor, from: Placement, to: Placement) -> Text {
  proved require if is_in_frame(sitter.holding(to)) { floor.serves(to.x) }

  spec showed = is_in_frame(sitter.holding(from))
  spec shows = is_in_frame(sitter.holding(to))

  // Wherever they'll show, they're told the pose and the facing, unless they showed in it already.
  claim if shows {
    result.contains(to.pose.call) or (showed and from.pose == to.pose)
  }

  claim if shows {
    result.contains(to.facing.call) or (showed and from.facing == to.facing)
  }

  // Wherever they'll show, they're told the mark first, unless they showed on it already.
  claim if shows and not (showed and floor.mark_at(from.x) == floor.mark_at(to.x)) {
    result == "mark {floor.letter_at(to.x)}" or result.starts_with("mark {floor.letter_at(to.x)}, ")
  } else {
    not result.starts_with("mark")
  }

  // Nobody is sent away from a place where they're wanted in the picture.
  claim if shows { not result.starts_with("leave") }

  side = if to.x > from.x { "your left" } else { "your right" }
  is_heading_out = to.x > max(from.x, width) or to.x < min(from.x, 0)
  will_show = is_in_frame(sitter.holding(to))
  if is_heading_out and not will_show { return "leave to {side}" }

  // Someone who's out of the picture may have left with no pose or facing to keep.
  is_entering = will_show and not is_in_frame(sitter.holding(from))
  var parts = List<Text>()
  if is_entering or (will_show and floor.mark_at(to.x) != floor.mark_at(from.x)) {
    parts.push("mark {floor.letter_at(to.x)}")
  } else if to.x != from.x {
    parts.push(side)
  }

  if is_entering or to.pose != from.pose { parts.push(to.pose.call) }
  if is_entering or to.facing != from.facing { parts.push(to.facing.call) }
  words = parts.join(", ")
  prove every part in parts { words.contains(part) }
  words
}

table lamp_call(before: Glow, now: Glow) -> Str? {
  :off              | :front  => "on"
  :off              | :behind => "on, behind"
  :front            | :behind => "behind"
  :behind           | :front  => "in front"
  :front or :behind | :off    => "off"
  _                 | _       => none
}

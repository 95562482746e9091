// The plan's count, and how much of it has been spoken.
import ../plan/count { Line, count_for }
import ../plan/ticks { tick_time, to_duration }
import ./studio
import ./voice { Voice }

// A line that's later than this is never said.
const most_overdue = 2s

pub live lines = count_for(studio.plan)
pub live written_calls = @lines.filter(line => line.is_call and line.at >= 0)

// Whether ordinary play speaks the count. A shoot always does.
pub var is_aloud = false

// The lines up to this time have had their turn, whether or not they were said.
var spoken = to_duration(studio.plan.shutter.to)

pub fn set_aloud(is_wanted: Bool) {
  @is_aloud = is_wanted
  if not is_wanted { Voice.hush() }
}

// A voice that's behind may still be speaking after the playhead has stopped.
pub fn hush() {
  if @is_aloud { Voice.hush() }
}

// A line at this very time is still to be said.
pub fn take_up_at(time: Duration) { @spoken = time - tick_time }

// Says the lines that have come due. If the voice is busy, a call waits its turn, since it mustn't
// be lost, but a number is dropped.
pub fn go_on_to(time: Duration, is_aloud: Bool = true) {
  // The clock runs on past Close, but if Close is put later, the count goes on from the old one.
  since = replace(edit @spoken, min(time, to_duration(studio.plan.shutter.to)))
  if not is_aloud { return }
  for line in @lines {
    is_due = since < line.time() <= time and not is_stale(line, time)
    if is_due and (line.is_call or not Voice.is_speaking()) { Voice.say(line.words) }
  }
}

pub fn has_missed_call(time: Duration) -> Bool {
  @lines.any(line => line.is_call and line.time() > @spoken and is_stale(line, time))
}

fn is_stale(line: Line, time: Duration) -> Bool { time - line.time() > most_overdue }

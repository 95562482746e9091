// The plan's count, and how much of it has been spoken.
import ../plan/count { Line, count_for }
import ../plan/ticks { tick_time, to_duration }
import ./studio
import ./voice { Voice }

// A line that's later than this is never said.
const most_overdue = 2s

pub live lines = count_for(studio.plan)

// Whether ordinary play speaks the count. A shoot always does.
pub var is_aloud = false

// The lines up to this time have had their turn, whether or not they were said.
var spoken = to_duration(studio.plan.shutter.to)

// How many lines have come due by a time. They're in order, and this is asked at every step of
// play.
fn due_by(time: Duration) -> Size { @lines.partition_point(line => line.time() <= time) }

pub fn latest_line(time: Duration) -> Line? { @lines[..due_by(time)].last() }

pub fn latest_call(time: Duration) -> Line? {
  @lines[..due_by(time)].last_where(line => line.is_call)
}

pub fn next_call(time: Duration) -> Line? {
  @lines[due_by(time)..].first_where(line => line.is_call)
}

pub fn set_aloud(is_wanted: Bool) {
  @is_aloud = is_wanted
  if not is_wanted { Voice.hush() }
}

// A voice that's behind may still be speaking after the playhead has stopped.
pub fn hush() {
  if @is_aloud { Voice.hush() }
}

// A line at this very time is still to be said.
pub fn take_up_at(time: Duration) { @spoken = time - tick_time }

// Says the lines that have come due. If the voice is busy, a call waits its turn, since it mustn't
// be lost, but a number is dropped.
pub fn go_on_to(time: Duration, is_aloud: Bool = true) {
  // The clock runs on past Close, but if Close is put later, the count goes on from the old one.
  since = replace(edit @spoken, min(time, to_duration(studio.plan.shutter.to)))
  if not is_aloud { return }
  for index in due_by(since)..due_by(time) {
    line = @lines[index]
    if is_stale(line, time) { continue }
    if line.is_call or not Voice.is_speaking() { Voice.say(line.words) }
  }
}

pub fn has_missed_call(time: Duration) -> Bool {
  next_call(@spoken) is some(call) and is_stale(call, time)
}

fn is_stale(line: Line, time: Duration) -> Bool { time - line.time() > most_overdue }

// Where the playhead is, whether it's moving, and the count that's spoken as it goes.
import ../plan/count { Line, count_for, lead_in }
import ../plan/ticks { Tick, per_second }
import ./stopwatch { Stopwatch }
import ./studio
import ./voice { Voice }

const tick_time = 1s / per_second

// A line that's later than this is never said.
const most_overdue = 2s
pub const lost_time_call = "Stop. The count lost time. Close the shutter."

// It's negative during a shoot's lead-in.
pub var position: Int = studio.plan.shutter.to

// The count has been spoken up to this tick.
var spoken = @position

pub var is_playing = false
pub var counts_aloud = false
pub var is_shooting = false
pub var has_lost_time = false
live is_aloud = @counts_aloud or @is_shooting

// The timeline may have shrunk since the playhead was put there.
pub live playhead: Tick = @position.clamp(0, studio.length)

pub live count = count_for(studio.plan)
pub live written_calls = @count.filter(line => line.is_call and line.at >= 0)
pub live current_line = @count.last_where(line => line.at <= @position)
pub live next_call = @count.first_where(line => line.is_call and line.at > @position)

// A voice that's behind may still be speaking after the playhead has stopped.
pub fn pause() {
  if @is_aloud { Voice.hush() }
  @is_playing = false
}

pub fn seek(tick: Int) {
  pause()
  jump(tick.clamp(0, studio.length))
}

fn jump(tick: Int) { (@position, @spoken) = (tick, tick - 1) }

// Once the shutter has closed there's nothing more to see, so playing starts again from the top.
pub fn play_or_pause() {
  if @is_playing { return pause() }
  if @playhead >= studio.plan.shutter.to { seek(0) }
  play()
}

pub fn count_aloud(is_wanted: Bool) {
  @counts_aloud = is_wanted
  if not is_wanted { Voice.hush() }
}

pub fn start_shoot() {
  pause()
  (@is_shooting, @has_lost_time) = (true, false)
  jump(-lead_in)
  play()
}

pub fn end_shoot() {
  seek(@playhead)
  @is_shooting = false
}

// This goes by the clock, so a slow device skips pictures and keeps time.
action play() {
  restart if running

  @is_playing = true
  speak(tick_time * @position)
  (first, began) = (@position, Stopwatch.read())
  while @position < studio.plan.shutter.to {
    await sleep(tick_time / 2)
    if not @is_playing { return }

    passed = Stopwatch.read() - began
    now = tick_time * first + passed
    if @is_shooting and has_missed_call(now) { return abandon_shoot() }

    @position = min(first + passed / tick_time, studio.plan.shutter.to)
    speak(now)
  }

  @is_playing = false
}

// `now` is the time on the timeline, which runs on past Close though the playhead doesn't.
fn is_stale(line: Line, now: Duration) -> Bool { now - tick_time * line.at > most_overdue }

fn has_missed_call(now: Duration) -> Bool {
  @count.any(line => line.is_call and line.at > @spoken and is_stale(line, now))
}

fn abandon_shoot() {
  pause()
  @has_lost_time = true
  Voice.say(lost_time_call)
}

// Says the lines that have come due. If the voice is busy, a call waits its turn, since it mustn't
// be lost, but a number is dropped.
fn speak(now: Duration) {
  since = replace(edit @spoken, @position)
  if not @is_aloud { return }
  for line in @count {
    is_due = since < line.at <= @position and not is_stale(line, now)
    if is_due and (line.is_call or not Voice.is_speaking()) { Voice.say(line.words) }
  }
}

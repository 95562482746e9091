// Where the playhead is, whether it's moving, and the count that's spoken as it goes.
import ../plan/count { count_for, lead_in }
import ../plan/ticks { Tick, per_second }
import ./studio
import ./voice { Voice }

const tick_time = 1s / per_second

// It's negative during a shoot's lead-in.
pub var position: Int = studio.plan.shutter.to
pub var is_playing = false
pub var is_shooting = false

// The timeline may have shrunk since the playhead was put there.
pub live playhead: Tick = @position.clamp(0, studio.length)

pub live count = count_for(studio.plan)
pub live current_line = @count.last_where(line => line.at <= @position)
pub live next_call = @count.first_where(line => line.is_call and line.at > @position)

pub fn pause() {
  if @is_playing { Voice.hush() }
  @is_playing = false
}

pub fn seek(tick: Int) {
  pause()
  @position = tick.clamp(0, studio.length)
}

// Once the shutter has closed there's nothing more to see, so playing starts again from the top.
pub fn play_or_pause() {
  if @is_playing { return pause() }
  play_from(if @playhead >= studio.plan.shutter.to { 0 } else { @playhead })
}

pub fn start_shoot() {
  pause()
  @is_shooting = true
  play_from(-lead_in)
}

pub fn end_shoot() {
  seek(@playhead)
  @is_shooting = false
}

fn play_from(tick: Int) {
  (@position, @is_playing) = (tick, true)
  speak(tick - 1)
  advance()
}

// This goes by the clock, so a slow device skips pictures and keeps time.
action advance() {
  restart if running

  (first, began) = (@position, Clock.monotonic())
  while @position < studio.plan.shutter.to {
    await sleep(tick_time / 2)
    if not @is_playing { return }

    before = @position
    passed = (Clock.monotonic() - began).ms() / tick_time.ms()
    @position = min(first + passed, studio.plan.shutter.to)
    speak(before)
  }

  @is_playing = false
}

// Says the lines that have come due since a tick. A call waits its turn, since it mustn't be lost,
// but a number is dropped if it would be late.
fn speak(since: Int) {
  if not @is_shooting { return }
  for line in @count {
    is_due = since < line.at <= @position
    if is_due and (line.is_call or not Voice.is_speaking()) { Voice.say(line.words) }
  }
}

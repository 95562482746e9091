// Where the playhead is, and whether it's moving.
import ../plan/ticks { Tick, tick_time, to_duration }
import ./counting
import ./stopwatch { Stopwatch }
import ./studio

// The time on the timeline. It's negative during a shoot's lead-in.
pub var now = to_duration(studio.plan.shutter.to)
pub var is_playing = false

// The timeline may have shrunk since the playhead was put there.
pub live playhead: Tick = (@now / tick_time).clamp(0, studio.length)

live close = to_duration(studio.plan.shutter.to)

pub fn pause() {
  play.stop()
  counting.hush()
  @is_playing = false
}

pub fn seek(tick: Int) { jump(tick.clamp(0, studio.length)) }

// This can go off the timeline, as a shoot's lead-in does.
pub fn jump(tick: Int) {
  pause()
  @now = to_duration(tick)
  counting.take_up_at(@now)
}

// Once the shutter has closed there's nothing more to see, so playing starts again from the top.
pub fn play_or_pause() {
  if @is_playing { return pause() }
  if @playhead >= studio.plan.shutter.to { seek(0) }
  play()
}

action play() {
  restart if running

  _ = await run_to_close(time => {
    counting.go_on_to(time, is_aloud: counting.is_aloud)
    true
  })
}

// Moves the playhead on by the clock, so a slow device skips pictures and keeps time. Before each
// step, `keeps_up` is given the clock's time, which may be past Close, and returns whether to go
// on. Returns false if the playhead was stopped short of Close.
pub fn run_to_close(keeps_up: fn(Duration) -> Bool) -> Bool {
  first = @now.round_down(tick_time)
  @is_playing = keeps_up(first)
  began = Stopwatch.read()
  while @now < @close {
    await sleep(tick_time / 2)
    time = first + (Stopwatch.read() - began)
    @is_playing = @is_playing and keeps_up(time)
    if not @is_playing { return false }

    @now = min(time, @close)
  }

  @is_playing = false
  true
}

// Where the playhead is, and whether it's moving.
import ../plan/ticks { Tick, per_second }
import ./studio

const tick_time = 1s / per_second

var position: Int = studio.plan.shutter.to
pub var is_playing = false

// The timeline may have shrunk since the playhead was put there.
pub live playhead: Tick = @position.clamp(0, studio.length)

pub fn seek(tick: Int) {
  @is_playing = false
  @position = tick.clamp(0, studio.length)
}

// Once the shutter has closed there's nothing more to see, so playing starts again from the top.
pub fn play_or_pause() {
  if not @is_playing and @playhead >= studio.plan.shutter.to { @position = 0 }
  @is_playing = not @is_playing
}

// This goes by the clock, so a slow device skips pictures and keeps time.
task advance {
  run while @is_playing

  (first, began) = (@playhead, Clock.monotonic())
  while @position < studio.plan.shutter.to {
    await sleep(tick_time / 2)
    passed = (Clock.monotonic() - began).ms() / tick_time.ms()
    @position = min(first + passed, studio.plan.shutter.to)
  }

  @is_playing = false
}

// The real shoot, from Call the shoot until its screen is left.
import browser
import tab

import ../plan/count { lead_in }
import ./counting
import ./playback
import ./voice { Voice }

pub const lost_time_call = "Stop. The count lost time. Close the shutter."

// A shoot is called until it's over or has lost time, and its screen stays up until it's left.
pub type Phase = off | calling | over | lost_time

pub var phase = Phase.off
pub live is_on = @phase != :off

pub live current_line = counting.latest_line(playback.now)
pub live next_call = counting.next_call(playback.now)

// Gives a whole shoot from its lead-in, even if one is under way.
pub action start() {
  restart if running

  // The voice may still be behind with the last count.
  if @is_on { Voice.hush() }
  playback.jump(-lead_in)
  @phase = :calling
  has_closed = await playback.run_to_close(time => call_or_give_up(time))
  if @phase == :lost_time { return }

  // Something else can stop the playhead too, such as a file that was slow to open.
  if not has_closed { Voice.hush() }
  @phase = :over
}

// Returns false if a call has been missed, since the rest would then spoil the photograph.
fn call_or_give_up(time: Duration) -> Bool {
  if counting.has_missed_call(time) {
    @phase = :lost_time
    Voice.hush()
    Voice.say(lost_time_call)
    return false
  }

  counting.go_on_to(time)
  true
}

pub fn leave() {
  start.stop()
  Voice.hush()
  playback.seek(playback.playhead)
  @phase = :off
}

// The locks that the browser has granted and not yet let go. The page carries this number in an
// attribute, since a test has no other way to tell that the screen is being kept awake.
pub var wake_locks = 0

// The browser lets go of a lock when the page is hidden, and grants none until it's shown.
live is_in_view = @is_on and tab.visible

// A phone that locked its screen would stop the count. If the browser refuses, the shoot goes on.
task stay_awake {
  while window.supports("WakeLock") {
    await until @is_in_view
    lock: WakeLockSentinel? = await navigator.wake_lock.request() catch _ { none }
    if lock is some(held) {
      @wake_locks += 1
      held.on_release(_ => @wake_locks -= 1, once: true)
    }

    await until not @is_in_view
    if lock is some(held) {
      await held.release() catch _ {}
    }
  }
}

// The screen for the real shoot. It's nearly black, so that it doesn't fog the film.
import browser
import tab
import widgets/dialog

import ../plan/ticks { per_second }
import ../state/playback
import ../state/voice { Voice }

// The locks that the browser has granted and not yet let go. The page carries this number in an
// attribute, since a test has no other way to tell that the screen is being kept awake.
pub var wake_locks = 0

// The browser lets go of a lock when the page is hidden, and grants none until it's shown.
live is_in_view = playback.is_shooting and tab.visible

// A phone that locked its screen would stop the count. If the browser refuses, the shoot goes on.
task stay_awake {
  while window.supports("WakeLock") {
    await until @is_in_view
    lock: WakeLockSentinel? = await navigator.wake_lock.request() catch _ { none }
    if lock is some(held) {
      @wake_locks += 1
      held.on_release(_ => @wake_locks -= 1, once: true)
    }

    await until not @is_in_view
    if lock is some(held) {
      await held.release() catch _ {}
    }
  }
}

pub view Shoot() {
  <dialog.AlertDialog class="shoot" aria-label="The shoot" on.close={playback.end_shoot()}>
    <p id="call" class="call" aria-live="assertive">
      if playback.has_lost_time {
        {playback.lost_time_call}
      } else {
        {playback.current_line?.words else ""}
      }
    </p>
    if not playback.has_lost_time {
      <p id="next-call" class="next">
        if playback.next_call is some(next) {
          "In {(next.at - playback.position).ceil_div(per_second)} s: {next.words}"
        } else {
          "That's the photograph."
        }
      </p>
    }
    <div class="row">
      <button on.click={playback.end_shoot()}>
        if playback.is_playing { "Stop" } else { "Back to the plan" }
      </button>
      <button on.click={playback.start_shoot()}>"Start again"</button>
    </div>
    <NoVoiceNote/>
  </dialog.AlertDialog>
}

pub view NoVoiceNote() {
  var has_voice = true

  // A browser only begins to load its voices when it's first asked for them.
  task look_for_voice {
    while not Voice.is_available() {
      await sleep(1s)
      @has_voice = Voice.is_available()
    }
  }

  if not @has_voice {
    <p role="status">"This browser has no voice, so someone will have to read the count out."</p>
  }
}

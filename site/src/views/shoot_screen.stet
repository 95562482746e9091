// The screen for the real shoot. It's nearly black, so that it doesn't fog the film.
import widgets/dialog

import ../state/playback
import ../state/shoot
import ./no_voice_note { NoVoiceNote }

pub view ShootScreen() {
  <dialog.AlertDialog class="shoot" aria-label="The shoot" on.close={shoot.leave()}>
    <p id="call" class="call" aria-live="assertive">
      if shoot.phase == :lost_time {
        {shoot.lost_time_call}
      } else {
        {shoot.current_line?.words else ""}
      }
    </p>
    if shoot.phase != :lost_time {
      <p id="next-call" class="next">
        if shoot.next_call is some(next) {
          "In {(next.time() - playback.now).round_up(1s).seconds()} s: {next.words}"
        } else {
          "That's the photograph."
        }
      </p>
    }
    <div class="row">
      <button on.click={shoot.leave()}>
        if shoot.phase == :calling { "Stop" } else { "Back to the plan" }
      </button>
      <button on.click={shoot.start()}>"Start again"</button>
    </div>
    <NoVoiceNote/>
  </dialog.AlertDialog>
}

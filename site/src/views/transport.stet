// The row of buttons above the timeline, with the clock and a tally of what the film has.
import icons { Icon }

import ../plan/ticks { to_seconds }
import ../state/editing
import ../state/pictures
import ../state/playback
import ../state/studio

pub view Transport() {
  <div class="transport">
    <button class="icon ghost" aria-label="Back to the start" on.click={playback.seek(0)}>
      <Icon name={icons.skip_back}/>
    </button>
    <button class="primary play" on.click={playback.play_or_pause()}>
      if playback.is_playing {
        <Icon name={icons.pause}/>"Pause"
      } else {
        <Icon name={icons.play}/>"Play"
      }
    </button>
    <p id="clock" class="clock">"{to_seconds(playback.playhead).to_fixed(2)} s"</p>
    <Tally/>
    <div class="row end">
      <button class="small" on.click={editing.add_sitter()}>
        <Icon name={icons.user_round_plus}/>"Add a sitter"
      </button>
      <button class="small" on.click={editing.add_lamp()}>
        <Icon name={icons.flashlight}/>"Add a lamp"
      </button>
    </div>
  </div>
}

view Tally() {
  live seconds = to_seconds(studio.plan.exposed_ticks(pictures.end))
  live caught = studio.plan.flashes.count(flash => studio.plan.has_caught(flash, pictures.end))
  live planned = studio.plan.flashes.size.with_noun("flash", "flashes")

  <p id="tally" class="muted">
    "On the film: {@seconds.to_fixed(2)} s of light, {@caught} of {@planned}"
  </p>
}

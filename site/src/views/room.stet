// The room at the playhead's moment.
import browser

import ../plan/frame { height, width }
import ../state/pictures
import ../state/playback
import ../state/room_drag
import ../state/studio
import ./room_handles { RoomHandles }

pub view Room() {
  live lens = studio.plan.lens(playback.playhead)

  <section class="viewer">
    <header>
      <h2>"The room now"</h2>
      <p class="lens lens-{@lens.name}">{@lens.label}</p>
    </header>
    <div class="picture">
      <canvas
        id="room"
        width={width}
        height={height}
        role="img"
        aria-label="The room"
        on.mount={await pictures.follow_room(element)}
      ></canvas>
      <RoomHandles/>
      if room_drag.is_sketching {
        <p class="picture-note">"Draw the lamp's path here, in one stroke."</p>
      }
    </div>
  </section>
}

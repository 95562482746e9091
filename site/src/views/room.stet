// The room at the playhead's moment.
import browser

import ../plan/frame { height, width }
import ../plan/warnings { warnings_for }
import ../state/pictures
import ../state/playback
import ../state/room_drag
import ../state/studio
import ./remarks { Remarks }
import ./room_handles { RoomHandles }
import ./room_marks { RoomMarks }

pub view Room() {
  live lens = studio.plan.lens(playback.playhead)

  <section class="viewer">
    <header>
      <h2>"The room now"</h2>
      <p class="lens lens-{@lens.name}">{@lens.label}</p>
    </header>
    <div class="picture">
      <canvas
        id="room"
        width={width}
        height={height}
        role="img"
        aria-label="The room"
        on.mount={await pictures.follow_room(element)}
      ></canvas>
      <RoomMarks/>
      <RoomHandles/>
      if room_drag.is_sketching {
        <p class="picture-note">"Draw the lamp's path here, in one stroke."</p>
      }
    </div>
    <Warnings/>
  </section>
}

view Warnings() {
  live warnings = warnings_for(studio.plan)
  live counts: List<Text> = match @warnings.size {
    0 => []
    else => [@warnings.size.with_noun("warning", "warnings")]
  }

  <Remarks label="Warnings" counts={@counts}>
    for i, warning in @warnings key i { <li class="caution">{warning}</li> }
    if studio.plan.sitters.is_empty() {
      <li class="muted">"Nobody is here yet. Add a sitter, and then a flash to catch them."</li>
    } else if @warnings.is_empty() {
      <li class="muted">
        "Drag a sitter or a lamp's points. A dashed path goes behind the sitters."
      </li>
    }
  </Remarks>
}

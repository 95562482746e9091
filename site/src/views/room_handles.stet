// What's drawn over the room, to be dragged. The side panel does the same jobs for a keyboard.
import ../picture/beams { pool_middle, pool_radii }
import ../picture/skeleton { skeleton_of }
import ../plan/frame { height, points_text, width }
import ../plan/lamp { Lamp }
import ../plan/plan { Flash }
import ../plan/sitter { Sitter }
import ../state/playback
import ../state/room_drag
import ../state/studio
import ./swatch { tint_of }

pub view RoomHandles() {
  <svg
    id="room-handles"
    class="overlay"
    class.sketching={room_drag.is_sketching}
    viewBox="0 0 {width} {height}"
    aria-hidden="true"
    on.pointerdown={room_drag.press_room(event)}
    on.pointermove={room_drag.move(event)}
    on.pointerup={room_drag.release(event)}
    on.pointercancel={room_drag.abandon(event)}
  >
    if room_drag.is_sketching {
      <polyline class="sketch" points={points_text(room_drag.sketch)}/>
    } else {
      for row, sitter in studio.plan.sitters key row { <SitterHandle row={row} sitter={sitter}/> }
      for row, lamp in studio.plan.lamps key row { <LampPath row={row} lamp={lamp}/> }
      if studio.selected is some(:flash(index)) {
        <FlashPool index={index} flash={studio.plan.flashes[index]}/>
      }
    }
  </svg>
}

view SitterHandle(row: Int, sitter: Sitter) {
  live body = skeleton_of(sitter.stance(playback.playhead))
  live top = @body.head.y - 104.0
  live is_selected = studio.selected is some(:pose(chosen, _)) and chosen == row

  <rect
    class="sitter"
    class.selected={@is_selected}
    x={@body.hips.x - 120.0}
    y={@top}
    width="240"
    height={F64(height) - @top - 6.0}
    rx="14"
    on.pointerdown={room_drag.press_sitter(event, row)}
  />
}

view LampPath(row: Int, lamp: Lamp) {
  live is_selected = studio.selected is some(:spot(chosen, _)) and chosen == row

  <g class="lamp" class.selected={@is_selected} style.color="{tint_of(lamp.gel.rgb)}">
    for index, key in lamp.path.keys key index {
      <polyline class="way-{key.value.glow.name}" points={points_text(lamp.way_from(index))}/>
    }
    for index, key in lamp.path.keys key index {
      <circle
        class="knob"
        class.selected={studio.selected == :spot(row, index)}
        cx={key.value.x}
        cy={key.value.y}
        r="5"
        on.pointerdown={room_drag.press_item(event, :spot(row, index))}
      />
    }
  </g>
}

view FlashPool(index: Int, flash: Flash) {
  (middle, radii) = (pool_middle(flash), pool_radii(flash))

  <ellipse class="pool" cx={middle.x} cy={middle.y} rx={radii.x} ry={radii.y}/>
  <circle
    class="knob selected"
    cx={middle.x}
    cy={middle.y}
    r="9"
    on.pointerdown={room_drag.press_item(event, :flash(index))}
  />
}

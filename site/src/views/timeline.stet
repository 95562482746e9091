// The timeline, which has a lane for the shutter, the covers, the flashes, and each sitter and
// lamp.
import icons { Icon }

import ../plan/ticks { per_second, time_text }
import ../state/editing
import ../state/playback
import ../state/studio
import ../state/timeline_drag
import ./lanes { CoverLane, FlashLane, LampLane, ShutterLane, SitterLane, Stretch, percent }

pub view Timeline() {
  <section class="timeline" aria-label="Timeline">
    <div class="names">
      <div class="name">"Shutter"</div>
      <LaneName adds="Add a cover" on.add={editing.add_cover()}>"Cover"</LaneName>
      <div class="rows" style.--rows={lanes.flash_row_count}>
        <LaneName adds="Add a flash" on.add={editing.add_flash()}>"Flash"</LaneName>
      </div>
      for row, name in studio.sitter_names key row {
        <LaneName adds="Add a pose for {name}" on.add={editing.add_pose(row)}>
          <button class="plain" on.click={editing.select_sitter(row)}>{name}</button>
        </LaneName>
      }
      for row in 0..studio.plan.lamps.size {
        name = "{studio.plan.lamp_name(row)} lamp"
        <LaneName adds="Add a point for {name}" on.add={editing.add_spot(row)}>
          <button class="plain" on.click={editing.select_lamp(row)}>{name}</button>
        </LaneName>
      }
    </div>
    <Lanes/>
  </section>
}

view LaneName(adds: Str, children: view(), on.add) {
  <div class="name">
    children()
    <button
      class="icon small ghost"
      aria-label={adds}
      data-tip="{adds} at the playhead"
      on.click={on.add()}
    >
      <Icon name={icons.plus}/>
    </button>
  </div>
}

view Lanes() {
  <div
    id="lanes"
    class="lanes"
    on.pointerdown={timeline_drag.press_lanes(event)}
    on.pointermove={timeline_drag.move(event)}
    on.pointerup={timeline_drag.release(event)}
    on.pointercancel={timeline_drag.abandon(event)}
  >
    <input
      class="sr-only"
      type="range"
      aria-label="Playhead"
      aria-valuetext={time_text(playback.playhead)}
      min="0"
      max={studio.length}
      value={playback.playhead}
      on.input={playback.seek(value)}
    />
    <Ruler/>
    <Stretch class="darkness" from={0} to={studio.plan.shutter.from}/>
    for i, cover in studio.plan.covers key i {
      <Stretch class="darkness" from={cover.from} to={cover.to}/>
    }
    <Stretch class="darkness" from={studio.plan.shutter.to} to={studio.length}/>
    <ShutterLane/>
    <CoverLane/>
    <FlashLane/>
    for row, sitter in studio.plan.sitters key row {
      <SitterLane row={row} sitter={sitter} name={studio.sitter_names[row]}/>
    }
    for row, lamp in studio.plan.lamps key row {
      <LampLane row={row} lamp={lamp} name={studio.plan.lamp_name(row)}/>
    }
    <div class="playhead" style.left="{percent(playback.playhead)}%"></div>
  </div>
}

view Ruler() {
  live seconds = studio.length / per_second

  <div class="ruler" class.crowded={@seconds > 30} aria-hidden="true">
    for second in 0..@seconds {
      <span class.fifth={second % 5 == 0} style.left="{percent(second * per_second)}%">
        "{second}"
      </span>
    }
  </div>
}

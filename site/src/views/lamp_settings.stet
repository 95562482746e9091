// The settings of one point on a lamp's path, and of the lamp.
import ../plan/frame { height }
import ../plan/lamp { Fitting, Gel, Glow }
import ../plan/ribbons { Ribbon }
import ../plan/scale { height_text }
import ../state/editing
import ../state/room_drag
import ../state/studio
import ./fields { AcrossSlider, ButtonRow, Choices, Heading, RemoveButton, Slider, TimeSlider }
import ./swatch { Swatch }

pub view LampSettings(row: Int, index: Int) {
  lamp = studio.plan.lamps[row]

  <Heading title="{studio.plan.lamp_name(row)} lamp, point {index + 1} of {lamp.path.keys.size}"/>
  <PathButtons row={row}/>
  <hr/>
  <SpotFields row={row} index={index}/>
  <hr/>
  <Choices
    label="Color"
    options={Gel.all}
    chosen={lamp.gel}
    on.choose={studio.change(it => it.lamps[row].gel = value)}
  >
    view option(gel) { <Swatch name={gel.label} rgb={gel.rgb}/> }
  </Choices>
  <Choices
    label="Kind"
    options={Fitting.all}
    chosen={lamp.fitting}
    on.choose={studio.change(it => it.lamps[row].fitting = value)}
  >
    view option(fitting) { {fitting.label} }
  </Choices>
  <Slider
    label="Brightness"
    shown="{lamp.brightness} of 10"
    amount={lamp.brightness}
    low={1}
    high={10}
    on.slide={studio.preview(it => it.lamps[row].brightness = value)}
  />
  <footer>
    if lamp.path.keys.size > 1 {
      <RemoveButton label="Remove point" on.click={editing.remove_selected()}/>
    }
    <RemoveButton label="Remove lamp" on.click={editing.remove_lamp(row)}/>
  </footer>
}

view PathButtons(row: Int) {
  <ButtonRow label="Trace a path from the playhead">
    for ribbon in Ribbon.all {
      <button class="small" on.click={editing.circle(row, ribbon)}>{ribbon.label}</button>
    }
    <button
      class="small"
      aria-pressed={room_drag.is_sketching}
      on.click={room_drag.start_or_stop_sketch()}
    >
      "By hand"
    </button>
  </ButtonRow>
}

view SpotFields(row: Int, index: Int) {
  spot = studio.plan.lamps[row].path.value(index)

  <Choices
    label="From this point, the lamp is"
    options={Glow.all}
    chosen={spot.glow}
    on.choose={studio.change(it => it.lamps[row].path.value(index).glow = value)}
  >
    view option(glow) { {glow.label} }
  </Choices>
  <TimeSlider label="Gets here at" item={:spot(row, index)}/>
  <AcrossSlider
    label="Place"
    x={spot.x}
    on.slide={studio.preview(it => it.lamps[row].path.value(index).x = value)}
  />
  <Slider
    label="Height"
    shown={height_text(studio.plan.frame_width, F64(spot.y))}
    amount={height - spot.y}
    low={0}
    high={height}
    on.slide={studio.preview(it => it.lamps[row].path.value(index).y = height - value)}
  />
}

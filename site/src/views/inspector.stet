// The settings of whatever is selected, or else of the studio.
import ../plan/edits { Item }
import ../plan/plan { Cloth, room_light_text }
import ../plan/scale { width_text }
import ../state/editing
import ../state/studio
import ./fields {
  AcrossSlider, Choices, Heading, Reading, RemoveButton, Slider, Switch, TextField, TimeSlider,
}
import ./lamp_settings { LampSettings }
import ./sitter_settings { SitterSettings }

pub view Inspector() {
  <div class="inspector" key={studio.selected}>
    match studio.selected {
      none => <StudioSettings/>
      some(:shutter) => <ShutterSettings/>
      some(:cover(index)) => <CoverSettings item={:cover(index)}/>
      some(:flash(index)) => <FlashSettings index={index}/>
      some(:pose(row, index)) => <SitterSettings row={row} index={index}/>
      some(:spot(row, index)) => <LampSettings row={row} index={index}/>
    }
  </div>
}

view StudioSettings() {
  plan = studio.plan

  <header><h2>"The studio"</h2></header>
  <TextField
    label="Title"
    text={plan.title}
    on.write={studio.preview(it => it.title = copy value)}
  />
  <Choices
    label="Backdrop"
    options={Cloth.all}
    chosen={plan.cloth}
    on.choose={studio.change(it => it.cloth = value)}
  >
    view option(cloth) { {cloth.label} }
  </Choices>
  <Slider
    label="Light in the room"
    shown={room_light_text(plan.room_light)}
    amount={plan.room_light}
    low={0}
    high={10}
    on.slide={studio.preview(it => it.room_light = value)}
  />
  <p class="muted">
    "Stray light builds up for as long as the lens is open. It blurs whoever moves, and prints the cloth wherever they aren't."
  </p>
  <Slider
    label="Frame width"
    shown="{plan.frame_width} cm"
    amount={plan.frame_width}
    low={150}
    high={600}
    step={10}
    on.slide={studio.preview(it => it.frame_width = value)}
  />
  <p class="muted">"How wide the picture is where the sitters stand. It sets every distance."</p>
  <hr/>
  <p class="muted">
    "Press Play to watch the photograph build up. Pick anything on the timeline to change it, or press + to add something at the playhead."
  </p>
}

view ShutterSettings() {
  <Heading title="Shutter"/>
  <TimeSlider label="Opens at" item={:shutter} grip={:start}/>
  <TimeSlider label="Closes at" item={:shutter} grip={:end}/>
  <p class="muted">"The shutter opens once. To pause the exposure, cover the lens."</p>
}

view CoverSettings(item: Item) {
  <Heading title="Covered lens"/>
  <TimeSlider label="Cover at" item={item} grip={:start}/>
  <TimeSlider label="Uncover at" item={item} grip={:end}/>
  <p class="muted">"No light gets in, so a sitter can cross the room and leave no blur."</p>
  <footer><RemoveButton label="Remove cover" on.click={editing.remove_selected()}/></footer>
}

view FlashSettings(index: Int) {
  flash = studio.plan.flashes[index]

  <Heading title="Flash"/>
  <Switch
    label="Fire at Close"
    is_on={flash.is_at_close}
    on.flip={editing.fire_at_close(index, value)}
  />
  if flash.is_at_close {
    <Reading label="Fires" shown="at Close"/>
  } else {
    <TimeSlider label="Fires at" item={:flash(index)}/>
  }
  <Slider
    label="Power"
    shown="{flash.power}%"
    amount={flash.power}
    low={10}
    high={200}
    step={5}
    on.slide={studio.preview(it => it.flashes[index].power = value)}
  />
  <AcrossSlider
    label="Aim"
    x={flash.aim}
    step={5}
    on.slide={studio.preview(it => it.flashes[index].aim = value)}
  />
  <Slider
    label="Width"
    shown={width_text(studio.plan.frame_width, 2 * flash.spread)}
    amount={flash.spread}
    low={100}
    high={700}
    step={10}
    on.slide={studio.preview(it => it.flashes[index].spread = value)}
  />
  <p class="muted">
    "A flash prints the cloth wherever it lands. Narrow it to keep the pattern out of the sitter's other place."
  </p>
  <footer><RemoveButton label="Remove flash" on.click={editing.remove_selected()}/></footer>
}

// The settings of one pose, and of the sitter who takes it.
import ../plan/sitter { Dye, Facing, Outfit, Pose }
import ../plan/ticks { per_second, time_text }
import ../state/editing
import ../state/studio
import ../state/timeline_drag { snap }
import ./fields { AcrossSlider, Choices, Heading, RemoveButton, Slider, TextField, TimeSlider }
import ./swatch { Swatch }

pub view SitterSettings(row: Int, index: Int) {
  sitter = studio.plan.sitters[row]

  <Heading title="{studio.sitter_names[row]}, pose {index + 1} of {sitter.moves.keys.size}"/>
  <PoseFields row={row} index={index}/>
  <hr/>
  <TextField
    label="Name"
    text={sitter.name}
    on.write={studio.preview(it => it.sitters[row].name = copy value)}
  />
  <Choices
    label="Clothes"
    options={Outfit.all}
    chosen={sitter.outfit}
    on.choose={studio.change(it => it.sitters[row].outfit = value)}
  >
    view option(outfit) { {outfit.label} }
  </Choices>
  <Choices
    label="Dye"
    options={Dye.all}
    chosen={sitter.dye}
    on.choose={studio.change(it => it.sitters[row].dye = value)}
  >
    view option(dye) { <Swatch name={dye.label} rgb={dye.rgb}/> }
  </Choices>
  <footer>
    if sitter.moves.keys.size > 1 {
      <RemoveButton label="Remove pose" on.click={editing.remove_selected()}/>
    }
    <RemoveButton label="Remove sitter" on.click={editing.remove_sitter(row)}/>
  </footer>
}

view PoseFields(row: Int, index: Int) {
  move = studio.plan.sitters[row].moves.value(index)
  placement = move.placement

  <Choices
    label="Pose"
    options={Pose.all}
    chosen={placement.pose}
    on.choose={studio.change(it => it.sitters[row].moves.value(index).placement.pose = value)}
  >
    view option(pose) { {pose.label} }
  </Choices>
  <Choices
    label="Facing"
    options={Facing.all}
    chosen={placement.facing}
    on.choose={studio.change(it => it.sitters[row].moves.value(index).placement.facing = value)}
  >
    view option(facing) { {facing.label} }
  </Choices>
  <AcrossSlider
    label="Place"
    x={placement.x}
    step={5}
    on.slide={studio.preview(it => it.sitters[row].moves.value(index).placement.x = value)}
  />

  // A sitter is in their first pose from the start.
  if index > 0 {
    <TimeSlider label="Is there by" item={:pose(row, index)}/>
    <Slider
      label="Time to get there"
      shown={time_text(move.travel)}
      amount={move.travel}
      low={snap}
      high={10 * per_second}
      step={snap}
      on.slide={studio.preview(it => it.sitters[row].moves.value(index).travel = value)}
    />
  }
}

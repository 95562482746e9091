// All that a crew needs to set the shoot up, to print or to read on a phone.
import fields
import icons { Icon }
import extra/data_table { Column }
import widgets/dialog

import ../plan/plan { room_light_text }
import ../plan/setup { flash_settings, starts_for, whereabouts }
import ../plan/ticks { time_text }
import ../plan/warnings { warnings_for }
import ../state/studio
import ./call_rows
import ./floor_plan { FloorPlan }
import ./lamp_drawing { LampDrawing }
import ./sheet_photograph { SheetPhotograph }

pub view ShootSheet(on.close) {
  <dialog.Dialog class="shoot-sheet light" aria-label="The shoot sheet" on.close={on.close()}>
    <div class="sheet-buttons on-screen">
      <button class="ghost" on.click={on.close()}>
        <Icon name={icons.arrow_left}/>"Back to the plan"
      </button>
      <button class="primary" on.click={Window.print()}><Icon name={icons.printer}/>"Print"</button>
    </div>
    <article>
      <Overview/>
      <Warnings/>
      <Marks/>
      <Sitters/>
      <Flashes/>
      <Lamps/>
      <Calls/>
    </article>
  </dialog.Dialog>
}

view Overview() {
  plan = studio.plan

  <div class="overview">
    <div>
      <h2>{plan.label()}</h2>
      <dl>
        <div><dt>"Cloth"</dt><dd>{plan.cloth.label}</dd></div>
        <div><dt>"Light in the room"</dt><dd>{room_light_text(plan.room_light)}</dd></div>
        <div><dt>"Frame width"</dt><dd>"{plan.frame_width} cm"</dd></div>
      </dl>
    </div>
    <SheetPhotograph key={plan} plan={plan}/>
  </div>
}

view Warnings() {
  live warnings = warnings_for(studio.plan)

  if @warnings.is_empty() { return }
  <section id="sheet-warnings">
    <h3>"Warnings"</h3>
    <ul>
      for i, warning in @warnings key i { <li>{warning}</li> }
    </ul>
  </section>
}

view Marks() {
  if studio.floor.marks.is_empty() { return }
  <section id="sheet-marks">
    <h3>"Marks on the floor"</h3>
    <p class="note">"Distances go from the frame's middle, as the camera sees it."</p>
    <FloorPlan floor={studio.floor} frame_width={studio.plan.frame_width}/>
  </section>
}

view Sitters() {
  live starts = starts_for(studio.plan)
  live columns = [
    column("name", "Sitter"),
    column("clothes", "Clothes"),
    column("mark", "Starting mark"),
    column("pose", "Pose"),
    column("facing", "Facing"),
  ]
  live table = data_table.table(@starts, start => start.name, @columns, is_paged: false)

  if @starts.is_empty() { return }
  <section id="sheet-sitters">
    <h3>"Sitters"</h3>
    <p class="note">"In a facing, left and right are the sitter's own."</p>
    <WholeTable table={@table} label="Sitters"/>
  </section>
}

view Flashes() {
  live flashes = flash_settings(studio.plan)
  live columns = [
    column("name", "Flash"),
    column("time", "At"),
    column("power", "Power"),
    column("aim", "Aim"),
    column("width", "Width"),
  ]
  live table = data_table.table(@flashes, flash => flash.name, @columns, is_paged: false)

  if @flashes.is_empty() { return }
  <section id="sheet-flashes">
    <h3>"Flashes"</h3>
    <WholeTable table={@table} label="Flashes"/>
  </section>
}

view Lamps() {
  if studio.plan.lamps.is_empty() { return }
  <section id="sheet-lamps">
    <h3>"Lamps"</h3>
    <p class="note">
      "As the camera sees it. A path starts at the ring, and is solid in front of the sitters and dashed behind."
    </p>
    <div class="lamps">
      for row in 0..studio.plan.lamps.size { <div><LampStretches row={row}/></div> }
    </div>
  </section>
}

view LampStretches(row: Int) {
  plan = studio.plan
  lamp = plan.lamps[row]
  stretches = lamp.stretches(plan.shutter.to)

  <h4>
    <b>"{plan.lamp_name(row)}."</b>" {lamp.fitting.label}. Brightness {lamp.brightness} of 10."
  </h4>
  if stretches.is_empty() { <p>"It isn't lit before Close."</p> }
  <div class="stretches">
    for stretch in stretches key stretch.from {
      <figure>
        <figcaption>
          <p>"On at {whereabouts(lamp, stretch.from, plan.frame_width)}"</p>
          <p>"Off at {whereabouts(lamp, stretch.to, plan.frame_width)}"</p>
        </figcaption>
        <LampDrawing
          label="{plan.lamp_name(row)}'s path from {time_text(stretch.from)}"
          lamp={lamp}
          stretch={stretch}
          stances={plan.stances(stretch.from)}
        />
      </figure>
    }
  </div>
}

view Calls() {
  live columns = [column("time", "At"), column("words", "Say")]
  live table = data_table.table(call_rows.rows, row => row.time, @columns, is_paged: false)

  <section id="sheet-calls">
    <h3>"The count"</h3>
    <p class="note">"In a call, left and right are the sitter's own."</p>
    <WholeTable table={@table} label="The count" cards={false}/>
  </section>
}

fn column(field: Str, label: Str) -> Column {
  data_table.column(field, label, sortable: false, cell_class: "wrap")
}

// Left to itself, a table draws only the rows that are in view.
view WholeTable<T: fields.Fields + Owned + Copy>(
  table: data_table.table<T>,
  label: Str,
  cards: Bool = true,
) {
  <data_table.Table class="sheet-table" table={table} label={label} cards={cards}>
    view body() {
      for index, row in table.page key row.id {
        <data_table.TableRow table={table} index={index} row={row}/>
      }
    }
  </data_table.Table>
}

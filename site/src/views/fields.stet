// The controls that the settings and the switches are made of.
import icons { Icon }

import ../plan/edits { Grip, Item, retime, time_of }
import ../plan/frame { width, wings }
import ../plan/scale { distance_text }
import ../plan/ticks { time_text }
import ../state/playback
import ../state/studio
import ../state/timeline_drag { snap }

pub view Heading(title: Str) {
  <header>
    <h2>{title}</h2>
    <button class="small ghost" on.click={studio.select(none)}>"Done"</button>
  </header>
}

// The plan follows the slider as it moves, and the whole slide is one step for Undo.
pub view Slider(
  label: Str,
  shown: Str,
  amount: Int,
  low: Int,
  high: Int,
  step: Int = 1,
  on.slide: Int,
) {
  <label class="slider">
    <span>{label}</span>
    <span class="reading" aria-hidden="true">{shown}</span>
    <input
      type="range"
      aria-label={label}
      aria-valuetext={shown}
      min={low}
      max={high}
      step={step}
      value={amount}
      on.input={
        studio.begin(:in_field(label))
        on.slide(value)
      }
      on.change={studio.finish(:in_field(label))}
      on.blur={studio.finish(:in_field(label))}
    />
  </label>
}

// A place across the room, which goes as far into the wings as dragging does.
pub view AcrossSlider(label: Str, x: Int, step: Int = 1, on.slide: Int) {
  <Slider
    label={label}
    shown={distance_text(studio.plan.frame_width, F64(x))}
    amount={x}
    low={-wings}
    high={width + wings}
    step={step}
    on.slide={on.slide(value)}
  />
}

pub view TimeSlider(label: Str, item: Item, grip: Grip = :whole) {
  live tick = time_of(studio.plan, item, grip: grip)

  fn slide(wanted: Int) {
    studio.preview(it => retime(edit it, item, grip, wanted))
    playback.seek(@tick)
  }

  <Slider
    label={label}
    shown={time_text(@tick)}
    amount={@tick}
    low={0}
    high={studio.length}
    step={snap}
    on.slide={slide(value)}
  />
}

// Stands in for a slider whose amount is set by something else.
pub view Reading(label: Str, shown: Str) {
  <p class="fixed"><span>{label}</span>" "<span class="reading">{shown}</span></p>
}

pub view Switch(label: Str, is_on: Bool, on.flip: Bool, ...label) {
  <label ...>
    <input type="checkbox" role="switch" checked={is_on} on.change={on.flip(checked)}/>
    {label}
  </label>
}

pub view TextField(label: Str, text: Str, on.write: Text) {
  <label>
    {label}
    <input
      maxlength="40"
      autocomplete="off"
      value={text}
      on.input={
        studio.begin(:in_field(label))
        on.write(value)
      }
      on.change={studio.finish(:in_field(label))}
    />
  </label>
}

// A row of buttons, of which one is pressed.
pub view Choices<T: Copy + Equal + Owned>(
  label: Str,
  options: [T],
  chosen: T,
  option: view(T),
  on.choose: T,
) {
  <ButtonRow label={label}>
    for i, choice in options key i {
      <button class="small" aria-pressed={choice == chosen} on.click={on.choose(choice)}>
        option(choice)
      </button>
    }
  </ButtonRow>
}

pub view ButtonRow(label: Str, children: view()) {
  <div role="group" aria-label={label}>
    <p class="legend" aria-hidden="true">{label}</p>
    <div class="choices">children()</div>
  </div>
}

pub view RemoveButton(label: Str, ...button) {
  <button ... class="small"><Icon name={icons.trash_2}/>{label}</button>
}

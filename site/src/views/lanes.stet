// What's drawn in each lane of the timeline.
import icons { Icon }

import ../plan/edits { Grip, Item }
import ../plan/lamp { Lamp }
import ../plan/plan { Plan }
import ../plan/sitter { Sitter }
import ../plan/ticks { Span, time_text }
import ../state/studio
import ../state/timeline_drag
import ./swatch { Tinted }

// How far along the timeline a tick is.
pub fn percent(tick: Int) -> F64 { 100.0 * F64(min(tick, studio.length)) / F64(studio.length) }

pub view ShutterLane() {
  <div class="lane shutter">
    <Bar
      item={:shutter}
      span={studio.plan.shutter}
      title="Open"
      start="Shutter opens"
      end="Shutter closes"
    />
  </div>
}

pub view CoverLane() {
  <div class="lane cover">
    for index, cover in studio.plan.covers key index {
      <Bar item={:cover(index)} span={cover} title="Covered" start="Cover" end="Uncover"/>
    }
  </div>
}

// Flashes at Close can't be dragged apart, so they go one below another in the lane. They begin on
// its second row if an ordinary flash is at that moment too.
fn rows_for(plan: Plan) -> List<Int> {
  is_taken = plan.flashes.any(flash => not flash.is_at_close and flash.at == plan.shutter.to)
  var rows = List<Int>(), next = if is_taken { 1 } else { 0 }
  for flash in plan.flashes {
    rows.push(if flash.is_at_close { next } else { 0 })
    if flash.is_at_close { next += 1 }
  }

  rows
}

live flash_rows = rows_for(studio.plan)
pub live flash_row_count = (@flash_rows.max() else 0) + 1

pub view FlashLane() {
  <div class="lane flash" style.--rows={@flash_row_count}>
    for index, flash in studio.plan.flashes key index {
      is_lost = studio.plan.loses(flash)
      <Handle
        class="bolt"
        class.lost={is_lost}
        class.at-close={flash.is_at_close}
        style.--row={@flash_rows[index]}
        item={:flash(index)}
        at={studio.plan.flash_call_tick(flash)}
        name={if is_lost { "Lost flash" } else { "Flash" }}
      >
        <Icon name={if is_lost { icons.zap_off } else { icons.zap }}/>
      </Handle>
    }
  </div>
}

pub view SitterLane(row: Int, sitter: Sitter, name: Str) {
  <Tinted class="lane" rgb={sitter.dye.rgb}>
    for index, key in sitter.moves.keys key index {
      pose = key.value.placement.pose.label
      held_until =
        sitter.journey(index + 1)?.from else sitter.moves.keys.get(index + 1)?.at else studio.length
      if sitter.journey(index) is some(journey) {
        <Stretch class="journey" from={journey.from} to={journey.to}/>
      }
      <Stretch class="held" from={key.at} to={held_until} label={pose}/>
    }
    for index, key in sitter.moves.keys key index {
      <Handle class="diamond" item={:pose(row, index)} at={key.at} name="{name}'s pose"/>
    }
  </Tinted>
}

pub view LampLane(row: Int, lamp: Lamp, name: Str) {
  <Tinted class="lane" rgb={lamp.gel.rgb}>
    for index, key in lamp.path.keys key index {
      <Stretch
        class="glow glow-{key.value.glow.name}"
        from={key.at}
        to={lamp.path.keys.get(index + 1)?.at else studio.length}
      />
    }
    for index, key in lamp.path.keys key index {
      <Handle
        class="dot dot-{key.value.glow.name}"
        item={:spot(row, index)}
        at={key.at}
        name="{name} lamp"
      />
    }
  </Tinted>
}

// A box that covers a time on the timeline.
pub view Stretch(from: Int, to: Int, label: Str = "", ...div) {
  <div ... style.left="{percent(from)}%" style.width="{percent(to) - percent(from)}%">{label}</div>
}

view Bar(item: Item, span: Span, title: Str, start: Str, end: Str) {
  <Handle
    class="bar"
    item={item}
    at={span.from}
    name="{title} for {time_text(span.length())}"
    style.width="{percent(span.to) - percent(span.from)}%"
  >
    <span><span class="bar-title">"{title} for "</span>{time_text(span.length())}</span>
  </Handle>
  <Handle class="edge" item={item} grip={:start} at={span.from} name={start}/>
  <Handle class="edge" item={item} grip={:end} at={span.to} name={end}/>
}

// Something to select, drag or nudge. A click with no count came from a key or a screen reader.
view Handle(
  item: Item,
  at: Int,
  name: Str,
  grip: Grip = :whole,
  children: view() = view() {},
  ...button,
) {
  <button
    ...
    class="plain handle"
    aria-label="{name} at {time_text(at)}"
    aria-current={studio.selected == item}
    style.left="{percent(at)}%"
    on.pointerdown={timeline_drag.press_item(event, item, grip)}
    on.click={if event.click_count == 0 { timeline_drag.pick(item, grip: grip) }}
    on.keydown={timeline_drag.nudge(event, item, grip)}
  >
    children()
  </button>
}

// What the shoot sheet tells the crew to set up.
import fields

import ../picture/stage { is_in_frame }
import ./floor { Floor }
import ./lamp { Lamp }
import ./plan { Flash, Plan }
import ./scale { FrameWidth, distance_text, height_text, side_of, width_text }
import ./sitter { Sitter }
import ./ticks { time_text }

// The pose and the facing are in the count's words.
pub data Start { name: Text, clothes: Text, mark: Text, pose: Text, facing: Text }

pub Start is fields.Fields

pub fn starts_for(plan: Plan) -> List<Start> {
  (names, floor) = (plan.sitter_names(), Floor(plan))
  List.filled_by(names.size, row => start_of(plan.sitters[row], names[row], floor))
}

fn start_of(sitter: Sitter, name: Str, floor: Floor) -> Start {
  proved require floor.is_ready_for(sitter, 0)

  // It's how the preview has them at the start.
  spec stance = sitter.stance(0)
  claim result.pose == stance.to.pose.call and result.facing == stance.to.facing.call
  claim if is_in_frame(stance) { result.mark == floor.letter_at(stance.to.x) }

  first = sitter.moves.value(0).placement
  mark: Text = if is_in_frame(sitter.holding(first)) {
    floor.letter_at(first.x)
  } else {
    "out of frame, {side_of(F64(first.x))}"
  }

  clothes = "{sitter.outfit.label}, {sitter.dye.label.lower_ascii()}"
  Start { name, clothes, mark, pose: first.pose.call, facing: first.facing.call }
}

pub data FlashSetting { name: Text, time: Text, power: Text, aim: Text, width: Text }

pub FlashSetting is fields.Fields

// The sort is stable, so flashes that tie stay in the order that they were added.
fn in_firing_order(plan: Plan) -> List<Flash> {
  claim is_permutation(result, plan.flashes)

  // A flash at Close comes after the ordinary ones that are before Close, and ahead of the rest.
  claim every place, closing in result {
    every other, flash in result {
      if closing.is_at_close and not flash.is_at_close {
        (other < place) == (flash.at < plan.shutter.to)
      }
    }
  }

  plan.flashes.sorted_by(flash => (plan.flash_call_tick(flash), not flash.is_at_close))
}

pub fn flash_settings(plan: Plan) -> List<FlashSetting> {
  claim result.size == plan.flashes.size
  claim every index, flash in in_firing_order(plan) {
    if flash.is_at_close { result[index].time == "at Close" }
  }

  flashes = in_firing_order(plan)
  List.filled_by(flashes.size, index => {
    flash = flashes[index]
    fate = if plan.loses(flash) { ", lost" } else { "" }
    FlashSetting {
      name: "Flash {index + 1}{fate}",
      time: if flash.is_at_close { "at Close" } else { time_text(flash.at) },
      power: "{flash.power}%",
      aim: distance_text(plan.frame_width, F64(flash.aim)),
      width: width_text(plan.frame_width, 2 * flash.spread),
    }
  })
}

// When and where, as in "3 s (121 cm left, 12 cm up)".
pub fn whereabouts(lamp: Lamp, tick: Int, frame_width: FrameWidth) -> Text {
  point = lamp.position(tick)
  "{time_text(tick)} ({distance_text(frame_width, point.x)}, {height_text(frame_width, point.y)})"
}

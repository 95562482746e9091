// The things in a plan that probably won't come out as the photographer means them to.
import ./count { count_for }
import ./plan { Plan }
import ./ticks { time_text }

pub fn warnings_for(plan: Plan) -> List<Text> {
  lost_flashes(plan) + wasted_lamps(plan) + rushed_calls(plan)
}

fn lost_flashes(plan: Plan) -> List<Text> {
  plan.flashes.filter_map(flash => {
    reason = match plan.lens(plan.flash_light_tick(flash)) {
      :open => return none
      :closed => "the shutter is closed"
      :covered => "the lens is covered"
    }

    moment: Text = if flash.is_at_close { "Close" } else { time_text(flash.at) }
    "The flash at {moment} is lost, since {reason}."
  })
}

fn wasted_lamps(plan: Plan) -> List<Text> {
  var warnings = List<Text>()
  for row, lamp in plan.lamps {
    (name, end) = (plan.lamp_name(row), lamp.path.end())
    var lost = 0
    for tick in 0..end {
      if lamp.glow(tick) != :off and not plan.is_exposing(tick) { lost += 1 }
    }

    if lost > 0 {
      warnings.push("{name} is lit for {time_text(lost)} while no light gets in.")
    }

    if lamp.glow(end) != :off and end < plan.shutter.to {
      warnings.push("{name} is left on at {time_text(end)}, and may burn a bright spot.")
    }
  }

  warnings
}

// Only the first is given, since one late call makes those after it late too.
fn rushed_calls(plan: Plan) -> List<Text> {
  calls = count_for(plan).filter(line => line.is_call)
  for index in 1..calls.size {
    (call, next) = (calls[index - 1], calls[index])
    if call.end() > next.at {
      return ["There's no time to say “{call.words}” before {time_text(next.at)}."]
    }
  }

  []
}

// The last few plans that others have replaced, so that looking at one never destroys another.
import json { Json }

import ./examples { Example }
import ./plan { Plan }

const shelf_size = 5

// The newest is first.
pub data Shelf { plans: List<Plan> = [] }

pub Shelf is Json

// An untouched example can always be had again.
pub fn needs_keeping(plan: Plan, replacement: Plan) -> Bool {
  plan != replacement and Example.all.all(example => example.plan() != plan)
}

pub fn Shelf.put(edit self, plan: Plan) {
  claim 1 <= @plans.size <= 5 and @plans[0] == plan and not @plans[1..].has(plan)

  // No plan is pushed off until there are five newer ones.
  claim every index, earlier in old @plans { index >= 4 or @plans.has(earlier) }

  @plans.retain(other => other != plan)
  @plans.insert(0, plan)
  @plans.truncate(shelf_size)
}

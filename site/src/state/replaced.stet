// The plans that Start from and Open have replaced, which every tab shares.
import storage

import ../plan/plan { Plan }
import ../plan/shelf { Shelf }

live shelf = storage.slot("shelf", Shelf {}, shows_notice: false)

pub live plans = @shelf.value.plans

// Returns false if the browser refused, so that the plan won't outlast a reload.
pub fn keep(plan: Plan) -> Bool {
  @shelf.change(it => it.put(plan))
  not @shelf.has_failed
}

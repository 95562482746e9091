// The plan that's being worked on.
import ../plan/examples

pub var plan = examples.Example.twice_over.plan()
pub live length = @plan.length()

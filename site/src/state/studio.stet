// The plan that's being worked on.
import ../plan/examples

pub var plan = examples.twice_over()

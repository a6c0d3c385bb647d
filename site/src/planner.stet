// The plan that's on the page.
import ./rules/clashes
import ./sample

pub live plan = sample.week
pub live found = clashes.find(@plan.cars)

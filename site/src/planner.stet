// The plan that's on the page.
import ./sample

pub live plan = sample.week

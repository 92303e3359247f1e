// A straight line through the readings that climb to a curve's top, so that a steady soaking takes
// one curve. Heights are in steps times `whole`, without the wobble.

import ./curve { Steps }
import ./decay { whole }

pub data Ramp {
  // The line's height at the curve's first reading, and at its top. The top's own reading needn't
  // be on it.
  from: Steps = 0,
  to: Steps = 0,

  // Either all of its readings are waterings, or none is.
  are_waterings: Bool = false,
}

// A slope is in these parts of a step for each reading. This is part of the format.
const parts_per_step = 64
const part_height = whole / parts_per_step

fn Ramp.slope(self, count: Int) -> Int {
  require count > 0

  (Int(@to) - Int(@from)) * parts_per_step / count
}

// Returns the height at one of its `count` readings.
pub fn Ramp.height_at(self, at: u32, count: u32) -> Int {
  require at < count

  Int(@from) * whole + @slope(count) * Int(at) * part_height
}

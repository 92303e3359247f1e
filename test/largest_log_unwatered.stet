// Fills the largest log with noise that's never a watering, so that all of it counts as drying.

import random
import soilcurve { BedLog, Settings }
import ./support/largest

fn main() {
  settings = Settings { ..largest.exact, watering_threshold: 65535 }
  var log = BedLog<soilcurve.max_capacity>.new(settings), rng = random.new(1)
  for time in 0..u32.max_value() {
    log.record(u32(time), u16(rng.below(65536))) catch :full { break }
  }

  if not log.is_full() { panic("it had room") }
  if log.history().half_lives().drying is none { panic("noise does fall") }
}

import soilcurve { Settings }
import ./support/largest

fn main() {
  largest.check(
    Settings { ..largest.exact, soak_step: 8 },
    soilcurve.max_reading_size_with_soak_step,
  )
}

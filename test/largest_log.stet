import soilcurve
import ./support/largest

fn main() { largest.check(largest.exact, soilcurve.max_reading_size) }

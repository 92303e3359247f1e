// The time from one reading to the next, in seconds.
pub type Interval = u32 where it > 0

// Times are in seconds, on any clock. Moisture is in the sensor's own units, and higher is wetter.
pub data Settings {
  // When the first reading is due. The others are due each `interval` after it.
  start: u32,
  interval: Interval,

  // The most that a reproduced reading may differ from the real one. 0 loses nothing.
  tolerance: u16,

  // A reading that's more than this above the one before it is a watering.
  watering_threshold: u16,

  // About what dry soil reads. Drying curves level off here, and half-lives are measured from here.
  // Readings may go below it.
  dry: u16 = 0,

  // For water that takes several readings to soak in. A reading that's more than this above the one
  // before it climbs. With none, or one above the watering threshold, the threshold stands in.
  soak_step: u16? = none,
}

internal fn Settings.has_soak_step(self) -> Bool { @soak_step is not none }

// Whether a rise makes a watering, from one reading to the next, or a soaking, from foot to top.
internal fn Settings.passes_threshold(self, from: u16, to: u16) -> Bool {
  Int(to) - Int(from) > @watering_threshold
}

internal fn Settings.climbs(self, from: u16, to: u16) -> Bool {
  Int(to) - Int(from) > min(@soak_step else @watering_threshold, @watering_threshold)
}

// Whether a difference between two stored readings has to be real. Each may be out by the
// tolerance, so it takes more than twice that.
internal fn Settings.is_clear_difference(self, units: Int) -> Bool { units > 2 * Int(@tolerance) }

// Whether a reading is due at exactly this time.
internal fn Settings.is_due(self, time: u32) -> Bool {
  @start <= time and (time - @start) % @interval == 0
}

// The same, for a time that may be past the end of the clock.
internal spec fn Settings.has_slot(self, time: Int) -> Bool {
  @start <= time and (time - @start) % @interval == 0
}

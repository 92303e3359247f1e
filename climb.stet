// What a log with a soak step keeps of the climb that it's in, so that a restart doesn't lose it.

import ./bed { Bed }
import ./curve { Curve, Reading }
import ./ramp { Slack }
import ./settings { Settings }
import ./soaking_spec

// A log with no soak step or no readings has just the defaults.
pub data Climb {
  // The latest reading that didn't climb, exactly.
  foot: Reading = Reading { time: 0, moisture: 0 },

  // That of the last curve's ramp, if it can still grow.
  slack: Slack = Slack {},
}

pub fn Climb.from_foot(settings: Settings, foot: Reading) -> Climb {
  if settings.has_soak_step() { Climb { foot } } else { Climb {} }
}

// Returns the foot that the next reading has if it climbs.
pub fn Climb.next_foot(self, settings: Settings, last: Curve, last_moisture: u16) -> Reading {
  if settings.has_soak_step() { return @foot }

  // One step passes the threshold here, so the last reading's moisture does as well as the foot's.
  Reading { time: last.next_foot(), moisture: last_moisture }
}

// Whether a logger could have this, once the bed has learned from all its curves.
pub fn Climb.suits(self, settings: Settings, bed: Bed, last_moisture: u16) -> Bool {
  last = bed.last else return self == Climb {}
  if not settings.has_soak_step() { return self == Climb {} }
  settings.is_due(@foot.time)
    and bed.allows_foot(@foot.time)
    and @foot.moisture <= last_moisture
    and last.ends_in_soaking() == settings.passes_threshold(@foot.moisture, last_moisture)
}

// Whether it has the foot of the climb that these readings end in. `last` is their last curve.
pub spec fn Climb.is_after(self, settings: Settings, last: Curve, taken: [Reading]) -> Bool {
  if taken.size == 0 { return false }
  foot = taken[soaking_spec.foot_of(settings, taken)]
  last.ends_in_soaking() == soaking_spec.is_soaking(settings, taken)
    and if settings.has_soak_step() { @foot == foot } else { last.next_foot() == foot.time }
}

// That's the foot's time in 4 bytes and its moisture in 2, and then the slack below and above.
pub const saved_size = 8

pub fn Climb.saved(self) -> [u8; saved_size] {
  claim Climb.from_saved(result) == self

  var bytes = [u8(0); saved_size]
  bytes.store_be32(0, @foot.time)
  bytes.store_be16(4, @foot.moisture)
  (bytes[6], bytes[7]) = (@slack.below, @slack.above)
  bytes
}

pub fn Climb.from_saved(bytes: [u8]) -> Climb {
  require bytes.size == saved_size

  Climb {
    foot: Reading { time: bytes.load_be32(0), moisture: bytes.load_be16(4) },
    slack: Slack { below: bytes[6], above: bytes[7] },
  }
}

// A straight line through the readings that climb to a curve's top, so that a steady soaking takes
// one curve. Heights are in steps times `whole`, without the wobble.

import ./curve { Band, Curve, Reading, Steps, band_height, water_in_band_is_near }
import ./decay { whole }
import ./settings { Settings }

part proofs/ramp

pub data Ramp {
  // The line's height at the curve's first reading, and at its top. The top's own reading needn't
  // be on it.
  from: Steps = 0,
  to: Steps = 0,

  // Whether its readings are waterings, and a bit for each of the first few that's an exception.
  // With those, a soak whose steps are about the threshold doesn't need a curve for each.
  are_waterings: Bool = false,
  exceptions: u16 = 0,
}

const max_exceptions = 16

// Each reading is higher than the last, so no climb has more.
pub const max_count = 65535

pub fn Ramp.is_watering_at(self, at: Size) -> Bool {
  @are_waterings != (at < max_exceptions and (@exceptions >> at) % 2 == 1)
}

pub fn Ramp.may_have_waterings(self) -> Bool { @are_waterings or @exceptions != 0 }

// Returns none if that would be an exception, and it's too far along for one.
fn Ramp.with_reading(self, at: Size, is_watering: Bool) -> Ramp? {
  claim if result is some(ramp) {
    ramp.is_watering_at(at) == is_watering
      and identical(ramp, Ramp { ..self, exceptions: ramp.exceptions })
      and every earlier in 0..at { ramp.is_watering_at(earlier) == @is_watering_at(earlier) }
  }

  if @is_watering_at(at) == is_watering { return self }
  if at >= max_exceptions { return none }
  Ramp { ..self, exceptions: @exceptions ^ (u16(1) << at) }
}

// A slope is in these parts of a step for each reading. This is part of the format.
const parts_per_step = 64
const part_height = whole / parts_per_step

fn Ramp.slope(self, count: Int) -> Int {
  require count > 0

  (Int(@to) - Int(@from)) * parts_per_step / count
}

// Returns the height at one of its `count` readings.
pub fn Ramp.height_at(self, at: u32, count: u32) -> Int {
  require at < count
  claim -(1 << 34) <= result <= 1 << 34

  Int(@from) * whole + @slope(count) * Int(at) * part_height
}

// How far a ramp's slope may fall or rise, and still match all of its readings. With this, a ramp
// can grow without keeping them.
pub data Slack { below: u8 = 0, above: u8 = 0 }

// Whether a reading that the log took agrees with what's known of its last curve, so that it would
// still be reproduced if the ramp grew.
pub spec fn Slack.keeps(
  self,
  settings: Settings,
  curve: Curve,
  last_moisture: u16,
  reading: Reading,
) -> Bool {
  opaque

  if reading.time > curve.end { return false }
  if reading.time < curve.start or curve.top < curve.end { return true }
  if reading.time == curve.top { return reading.moisture == last_moisture }
  reading.time + settings.interval <= curve.top and @matches(settings, curve, reading)
}

// Whether the ramp matches one of its readings, at the least slope and at the greatest.
spec fn Slack.matches(self, settings: Settings, curve: Curve, reading: Reading) -> Bool {
  require curve.start <= reading.time < curve.top

  at = (reading.time - curve.start) / settings.interval
  slope = curve.ramp.slope(curve.ramp_count(settings))
  band = curve.band_for(settings, reading.time, reading.moisture)
  is_in(band, curve.ramp.from, slope - @below, at)
    and is_in(band, curve.ramp.from, slope + @above, at)
}

spec fn is_in(band: Band, from: Steps, slope: Int, at: Int) -> Bool {
  band.bottom <= from * whole + slope * at * part_height < band.bottom + band_height
}

pub data Growing { ramp: Ramp, slack: Slack }

// Whether `longer` is `curve` with this ramp, and a top that's one reading later.
pub spec fn Growing.makes(self, settings: Settings, curve: Curve, longer: Curve) -> Bool {
  settings.is_due(curve.start)
    and settings.is_due(curve.top)
    and curve.top == curve.end
    and longer.start == curve.start
    and longer.top == longer.end == curve.top + settings.interval
    and longer.ramp == @ramp
    and longer.wobble == curve.wobble
}

// Whether this ramp keeps the waterings of `curve`, and only has slopes that match both the old
// ramp's readings and the old top's.
pub spec fn Growing.follows(
  self,
  settings: Settings,
  curve: Curve,
  slack: Slack,
  top_moisture: u16,
) -> Bool {
  count = curve.ramp_count(settings)
  top = curve.band_for(settings, curve.top, top_moisture)
  (least, most) = (@ramp.slope(count + 1) - @slack.below, @ramp.slope(count + 1) + @slack.above)
  count < max_count
    and (every at in 0..count + 1 {
      @ramp.is_watering_at(at) == curve.is_watering_at(settings, at)
    })
    and is_in(top, @ramp.from, least, count)
    and is_in(top, @ramp.from, most, count)
    and (count == 0 or @ramp.from == curve.ramp.from)
    and (count <= 1
      or (curve.ramp.slope(count) - slack.below <= least
        and most <= curve.ramp.slope(count) + slack.above))
}

// Returns a ramp that also has the reading at this curve's top, or none if no line matches them
// all. It ends as near as it can to the next top, since that's cheapest to store.
pub fn grown(
  settings: Settings,
  curve: Curve,
  slack: Slack,
  top_moisture: u16,
  next: Reading,
) -> Growing? {
  claim if result is some(grown) { grown.follows(settings, curve, slack, top_moisture) }
  claim if result is some(grown) and grown.ramp.may_have_waterings() {
    curve.is_watering or curve.ramp.may_have_waterings()
  }

  top = curve.band_for(settings, curve.top, top_moisture)
  next_top = curve.band_for(settings, next.time, next.moisture)
  (ramp, count) = (curve.ramp, Int(curve.ramp_count(settings)))
  if count == 0 {
    first = Ramp {
      from: Steps(top.middle_step()),
      to: Steps(next_top.middle_step()),
      are_waterings: curve.is_watering,
    }

    return Growing { ramp: first, slack: Slack {} }
  }

  if count >= max_count { return none }
  marked = try ramp.with_reading(count, curve.is_watering)
  var slopes = Slopes.through(top, ramp.from, count)

  // Any slope matches a ramp's first reading.
  if count > 1 {
    slopes.least = max(slopes.least, ramp.slope(count) - Int(slack.below))
    slopes.most = min(slopes.most, ramp.slope(count) + Int(slack.above))
  }

  slopes.nearest(marked, count + 1, next_top.middle_step())
}

// These two are included.
data Slopes { least: Slope, most: Slope }

type Slope = Int where -(1 << 28) <= it <= 1 << 28

// Returns the slopes of the lines that are in this band at the reading `at`.
fn Slopes.through(band: Band, from: Steps, at: Int) -> Slopes {
  require 0 < at <= max_count
  claim every slope in result.least..=result.most { is_in(band, from, slope, at) }

  bottom = band.bottom - Int(from) * whole
  Slopes {
    least: bottom.ceil_div(at * part_height),
    most: (bottom + band_height - 1).floor_div(at * part_height),
  }
}

// Gives a ramp of `count` readings one of these slopes, so that it ends nearest to `wanted`.
fn Slopes.nearest(self, ramp: Ramp, count: Int, wanted: Int) -> Growing? {
  require 0 < count <= max_count
  claim if result is some(grown) {
    identical(grown.ramp, Ramp { ..ramp, to: grown.ramp.to })
      and @least <= grown.ramp.slope(count) - grown.slack.below
      and grown.ramp.slope(count) + grown.slack.above <= @most
  }

  lowest = Int(ramp.from) + (@least * count).ceil_div(parts_per_step)
  highest = Int(ramp.from) + (@most * count).floor_div(parts_per_step)
  if lowest > highest { return none }
  aimed = Ramp { ..ramp, to: try Steps.of(wanted.clamp(lowest, highest)) }
  slope = aimed.slope(count)
  Growing {
    ramp: aimed,
    slack: Slack { below: u8(min(slope - @least, 255)), above: u8(min(@most - slope, 255)) },
  }
}

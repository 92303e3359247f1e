// A straight line through the readings that climb to a curve's top, so that a steady soaking takes
// one curve. Heights are in steps times `whole`, without the wobble.

import ./curve { Curve, Reading, Steps, band_height }
import ./decay { whole }
import ./settings { Settings }

pub data Ramp {
  // The line's height at the curve's first reading, and at its top. The top's own reading needn't
  // be on it.
  from: Steps = 0,
  to: Steps = 0,

  // Whether its readings are waterings, and a bit for each of the first few that's an exception.
  // With those, a soak whose steps are about the threshold doesn't need a curve for each.
  are_waterings: Bool = false,
  exceptions: u16 = 0,
}

const max_exceptions = 16

// Each reading is higher than the last, so no climb has more.
pub const max_count = 65535

pub fn Ramp.is_watering_at(self, at: Size) -> Bool {
  @are_waterings != (at < max_exceptions and (@exceptions >> at) % 2 == 1)
}

pub fn Ramp.may_have_waterings(self) -> Bool { @are_waterings or @exceptions != 0 }

// Returns none if that would be an exception, and it's too far along for one.
fn Ramp.with_reading(self, at: Size, is_watering: Bool) -> Ramp? {
  if @is_watering_at(at) == is_watering { return self }
  if at >= max_exceptions { return none }
  Ramp { ..self, exceptions: @exceptions ^ (u16(1) << at) }
}

// A slope is in these parts of a step for each reading. This is part of the format.
const parts_per_step = 64
const part_height = whole / parts_per_step

fn Ramp.slope(self, count: Int) -> Int {
  require count > 0

  (Int(@to) - Int(@from)) * parts_per_step / count
}

// Returns the height at one of its `count` readings.
pub fn Ramp.height_at(self, at: u32, count: u32) -> Int {
  require at < count

  Int(@from) * whole + @slope(count) * Int(at) * part_height
}

// How far a ramp's slope may fall or rise, and still match all of its readings. With this, a ramp
// can grow without keeping them.
pub data Slack { below: u8 = 0, above: u8 = 0 }

pub data Growing { ramp: Ramp, slack: Slack }

// Returns a ramp that also has the reading at this curve's top, or none if no line matches them
// all. It ends as near as it can to the next top, since that's cheapest to store.
pub fn grown(
  settings: Settings,
  curve: Curve,
  slack: Slack,
  top_moisture: u16,
  next: Reading,
) -> Growing? {
  top = curve.band_for(settings, curve.top, top_moisture)
  next_top = curve.band_for(settings, next.time, next.moisture)
  (ramp, count) = (curve.ramp, Int(curve.ramp_count(settings)))
  if count == 0 {
    first = Ramp {
      from: Steps(top.middle_step()),
      to: Steps(next_top.middle_step()),
      are_waterings: curve.is_watering,
    }

    return Growing { ramp: first, slack: Slack {} }
  }

  if count >= max_count { return none }
  marked = try ramp.with_reading(count, curve.is_watering)
  bottom = top.bottom - Int(ramp.from) * whole
  var least = bottom.ceil_div(count * part_height)
  var most = (bottom + band_height - 1).floor_div(count * part_height)

  // Any slope matches a ramp's first reading.
  if count > 1 {
    least = max(least, ramp.slope(count) - Int(slack.below))
    most = min(most, ramp.slope(count) + Int(slack.above))
  }

  wanted = next_top.middle_step() - Int(ramp.from)
  least_rise = (least * (count + 1)).ceil_div(parts_per_step)
  most_rise = (most * (count + 1)).floor_div(parts_per_step)
  if least_rise > most_rise { return none }
  longer = Ramp { ..marked, to: try Steps.of(Int(ramp.from) + wanted.clamp(least_rise, most_rise)) }
  slope = longer.slope(count + 1)
  Growing {
    ramp: longer,
    slack: Slack { below: u8(min(slope - least, 255)), above: u8(min(most - slope, 255)) },
  }
}

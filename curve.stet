// A drying curve, which stands for a run of readings with none missing.
//
// Soil has two kinds of water. The excess from a watering drains away within hours, and what the
// soil holds dries out over days. Each decays at its own rate:
//
//   moisture = dry + held * drying(age) + excess * draining(age) + wobble(time of day)
//
// The age counts from the curve's top. That's its first reading, unless a ramp leads up to it.
//
// Amounts are in steps. The 2 * tolerance + 1 values that may stand for a reading span four steps,
// so a looser tolerance gives smaller numbers to store.

import ./decay { Rate, fraction_bits, whole }
import ./ramp { Ramp }
import ./settings { Settings }
import ./wobble { Wobble }

pub const steps_per_band = 4
pub const band_height = steps_per_band * whole

// With no tolerance, the sensor's whole range is 2^18 steps.
const max_steps = 1 << 19
pub type Steps = i32 where -max_steps <= it <= max_steps

// A height above dry soil, in steps times `whole`.
type Height = Int where -(1 << 36) <= it <= 1 << 36

pub data Reading { time: u32, moisture: u16 }

pub data Curve {
  // The times of its first reading, its top and its last reading.
  start: u32,
  top: u32,
  end: u32,

  // The readings before the top. If there are none, it has just the defaults.
  ramp: Ramp = Ramp {},

  // Whether its top is a watering.
  is_watering: Bool,

  // If its top is in a soaking that has passed the threshold, the time of the soaking's foot.
  // A curve with no foot is a correction of the one before.
  foot: u32? = none,

  held: Steps,
  excess: u8,
  drying: Rate,
  draining: Rate,
  wobble: Wobble = Wobble {},
}
  where start <= top <= end,
    if foot is some(time) { time < start and held + excess <= max_steps } else { true }

// Returns the reading that the curve stands for at `time`.
pub fn Curve.moisture_at(self, settings: Settings, time: u32) -> u16 {
  require @start <= time
  claim never panics

  // The curve may stray past either end of the sensor's range, but no real reading does.
  u16(to_moisture(settings, @height_at(settings, time)).clamp(0, 65535))
}

pub fn Curve.reading_at(self, settings: Settings, time: u32) -> Reading {
  require @start <= time

  Reading { time, moisture: @moisture_at(settings, time) }
}

// Whether the curve covers the reading's time, and is within the tolerance of it there.
pub spec fn Curve.reproduces(self, settings: Settings, reading: Reading) -> Bool {
  @start <= reading.time <= @end
    and (Int(@moisture_at(settings, reading.time)) - reading.moisture).abs() <= settings.tolerance
}

// Whether this is just what the curve stands for, at one of its times.
pub spec fn Curve.gives(self, settings: Settings, reading: Reading) -> Bool {
  @start <= reading.time <= @end
    and settings.is_due(reading.time)
    and reading.moisture == @moisture_at(settings, reading.time)
}

fn Curve.height_at(self, settings: Settings, time: u32) -> Height {
  require @start <= time

  @water_at(settings, time) + @wobble.height_at(time)
}

// Returns the height without the wobble.
pub fn Curve.water_at(self, settings: Settings, time: u32) -> Int {
  require @start <= time
  claim result.abs() <= 1 << 35

  if time < @top {
    return @ramp.height_at((time - @start) / settings.interval, @ramp_count(settings))
  }

  age = time - @top
  held = Int(@held) * decay.remaining(decay.drying_speeds[@drying], age)
  excess = Int(@excess) * decay.remaining(decay.draining_speeds[@draining], age)
  held + excess
}

// Returns how many readings come before its top.
pub fn Curve.ramp_count(self, settings: Settings) -> u32 {
  claim (result == 0) == (@start == @top)
  claim if settings.is_due(@start) and settings.is_due(@top) {
    @top == @start + result * settings.interval and result == (@top - @start) / settings.interval
  }

  if @start == @top { 0 } else { (@top - @start - 1) / settings.interval + 1 }
}

// Returns the time of the reading at this position, which is on its ramp or is its top.
pub fn Curve.time_at(self, settings: Settings, at: Size) -> u32 {
  proved require @start + at * settings.interval <= @top

  u32(Int(@start) + at * Int(settings.interval))
}

// Whether the reading at this position in the curve is a watering.
pub fn Curve.is_watering_at(self, settings: Settings, at: Size) -> Bool {
  count = @ramp_count(settings)
  if at < count { @ramp.is_watering_at(at) } else { at == count and @is_watering }
}

// Returns the position of its first watering from `from` on.
pub fn Curve.find_watering(self, settings: Settings, from: Size) -> Size? {
  claim if result is some(at) {
    from <= at <= @ramp_count(settings) and @is_watering_at(settings, at)
  }

  claim every at in from..(result else @ramp_count(settings) + 1) {
    not @is_watering_at(settings, at)
  }

  for at in from..Int(@ramp_count(settings)) + 1 {
    if @is_watering_at(settings, at) { return at }
  }

  none
}

// `dry` is only about what dry soil reads, and within twice the tolerance of it any rate fits.
pub fn Curve.is_dry_at(self, settings: Settings, time: u32) -> Bool {
  require @start <= time

  above_dry = to_moisture(settings, @water_at(settings, time)) - Int(settings.dry)
  not settings.is_clear_difference(above_dry)
}

// Returns the last second before the curve gets dry, or its end if it doesn't.
pub fn Curve.wet_until(self, settings: Settings) -> u32 {
  claim @top <= result <= @end

  if not @is_dry_at(settings, @end) { return @end }
  var wet = @top, dry = @end
  while dry - wet > 1 {
    invariant @top <= wet <= dry <= @end
    decreases dry - wet

    middle = wet + (dry - wet) / 2
    if @is_dry_at(settings, middle) { dry = middle } else { wet = middle }
  }

  wet
}

// Returns a curve that takes over from this one at `time`, with nothing corrected.
pub fn Curve.continued_at(self, time: u32) -> Curve {
  require @top <= time

  age = time - @top
  held = nearest_step(Int(@held) * decay.remaining(decay.drying_speeds[@drying], age))
  excess = nearest_step(Int(@excess) * decay.remaining(decay.draining_speeds[@draining], age))
  Curve {
    ..self,
    start: time,
    top: time,
    end: time,
    ramp: Ramp {},
    is_watering: false,
    foot: none,
    held: Steps(held),
    excess: u8(excess),
  }
}

// It with just the one reading, and no watering.
pub spec fn Curve.at_top(self) -> Curve {
  Curve { ..self, start: @top, end: @top, ramp: Ramp {}, is_watering: false }
}

pub fn Curve.is_soaking(self) -> Bool { @foot is not none }

// Whether its last reading is in a soaking, which goes on if the next one climbs.
pub fn Curve.ends_in_soaking(self) -> Bool { @is_soaking() and @top == @end }

// Returns the latest foot that a soaking can have, if it has the next reading.
pub fn Curve.next_foot(self) -> u32 {
  if @foot is some(foot) and @ends_in_soaking() { foot } else { @end }
}

// A soaking fits how fast the bed drains, and a correction fits how fast it dries. Each keeps the
// other rate from the curve before.
pub fn Curve.fitted_rate(self) -> Rate {
  if @is_soaking() { @draining } else { @drying }
}

// Returns this curve with other values for the two things that are fitted, or none if it can't have
// them. A soaking keeps its peak, so whatever the soil doesn't hold is excess.
pub fn Curve.varied(self, rate: Rate, held: Steps) -> Curve? {
  claim (result is not none) == @can_hold(held)

  if not @is_soaking() { return Curve { ..self, drying: rate, held } }
  Curve { ..self, draining: rate, held, excess: try u8.of(@peak() - held) }
}

pub fn Curve.can_hold(self, held: Int) -> Bool {
  -max_steps <= held <= max_steps and (not @is_soaking() or 0 <= @peak() - held <= 255)
}

pub fn Curve.peak(self) -> Int { Int(@held) + Int(@excess) }

// Returns the height of `varied(rate, held)` at `time` without its wobble, as a function of `held`.
pub fn Curve.line_at(self, rate: Rate, time: u32) -> Line {
  require @top <= time

  age = time - @top
  drying = decay.remaining(decay.drying_speeds[if @is_soaking() { @drying } else { rate }], age)
  draining =
    decay.remaining(decay.draining_speeds[if @is_soaking() { rate } else { @draining }], age)
  if @is_soaking() {
    Line { at_zero: @peak() * draining, per_step: drying - draining }
  } else {
    Line { at_zero: Int(@excess) * draining, per_step: drying }
  }
}

pub data Line { at_zero: Height, per_step: Int } where -whole <= per_step <= whole

pub fn Line.at(self, held: i32) -> Int { @at_zero + @per_step * held }

// The heights that a curve's water may have, to reproduce one reading within the tolerance.
pub data Band { bottom: Int } where -(1 << 35) < bottom < 1 << 35

// `wobble` is the height of the curve's wobble at the time of the reading.
pub fn Band.around(settings: Settings, moisture: u16, wobble: i32 = 0) -> Band {
  lowest = Int(moisture) - Int(settings.tolerance) - Int(settings.dry)
  Band { bottom: (lowest * band_height - band_height / 2).ceil_div(window(settings)) - wobble }
}

pub fn Curve.band_for(self, settings: Settings, time: u32, moisture: u16) -> Band {
  Band.around(settings, moisture, i32(@wobble.height_at(time)))
}

pub fn Band.has(self, height: Int) -> Bool { @bottom <= height < @bottom + band_height }

// Returns the lowest of the `steps_per_band` whole steps that are in the band.
pub fn Band.lowest_step(self) -> Int { @bottom.ceil_div(whole) }

pub fn Band.middle_step(self) -> Int { nearest_step(@bottom + band_height / 2) }

// A curve whose line is in a reading's band is within the tolerance of that reading.
pub proof fn in_band_is_near(
  settings: Settings,
  curve: Curve,
  rate: Rate,
  held: Steps,
  reading: Reading,
) {
  require curve.top <= reading.time <= curve.end
  require Band.around(settings, reading.moisture, i32(curve.wobble.height_at(reading.time)))
    .has(curve.line_at(rate, reading.time).at(held))
  claim if curve.varied(rate, held) is some(varied) { varied.reproduces(settings, reading) }

  if curve.varied(rate, held) is some(varied) {
    prove varied.water_at(settings, reading.time) == curve.line_at(rate, reading.time).at(held)
    water_in_band_is_near(settings, varied, reading)
  }
}

pub proof fn water_in_band_is_near(settings: Settings, curve: Curve, reading: Reading) {
  require curve.start <= reading.time <= curve.end
  require curve.band_for(settings, reading.time, reading.moisture)
    .has(curve.water_at(settings, reading.time))
  claim curve.reproduces(settings, reading)
}

// Returns the change in height from one reading to another.
pub fn height_change(settings: Settings, from: u16, to: u16) -> Int {
  (Int(to) - Int(from)) * band_height / window(settings)
}

fn to_moisture(settings: Settings, height: Height) -> Int {
  Int(settings.dry) + (height * window(settings) + band_height / 2).floor_div(band_height)
}

fn nearest_step(height: Height) -> Int { (height + whole / 2) >> fraction_bits }

// Returns how many values may stand for one reading.
fn window(settings: Settings) -> Int { 2 * Int(settings.tolerance) + 1 }

// A sensor's readings rise and fall with each day's temperature. This draws that as a wave, and
// learns the wave from the readings themselves. Heights are in steps times `whole`, as in a curve.

import ./decay { whole }

const hour = 3600
const day = 24 * hour

type Unit = Int where -whole <= it <= whole

// The sine of the time of day, for each hour. This table is part of the format.
const sines: [Unit; 25] = [
  0, 8481, 16384, 23170, 28378, 31651, 32768, 31651, 28378, 23170, 16384, 8481, 0, -8481, -16384,
  -23170, -28378, -31651, -32768, -31651, -28378, -23170, -16384, -8481, 0,
]

data Phase { sine: Unit, cosine: Unit }

fn Phase.at(time: u32) -> Phase {
  row = Int(time) / hour
  between = Int(time) % hour
  Phase { sine: sine_at(row % 24, between), cosine: sine_at((row + 6) % 24, between) }
}

fn sine_at(row: Int, between: Int) -> Unit {
  require 0 <= row < 24, 0 <= between < hour

  (sines[row] * (hour - between) + sines[row + 1] * between) / hour
}

// The two parts are in steps. Together they can put the peak at any hour, so the logger's clock
// needn't be set to local time.
pub data Wobble { sine: i8 = 0, cosine: i8 = 0 }

pub fn Wobble.height_at(self, time: u32) -> Int {
  claim result.abs() <= 256 * whole

  phase = Phase.at(time)
  Int(@sine) * phase.sine + Int(@cosine) * phase.cosine
}

// An estimate stops growing at the largest wave that a Wobble holds. Corrections cover the rest.
const max_estimate = 127 * whole
type Estimate = i32 where -max_estimate <= it <= max_estimate

// A least-mean-squares fit to the changes between readings. It doesn't use the curves' errors,
// since curves that were cut short to follow a wave would hide it. Only the writer has one, so it
// can be tuned without changing the format.
pub type Learner {
  sine: Estimate,
  cosine: Estimate,

  // The steady change in a day, so that drying isn't taken for part of the wave.
  trend: Estimate = 0,
}

// Readings that are half a day apart can't show the wave, and these barely do.
const max_seconds_apart = 8 * hour

// A shower or a draining bed makes a large error, which says nothing about the wave.
const max_error = 4 * whole

// The wave takes about ten days to learn, however often readings come, and the trend two.
const wave_inertia = 32
const trend_inertia = 2

pub fn Learner.new(wobble: Wobble) -> Learner {
  Learner { sine: limited(Int(wobble.sine) * whole), cosine: limited(Int(wobble.cosine) * whole) }
}

pub const saved_size = 12

pub fn Learner.saved(self) -> [u8; saved_size] {
  var bytes = [u8(0); saved_size]
  bytes.store_be32(0, u32.wrap(@sine))
  bytes.store_be32(4, u32.wrap(@cosine))
  bytes.store_be32(8, u32.wrap(@trend))
  bytes
}

pub fn Learner.from_saved(bytes: [u8]) -> Learner? {
  require bytes.size == saved_size
  claim every learner: Learner {
    if bytes == learner.saved() { result == learner }
  }

  Learner {
    sine: try Estimate.of(i32.wrap(bytes.load_be32(0))),
    cosine: try Estimate.of(i32.wrap(bytes.load_be32(4))),
    trend: try Estimate.of(i32.wrap(bytes.load_be32(8))),
  }
}

// Learns from a change in height between two readings.
pub fn Learner.learn(edit self, from: u32, to: u32, change: Int) {
  require from < to, -(1 << 40) < change < 1 << 40

  if to - from > max_seconds_apart { return }
  (a, b) = (Phase.at(from), Phase.at(to))
  wave = (Int(@sine) * (b.sine - a.sine) + Int(@cosine) * (b.cosine - a.cosine)) / whole
  error = (change - wave - Int(@trend) * Int(to - from) / day).clamp(-max_error, max_error)

  // The slope of a sine is its cosine, and the slope of a cosine is minus its sine.
  @sine = limited(Int(@sine) + error * (a.cosine + b.cosine) / (2 * whole * wave_inertia))
  @cosine = limited(Int(@cosine) - error * (a.sine + b.sine) / (2 * whole * wave_inertia))
  @trend = limited(Int(@trend) + error / trend_inertia)
}

// Returns the wave for a new curve. A change costs bits, so a small one isn't made.
pub fn Learner.revised(self, current: Wobble) -> Wobble {
  distance = max(
    (Int(@sine) - Int(current.sine) * whole).abs(),
    (Int(@cosine) - Int(current.cosine) * whole).abs(),
  )
  if distance < whole { return current }
  Wobble { sine: in_steps(@sine), cosine: in_steps(@cosine) }
}

fn limited(height: Int) -> Estimate { Estimate(height.clamp(-max_estimate, max_estimate)) }

fn in_steps(estimate: Estimate) -> i8 { i8((Int(estimate) + whole / 2).floor_div(whole)) }

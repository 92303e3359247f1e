// Fits a curve to readings as they arrive, without keeping them.
//
// A Fit starts with all the curves that match its first reading, and each later reading strikes out
// those that miss it. So any curve that's left matches every reading so far, and the one that's
// chosen is the cheapest to store. That's the bed's earlier rate, for as long as that still fits.
//
// At one rate, a curve's height is a straight line in what the soil holds. The amounts that are
// left are therefore a single span, and only its two ends have to be tested.

import ./bed { Bed }
import ./curve { Band, Curve, Line, Steps, steps_per_band }
import ./decay { Rate, rate_count }
import ./entries
import ./settings { Settings }

// The amounts from `base + low` to `base + high`, inclusive.
data Span { low: u8, high: u8 }

const no_span = Span { low: 1, high: 0 }

pub type Fit {
  // The candidates are this curve, varied by each rate and each amount in that rate's span.
  expected: Curve,
  base: Steps,
  spans: [Span; rate_count],

  // The cheapest of them.
  rate: Rate,
  offset: u8,
}

// Starts a curve that corrects `expected`, with a reading at its start.
pub fn Fit.correction(settings: Settings, expected: Curve, moisture: u16) -> Fit {
  base = band_for(settings, expected, expected.start, moisture).lowest_step() - Int(expected.excess)
  Fit.new(expected, Steps(base), steps_per_band - 1)
}

// Starts a curve at the peak of a watering. Any of the water above dry soil may turn out to drain.
pub fn Fit.watering(settings: Settings, bed: Bed, carried: Curve, moisture: u16) -> Fit {
  peak = Steps(band_for(settings, carried, carried.start, moisture).middle_step())
  most_excess = u8(peak.clamp(0, 255))
  Fit.new(bed.expected_watering(carried, peak), peak - most_excess, most_excess)
}

// Goes on with a curve that was read back. The other candidates weren't saved, so it's the only
// one.
pub fn Fit.only(curve: Curve) -> Fit {
  var spans = [no_span; rate_count]
  spans[curve.fitted_rate()] = Span { low: 0, high: 0 }
  Fit { expected: curve, base: curve.held, spans, rate: curve.fitted_rate(), offset: 0 }
}

// Returns the heights that the curve's water may have, given its wobble.
fn band_for(settings: Settings, curve: Curve, time: u32, moisture: u16) -> Band {
  Band.around(settings, moisture).less(curve.wobble.height_at(time))
}

fn Fit.new(expected: Curve, base: Steps, high: u8) -> Fit {
  var fit = Fit { expected, base, spans: [Span { low: 0, high }; rate_count], rate: 0, offset: 0 }
  _ = fit.choose()
  fit
}

// Returns the cheapest curve that matches every reading so far.
pub fn Fit.curve(self) -> Curve {
  @expected.varied(@rate, @base + @offset) else panic("a fit only has curves that can exist")
}

// Returns the fit with one more reading, or none if no curve that's left matches it.
pub fn Fit.extended(self, settings: Settings, time: u32, moisture: u16) -> Fit? {
  require @expected.start <= time

  band = band_for(settings, @expected, time, moisture)
  var fit = self
  fit.expected.end = time
  for rate in 0..rate_count {
    span = @spans[rate]
    if span.low > span.high { continue }
    fit.spans[rate] = span.narrowed(@expected.line_at(Rate(rate), time), @base, band)
  }

  // Candidates only go, so the cheapest one is still the cheapest if it's still there.
  if fit.spans[@rate].has(@offset) or fit.choose() { fit } else { none }
}

// Chooses the cheapest candidate. Returns false if there are none.
fn Fit.choose(edit self) -> Bool {
  wanted = Int(@expected.held) - Int(@base)
  var least_cost: Int? = none
  for rate, span in @spans {
    if span.low > span.high { continue }
    offset = wanted.clamp(span.low, span.high)
    cost = entries.cost(offset - wanted, rate - Int(@expected.fitted_rate()))
    if least_cost is some(least) and least <= cost { continue }
    least_cost = cost
    (@rate, @offset) = (Rate(rate), u8(offset))
  }

  least_cost is not none
}

fn Span.has(self, offset: Int) -> Bool { @low <= offset <= @high }

// Each end only ever moves inward, so these loops take 256 passes at most in a whole curve.
fn Span.narrowed(self, line: Line, base: Steps, band: Band) -> Span {
  var low = Int(@low), high = Int(@high)
  while low <= high and not band.has(line.at(base + low)) { low += 1 }
  if low > high { return no_span }
  while high > low and not band.has(line.at(base + high)) { high -= 1 }
  Span { low: u8(low), high: u8(high) }
}

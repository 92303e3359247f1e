// Fits a curve to readings as they arrive, without keeping them.
//
// A Fit starts with all the curves that match its first reading, and each later reading strikes out
// those that miss it. So any curve that's left matches every reading so far, and the one that's
// chosen is the cheapest to store. That's the bed's earlier rate, for as long as that still fits.
//
// At one rate, a curve's height is a straight line in what the soil holds. The amounts that are
// left are therefore a single span, and only its two ends have to be tested.

import ./bed { Bed }
import ./curve { Band, Curve, Line, Reading, Steps, steps_per_band }
import ./decay { Rate, rate_count }
import ./entries
import ./settings { Settings }

// The amounts from `base + low` to `base + high`, inclusive.
data Span { low: u8, high: u8 }

const no_span = Span { low: 1, high: 0 }

data Choice { rate: Rate, offset: u8 }

pub type Fit {
  // The candidates are this curve, varied by each rate and each amount in that rate's span.
  pub readonly expected: Curve,
  base: Steps,
  spans: [Span; rate_count],

  cheapest: Choice,
}
  claim @spans[@cheapest.rate].has(@cheapest.offset)
  claim every span in @spans {
    @expected.can_hold(@base) and @expected.can_hold(@base + span.high)
  }

// Whether every candidate that's left is within the tolerance of the reading.
pub spec fn Fit.keeps(self, settings: Settings, reading: Reading) -> Bool {
  opaque

  every choice: Choice {
    if @spans[choice.rate].has(choice.offset) { @candidate(choice).reproduces(settings, reading) }
  }
}

spec fn Fit.candidate(self, choice: Choice) -> Curve {
  require @spans[choice.rate].has(choice.offset)

  @expected.varied(choice.rate, Steps(@base + choice.offset)) else never
}

// Whether every candidate that's left is in the reading's band. This is only how the fit comes to
// keep a reading, and other modules don't see it.
spec fn Fit.is_in_band(self, settings: Settings, reading: Reading) -> Bool {
  @expected.top <= reading.time <= @expected.end and every rate in 0..rate_count {
    @spans[rate].lies_in(
      @expected.line_at(Rate(rate), reading.time),
      @base,
      @expected.band_for(settings, reading.time, reading.moisture),
    )
  }
}

spec fn Span.lies_in(self, line: Line, base: Steps, band: Band) -> Bool {
  every offset in Int(@low)..=Int(@high) { band.has(line.at(i32(base + offset))) }
}

proof fn cheapest_reproduces(fit: Fit, settings: Settings, reading: Reading) {
  require fit.is_in_band(settings, reading)
  claim fit.curve().reproduces(settings, reading)

  curve.in_band_is_near(
    settings,
    fit.expected,
    fit.cheapest.rate,
    fit.base + fit.cheapest.offset,
    reading,
  )
}

proof fn in_band_is_kept(fit: Fit, settings: Settings, reading: Reading) {
  require fit.is_in_band(settings, reading)
  claim fit.keeps(settings, reading)

  prove every choice: Choice {
    if fit.spans[choice.rate].has(choice.offset) {
      fit.candidate(choice).reproduces(settings, reading)
    }
  } by {
    cheapest_reproduces(Fit { ..fit, cheapest: choice }, settings, reading)
  }
}

// The candidates all have the same ramp.
pub proof fn ramp_is_kept(fit: Fit, settings: Settings, reading: Reading) {
  require reading.time < fit.expected.top, fit.expected.reproduces(settings, reading)
  claim fit.keeps(settings, reading)
}

pub proof fn cheapest_is_kept(fit: Fit, settings: Settings, reading: Reading) {
  require fit.keeps(settings, reading)
  claim fit.curve().reproduces(settings, reading)
}

// Starts a curve that corrects `expected`, with a reading at its top.
pub fn Fit.correction(settings: Settings, expected: Curve, moisture: u16) -> Fit {
  require not expected.is_soaking()
  claim result.keeps(settings, Reading { time: expected.top, moisture }) by {
    in_band_is_kept(result, settings, Reading { time: expected.top, moisture })
  }

  base = expected.band_for(settings, expected.top, moisture).lowest_step() - Int(expected.excess)
  Fit.new(expected, Steps(base), steps_per_band - 1)
}

// Starts a curve at the top of a soaking. Any of the water above dry soil may turn out to drain.
pub fn Fit.soaking(settings: Settings, bed: Bed, carried: Curve, foot: u32, moisture: u16) -> Fit {
  require foot < carried.start
  claim result.keeps(settings, Reading { time: carried.top, moisture }) by {
    in_band_is_kept(result, settings, Reading { time: carried.top, moisture })
  }

  peak = Steps(carried.band_for(settings, carried.top, moisture).middle_step())
  most_excess = u8(peak.clamp(0, 255))
  Fit.new(bed.expected_soaking(carried, foot, peak), peak - most_excess, most_excess)
}

// Goes on with a curve that was read back. A log doesn't have the other candidates, so it's the
// only one.
pub fn Fit.only(curve: Curve) -> Fit {
  claim result.expected == curve and result.curve() == curve
  claim every settings: Settings {
    every reading: Reading {
      if curve.reproduces(settings, reading) { result.keeps(settings, reading) }
    }
  }

  var spans = [no_span; rate_count]
  spans[curve.fitted_rate()] = Span { low: 0, high: 0 }
  Fit {
    expected: curve,
    base: curve.held,
    spans,
    cheapest: Choice { rate: curve.fitted_rate(), offset: 0 },
  }
}

// A saved Fit has what its cheapest curve doesn't show: the expected rate in 1 byte, the expected
// amount and the base in 4 each, and then each span's two ends.
const spans_at = 9
pub const saved_size = spans_at + 2 * rate_count

pub fn Fit.saved(self) -> [u8; saved_size] {
  var bytes = [u8(0); saved_size]
  bytes[0] = @expected.fitted_rate()
  bytes.store_be32(1, u32.wrap(@expected.held))
  bytes.store_be32(5, u32.wrap(@base))
  for rate, span in @spans {
    bytes[spans_at + 2 * rate] = span.low
    bytes[spans_at + 2 * rate + 1] = span.high
  }

  bytes
}

// Returns none unless the bytes make a Fit that has `curve` among its candidates.
pub fn Fit.from_saved(curve: Curve, bytes: [u8]) -> Fit? {
  require bytes.size == saved_size
  claim if result is some(fit) { fit.curve() == curve }
  claim every fit: Fit {
    if curve == fit.curve() and bytes == fit.saved() { result == fit }
  }

  held = try Steps.of(i32.wrap(bytes.load_be32(1)))
  expected = try curve.varied(try Rate.of(bytes[0]), held)
  base = try Steps.of(i32.wrap(bytes.load_be32(5)))
  var spans = [no_span; rate_count]
  for rate in 0..rate_count {
    spans[rate] = Span { low: bytes[spans_at + 2 * rate], high: bytes[spans_at + 2 * rate + 1] }
  }

  cheapest = Choice { rate: curve.fitted_rate(), offset: try u8.of(curve.held - base) }
  if not spans[cheapest.rate].has(cheapest.offset) or not expected.can_hold(base) { return none }
  if not spans.all(span => expected.can_hold(base + span.high)) { return none }
  Fit { expected, base, spans, cheapest }
}

fn Fit.new(expected: Curve, base: Steps, high: u8) -> Fit {
  proved require expected.can_hold(base), expected.can_hold(base + high)

  spans = [Span { low: 0, high }; rate_count]
  Fit { expected, base, spans, cheapest: find_cheapest(expected, base, spans) else never }
}

// Returns the cheapest curve that matches every reading so far.
pub fn Fit.curve(self) -> Curve {
  @expected.varied(@cheapest.rate, @base + @cheapest.offset) else never
}

// Returns the fit with one more reading, or none if no curve that's left matches it.
pub fn Fit.extended(self, settings: Settings, time: u32, moisture: u16) -> Fit? {
  require @expected.end <= time
  claim if result is some(fit) { fit.keeps(settings, Reading { time, moisture }) } by {
    if result is some(fit) { in_band_is_kept(fit, settings, Reading { time, moisture }) }
  }

  claim if result is some(fit) {
    every earlier: Reading {
      if @keeps(settings, earlier) { fit.keeps(settings, earlier) }
    }
  }

  band = @expected.band_for(settings, time, moisture)
  var spans = @spans
  for rate, span in @spans {
    // A user's release proves this function with no saved proofs, and needs these to do so.
    invariant every at in 0..rate_count { spans[at].is_within(@spans[at]) }
    invariant every at in rate..rate_count { spans[at] == @spans[at] }
    invariant every at in 0..rate {
      spans[at].lies_in(@expected.line_at(Rate(at), time), @base, band)
    }

    if span.low > span.high { continue }
    spans[rate] = span.narrowed(@expected.line_at(Rate(rate), time), @base, band)
  }

  // Candidates only go, so the cheapest one is still the cheapest if it's still there.
  is_left = spans[@cheapest.rate].has(@cheapest.offset)
  cheapest = if is_left { @cheapest } else { try find_cheapest(@expected, @base, spans) }
  Fit { expected: Curve { ..@expected, end: time }, base: @base, spans, cheapest }
}

fn find_cheapest(expected: Curve, base: Steps, spans: [Span; rate_count]) -> Choice? {
  claim if result is some(choice) { spans[choice.rate].has(choice.offset) }
  claim if result is none {
    every span in spans { span.low > span.high }
  }

  wanted = Int(expected.held) - Int(base)
  var cheapest: Choice? = none
  var least_cost = Int.max_value()
  for rate, span in spans {
    invariant if cheapest is some(choice) {
      spans[choice.rate].has(choice.offset)
    } else {
      least_cost == Int.max_value() and every at in 0..rate { spans[at].low > spans[at].high }
    }

    if span.low > span.high { continue }
    offset = wanted.clamp(span.low, span.high)
    cost = entries.cost(offset - wanted, rate - Int(expected.fitted_rate()))
    if cost < least_cost {
      (cheapest, least_cost) = (Choice { rate: Rate(rate), offset: u8(offset) }, cost)
    }
  }

  cheapest
}

spec fn Span.is_within(self, other: Span) -> Bool {
  @high <= other.high and (@low >= other.low or @low > @high)
}

fn Span.has(self, offset: Int) -> Bool { @low <= offset <= @high }

// Each end only ever moves inward, so these loops take 256 passes at most in a whole curve.
fn Span.narrowed(self, line: Line, base: Steps, band: Band) -> Span {
  claim result.is_within(self) and result.lies_in(line, base, band)

  var low = Int(@low), high = Int(@high)
  while low <= high and not band.has(line.at(base + i32(low))) { low += 1 }
  if low > high { return no_span }
  while high > low and not band.has(line.at(base + i32(high))) { high -= 1 }
  Span { low: u8(low), high: u8(high) }
}

// The entries of a log, one for each curve. An entry has these parts, in the codes of codes.stet:
//
//   001   number   if readings are missing before the curve: how many, less one
//   0001  signed   if the daily wobble has changed: its sine, and then its cosine
//   01    signed   for a soaking, with its peak
//   1              or else, for a correction
//         signed   what the soil holds
//         signed   the fitted rate
//         number   how many readings follow the curve's top
//         bits     with a soak step, the suffix that suffix.stet describes
//
// Each signed number is a difference from what the Bed expects, so a rate that's reused takes one
// bit. The entries end with 00001.

import ./bed { Bed }
import ./codes { Damaged, Reader, Signed, Writer, number_bits, signed_bits, unary }
import ./curve { Curve, Steps }
import ./decay { Rate }
import ./ramp { Ramp }
import ./settings { Settings }
import ./suffix { Suffix }
import ./wobble { Wobble }

// A tag is this many zeros and then a one.
const correction_tag = 0
const soaking_tag = 1
const gap_tag = 2
const wobble_tag = 3
const end_tag = 4
pub const end_bits = end_tag + 1

// No entry is longer than this.
pub const max_plain_bits = 464
pub const max_soak_bits = 544

pub spec fn max_bits(settings: Settings) -> Int {
  if settings.has_soak_step() { max_soak_bits } else { max_plain_bits }
}

const gap_order = 0
const wobble_order = 0
const peak_order = 3
const held_order = 2
const rate_order = 0

// An entry's numbers, as they're stored.
data Entry { missing: u32, shape: Shape, length: u32 }

// Those that say how a curve dries from its top.
data Shape {
  wobble_change: WobbleChange,

  // Only a soaking has this.
  peak_change: Signed?,

  held_change: Signed,
  rate_change: Signed,
}

data WobbleChange { sine: Signed, cosine: Signed }

const same_wobble = WobbleChange { sine: 0, cosine: 0 }

// The bits of a curve's entry.
pub spec fn bits_for(settings: Settings, bed: Bed, curve: Curve) -> [Int] {
  opaque

  require bed.can_store(settings, curve)
  claim 1 <= result.size <= max_bits(settings)

  entry_for(settings, bed, curve).bits(bed)
    + if settings.has_soak_step() { Suffix.of(settings, bed, curve).bits() } else { [] }
}

spec fn entry_for(settings: Settings, bed: Bed, curve: Curve) -> Entry {
  require bed.can_store(settings, curve)

  Entry {
    missing: u32((curve.start - bed.due(settings)) / settings.interval),
    shape: shape_for(bed, curve),
    length: u32((curve.end - curve.top) / settings.interval),
  }
}

spec fn shape_for(bed: Bed, curve: Curve) -> Shape {
  require bed.is_before(curve.top)

  carried = bed.expected_at(curve.top)
  expected = if curve.foot is some(foot) {
    bed.expected_soaking(carried, foot, Steps(curve.peak()))
  } else {
    carried
  }

  Shape {
    wobble_change: WobbleChange {
      sine: Int(curve.wobble.sine) - carried.wobble.sine,
      cosine: Int(curve.wobble.cosine) - carried.wobble.cosine,
    },
    peak_change: if curve.is_soaking() { curve.peak() - bed.expected_peak() } else { none },
    held_change: Int(curve.held) - expected.held,
    rate_change: Int(curve.fitted_rate()) - expected.fitted_rate(),
  }
}

spec fn Entry.bits(self, bed: Bed) -> [Int] {
  gap_bits(@missing)
    + @shape.wobble_change.bits()
    + kind_bits(@shape.peak_change)
    + signed_bits(@shape.held_change, held_order)
    + signed_bits(@shape.rate_change, rate_order)
    + number_bits(@length, bed.length_order(@shape.peak_change is not none))
}

spec fn gap_bits(missing: u32) -> [Int] {
  if missing == 0 { [] } else { unary(gap_tag) + number_bits(u32(missing - 1), gap_order) }
}

spec fn WobbleChange.bits(self) -> [Int] {
  if self == same_wobble { return [] }
  unary(wobble_tag) + signed_bits(@sine, wobble_order) + signed_bits(@cosine, wobble_order)
}

spec fn kind_bits(peak_change: Signed?) -> [Int] {
  change = peak_change else return unary(correction_tag)
  unary(soaking_tag) + signed_bits(change, peak_order)
}

pub spec fn ending_tag() -> [Int] {
  claim result.size == end_bits

  unary(end_tag)
}

pub fn write(edit writer: Writer, settings: Settings, bed: Bed, curve: Curve) {
  require bed.due(settings) <= curve.start, writer.position < 8
  require suffix.is_storable(settings, bed, curve)
  claim writer.position > old writer.position
  claim if bed.can_store(settings, curve) {
    writer.written() == (old writer).written() + bits_for(settings, bed, curve)
  }

  missing = (curve.start - bed.due(settings)) / settings.interval
  if missing > 0 {
    put_tag(edit writer, gap_tag)
    writer.put_number(u32(missing - 1), gap_order)
  }

  var expected = bed.expected_at(curve.top)
  if curve.wobble != expected.wobble {
    put_tag(edit writer, wobble_tag)
    writer.put_signed(Int(curve.wobble.sine) - Int(expected.wobble.sine), wobble_order)
    writer.put_signed(Int(curve.wobble.cosine) - Int(expected.wobble.cosine), wobble_order)
  }

  if curve.foot is some(foot) {
    put_tag(edit writer, soaking_tag)
    writer.put_signed(curve.peak() - bed.expected_peak(), peak_order)
    expected = bed.expected_soaking(expected, foot, Steps(curve.peak()))
  } else {
    put_tag(edit writer, correction_tag)
  }

  writer.put_signed(Int(curve.held) - Int(expected.held), held_order)
  writer.put_signed(Int(curve.fitted_rate()) - Int(expected.fitted_rate()), rate_order)
  length = (curve.end - curve.top) / settings.interval
  writer.put_number(length, bed.length_order(curve.is_soaking()))
  if settings.has_soak_step() { Suffix.of(settings, bed, curve).write(edit writer) }
}

// Returns the bits that an entry spends on these differences from the curve that was expected.
pub fn cost(held_change: Signed, rate_change: Signed) -> Int {
  codes.signed_size(held_change, held_order) + codes.signed_size(rate_change, rate_order)
}

pub fn write_end(edit writer: Writer) {
  require writer.position <= codes.writer_bits - end_bits
  claim writer.position == old writer.position + end_bits
  claim writer.written() == (old writer).written() + ending_tag()

  put_tag(edit writer, end_tag)
}

inline fn put_tag(edit writer: Writer, tag: Int) {
  require 0 <= tag <= end_tag, writer.position + tag < codes.writer_bits
  claim writer.position == old writer.position + tag + 1
  claim writer.written() == (old writer).written() + unary(tag)

  proof codes.unary_is_one(tag)
  writer.put(1, tag + 1)
}

// Returns the next curve, or none at the end of the entries.
pub fn read(edit reader: Reader, settings: Settings, bed: Bed) -> Curve? fails Damaged {
  claim reader.bytes == old reader.bytes
  claim if succeeds { reader.position > old reader.position }
  claim if succeeds and result is none { reader.position == old reader.position + end_bits }

  // Whatever the bytes, curves come in order, and start and end on the schedule.
  claim if succeeds and result is some(curve) { bed.due(settings) <= curve.start }
  claim if succeeds and result is some(curve) and settings.has_slot(bed.due(settings)) {
    settings.is_due(curve.start) and settings.is_due(curve.end)
  }

  // It returns what the bits spell, and if they spell something, it succeeds and returns that.
  claim if succeeds and result is none { reader.has_read(old reader, ending_tag()) }
  claim if (old reader).is_at(ending_tag()) { succeeds and result is none }
  claim if succeeds and result is some(curve) and bed.is_sound(settings) {
    bed.can_store(settings, curve) and reader.has_read(old reader, bits_for(settings, bed, curve))
  }

  claim every curve: Curve {
    if bed.can_store(settings, curve) and (old reader).is_at(bits_for(settings, bed, curve)) {
      succeeds and result == curve
    }
  }

  entry = try read_entry(edit reader, bed)
  is_soaking = entry.shape.peak_change is not none
  rest = if settings.has_soak_step() {
    suffix.read(edit reader, is_soaking)
  } else {
    Suffix.implied(is_soaking)
  }

  entry.curve(settings, bed, rest)
}

fn read_entry(edit reader: Reader, bed: Bed) -> Entry? fails Damaged {
  claim reader.bytes == old reader.bytes
  claim if succeeds and result is none { reader.has_read(old reader, ending_tag()) }
  claim if (old reader).is_at(ending_tag()) { succeeds and result is none }
  claim if succeeds and result is some(entry) { reader.has_read(old reader, entry.bits(bed)) }
  claim every entry: Entry {
    if (old reader).is_at(entry.bits(bed)) { succeeds and result == entry }
  }

  var tag = reader.get_zeros()
  if tag == end_tag { return none }

  var missing = u32(0)
  if tag == gap_tag {
    missing = reader.get_number(gap_order).checked_add(1) else fail :impossible_value
    tag = reader.get_zeros()
  }

  var wobble_change = same_wobble
  if tag == wobble_tag {
    wobble_change = WobbleChange {
      sine: reader.get_signed(wobble_order),
      cosine: reader.get_signed(wobble_order),
    }

    if wobble_change == same_wobble { fail :impossible_value }
    tag = reader.get_zeros()
  }

  if tag != soaking_tag and tag != correction_tag { fail :impossible_value }
  Entry {
    missing,
    shape: Shape {
      wobble_change,
      peak_change: if tag == soaking_tag { reader.get_signed(peak_order) } else { none },
      held_change: reader.get_signed(held_order),
      rate_change: reader.get_signed(rate_order),
    },
    length: reader.get_number(bed.length_order(tag == soaking_tag)),
  }
}

fn Entry.curve(self, settings: Settings, bed: Bed, rest: Suffix) -> Curve fails Damaged {
  proved require (rest.rise is none) == (@shape.peak_change is none)
    and (settings.has_soak_step() or rest == Suffix.implied(rest.rise is not none))
  claim if succeeds { bed.due(settings) <= result.start }
  claim if succeeds and settings.has_slot(bed.due(settings)) {
    settings.is_due(result.start) and settings.is_due(result.end)
  }

  claim if succeeds and bed.is_sound(settings) {
    bed.can_store(settings, result)
      and entry_for(settings, bed, result) == self
      and Suffix.of(settings, bed, result) == rest
  }

  claim every curve: Curve {
    if bed.can_store(settings, curve)
        and entry_for(settings, bed, curve) == self
        and Suffix.of(settings, bed, curve) == rest {
      succeeds and result == curve
    }
  }

  start = time_after(settings, bed.due(settings), @missing)
  top = time_after(settings, start, rest.ramp?.count else 0)
  end = time_after(settings, top, @length)
  foot = if rest.rise is some(rise) { rise.foot(settings, bed) } else { none }
  at_top = @shape.curve(bed, top, foot)
  ramp = if rest.ramp is some(change) { change.ramp(bed, start, at_top) } else { Ramp {} }
  prove every curve: Curve {
    if bed.can_store(settings, curve)
        and entry_for(settings, bed, curve) == self
        and Suffix.of(settings, bed, curve) == rest {
      curve.start == start
        and curve.top == top
        and curve.end == end
        and curve.foot == foot
        and curve.at_top() == at_top
        and curve.ramp == ramp
    }
  }

  Curve { ..at_top, start, end, ramp, is_watering: rest.rise?.is_watering else false }
}

// Returns a curve that has just its top, and says nothing of waterings.
fn Shape.curve(self, bed: Bed, top: u32, foot: u32?) -> Curve fails Damaged {
  require bed.is_before(top), (foot else 0) < top or foot is none
  proved require (foot is none) == (@peak_change is none)
  claim if succeeds {
    result == result.at_top()
      and result.top == top
      and result.foot == foot
      and bed.can_store_shape(result)
      and shape_for(bed, result) == self
  }

  claim every curve: Curve {
    if curve.top == top
        and curve.foot == foot
        and bed.can_store_shape(curve)
        and shape_for(bed, curve) == self {
      succeeds and result == curve.at_top()
    }
  }

  var expected = bed.expected_at(top)
  expected.wobble = Wobble {
    sine: i8.of(Int(expected.wobble.sine) + @wobble_change.sine) else fail :impossible_value,
    cosine: i8.of(Int(expected.wobble.cosine) + @wobble_change.cosine) else fail :impossible_value,
  }

  if @peak_change is some(change) and foot is some(time) {
    peak = Steps.of(bed.expected_peak() + change) else fail :impossible_value
    expected = bed.expected_soaking(expected, time, peak)
  }

  held = Steps.of(Int(expected.held) + @held_change) else fail :impossible_value
  rate = Rate.of(Int(expected.fitted_rate()) + @rate_change) else fail :impossible_value
  expected.varied(rate, held) else fail :impossible_value
}

fn time_after(settings: Settings, time: Int, intervals: Size) -> u32 fails Damaged {
  claim if succeeds { result >= time and (result == time) == (intervals == 0) }
  claim if succeeds {
    result == time + intervals * settings.interval
      and (result - time) / settings.interval == intervals
  }

  claim every later: u32 {
    if settings.has_slot(time)
        and settings.has_slot(later)
        and time <= later
        and (later - time) / settings.interval == intervals {
      succeeds and result == later
    }
  }

  claim if succeeds and settings.has_slot(time) { settings.has_slot(result) }

  u32.of(i128(time) + i128(intervals) * i128(settings.interval)) else fail :impossible_value
}

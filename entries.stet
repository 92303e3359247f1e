// The entries of a log, one for each curve. An entry has these parts, in the codes of codes.stet:
//
//   001   number   if readings are missing before the curve: how many, less one
//   0001  signed   if the daily wobble has changed: its sine, and then its cosine
//   01    signed   for a watering, with its peak
//   1              or else, for a correction
//         signed   what the soil holds
//         signed   the fitted rate
//         number   how many readings follow the curve's first
//
// Each signed number is a difference from what the Bed expects, so a rate that's reused takes one
// bit. The entries end with 00001.

import ./bed { Bed }
import ./codes { Damaged, Reader, Signed, Writer }
import ./curve { Curve, Steps }
import ./decay { Rate }
import ./settings { Settings }
import ./wobble { Wobble }

// A tag is this many zeros and then a one.
const correction_tag = 0
const watering_tag = 1
const gap_tag = 2
const wobble_tag = 3
const end_tag = 4
pub const end_bits = end_tag + 1

const gap_order = 0
const wobble_order = 0
const peak_order = 3
const held_order = 2
const rate_order = 0

// The curve has to be one that `varied` makes from what the bed expects, with any wobble.
pub fn write(edit writer: Writer, settings: Settings, bed: Bed, curve: Curve) {
  require bed.due(settings) <= curve.start, writer.position < 8
  claim writer.position > old writer.position

  missing = (curve.start - bed.due(settings)) / settings.interval
  if missing > 0 {
    put_tag(edit writer, gap_tag)
    writer.put_number(u32(missing - 1), gap_order)
  }

  var expected = bed.expected_at(curve.start)
  if curve.wobble != expected.wobble {
    put_tag(edit writer, wobble_tag)
    writer.put_signed(Int(curve.wobble.sine) - Int(expected.wobble.sine), wobble_order)
    writer.put_signed(Int(curve.wobble.cosine) - Int(expected.wobble.cosine), wobble_order)
  }

  if curve.is_watering {
    put_tag(edit writer, watering_tag)
    writer.put_signed(curve.peak() - bed.expected_peak(), peak_order)
    expected = bed.expected_watering(expected, Steps(curve.peak()))
  } else {
    put_tag(edit writer, correction_tag)
  }

  writer.put_signed(Int(curve.held) - Int(expected.held), held_order)
  writer.put_signed(Int(curve.fitted_rate()) - Int(expected.fitted_rate()), rate_order)
  length = (curve.end - curve.start) / settings.interval
  writer.put_number(length, bed.length_order(curve.is_watering))
}

// Returns the bits that an entry spends on these differences from the curve that was expected.
pub fn cost(held_change: Signed, rate_change: Signed) -> Int {
  codes.signed_size(held_change, held_order) + codes.signed_size(rate_change, rate_order)
}

pub fn write_end(edit writer: Writer) {
  require writer.position <= codes.writer_bits - end_bits
  claim writer.position == old writer.position + end_bits

  put_tag(edit writer, end_tag)
}

inline fn put_tag(edit writer: Writer, tag: Int) { writer.put(1, tag + 1) }

// Returns the next curve, or none at the end of the entries.
pub fn read(edit reader: Reader, settings: Settings, bed: Bed) -> Curve? fails Damaged {
  claim reader.bytes == old reader.bytes
  claim if succeeds { reader.position > old reader.position }
  claim if succeeds and result is none { reader.position == old reader.position + end_bits }

  // Whatever the bytes, curves come in order, and start and end on the schedule.
  claim if succeeds and result is some(curve) { bed.due(settings) <= curve.start }
  claim if succeeds and result is some(curve) and settings.has_slot(bed.due(settings)) {
    settings.is_due(curve.start) and settings.is_due(curve.end)
  }

  var tag = reader.get_zeros()
  if tag == end_tag { return none }

  var missing = 0
  if tag == gap_tag {
    missing = Int(reader.get_number(gap_order)) + 1
    tag = reader.get_zeros()
  }

  start = time_after(settings, bed.due(settings), missing)
  var expected = bed.expected_at(start)
  if tag == wobble_tag {
    expected.wobble = read_wobble(edit reader, expected.wobble)
    tag = reader.get_zeros()
  }

  // The first reading has nothing to rise from.
  if tag == watering_tag and bed.last is not none {
    peak = Steps.of(bed.expected_peak() + reader.get_signed(peak_order)) else fail :impossible_value
    expected = bed.expected_watering(expected, peak)
  } else if tag != correction_tag {
    fail :impossible_value
  }

  held = Steps.of(Int(expected.held) + reader.get_signed(held_order)) else fail :impossible_value
  rate =
    Rate.of(Int(expected.fitted_rate()) + reader.get_signed(rate_order)) else fail :impossible_value
  curve = expected.varied(rate, held) else fail :impossible_value
  length = reader.get_number(bed.length_order(curve.is_watering))
  Curve { ..curve, end: time_after(settings, start, length) }
}

fn read_wobble(edit reader: Reader, before: Wobble) -> Wobble fails Damaged {
  sine = i8.of(Int(before.sine) + reader.get_signed(wobble_order)) else fail :impossible_value
  cosine = i8.of(Int(before.cosine) + reader.get_signed(wobble_order)) else fail :impossible_value
  Wobble { sine, cosine }
}

fn time_after(settings: Settings, time: Int, intervals: Size) -> u32 fails Damaged {
  claim if succeeds { result >= time }
  claim if succeeds and settings.has_slot(time) { settings.has_slot(result) }

  u32.of(i128(time) + i128(intervals) * i128(settings.interval)) else fail :impossible_value
}

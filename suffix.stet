// What follows each entry in a log with a soak step, in the codes of codes.stet:
//
//   number  how many readings come before the curve's top
//   1 bit   if any do: whether they're waterings
//   number  if any do: the exceptions to that, with the first reading's in the lowest bit
//   signed  if any do: where their ramp starts, and then where it ends
//   1 bit   for a soaking: whether its top is a watering
//   number  for a soaking: how many intervals earlier its foot is than the Bed expects
//
// A ramp is expected to lie on the line from the curve before it to the peak. With no soak step
// there are no ramps, and each soaking's curve is a watering with the foot that's expected.

import ./bed { Bed }
import ./codes { Damaged, Reader, Signed, Writer, number_bits, signed_bits }
import ./curve { Curve, Steps }
import ./ramp { Ramp }
import ./settings { Settings }

const count_order = 0
const exceptions_order = 0
const ramp_order = 0
const foot_order = 0

// No suffix is longer than five of the longest code, and two more bits.
pub const max_bits = 5 * 65 + 2

// Only a soaking has a rise.
pub data Suffix { ramp: RampChange?, rise: Rise? }

pub data RampChange { count: u16, are_waterings: Bool, exceptions: u16, from: Signed, to: Signed }
  where count > 0

pub data Rise { is_watering: Bool, foot_change: u32 }

pub fn is_storable(settings: Settings, bed: Bed, curve: Curve) -> Bool {
  bed.is_before(curve.start)
    and curve.ramp_count(settings) <= ramp.max_count
    and (curve.foot else 0) <= bed.expected_foot()
}

pub fn Suffix.of(settings: Settings, bed: Bed, curve: Curve) -> Suffix {
  require is_storable(settings, bed, curve)

  Suffix { ramp: RampChange.of(settings, bed, curve), rise: Rise.of(settings, bed, curve) }
}

fn RampChange.of(settings: Settings, bed: Bed, curve: Curve) -> RampChange? {
  require is_storable(settings, bed, curve)

  count = u16(curve.ramp_count(settings))
  if count == 0 { return none }
  RampChange {
    count,
    are_waterings: curve.ramp.are_waterings,
    exceptions: curve.ramp.exceptions,
    from: Int(curve.ramp.from) - expected_from(bed, curve.start, count, curve.peak()),
    to: Int(curve.ramp.to) - curve.peak(),
  }
}

fn expected_from(bed: Bed, start: u32, count: u16, peak: Int) -> Int {
  require bed.is_before(start), -(1 << 20) < peak < 1 << 20
  claim -(1 << 20) < result < 1 << 20

  before = bed.expected_at(start).peak()
  before + (peak - before) / (Int(count) + 1)
}

fn Rise.of(settings: Settings, bed: Bed, curve: Curve) -> Rise? {
  require is_storable(settings, bed, curve)

  foot = try curve.foot
  Rise { is_watering: curve.is_watering, foot_change: foot_change(settings, bed, foot) }
}

fn foot_change(settings: Settings, bed: Bed, foot: u32) -> u32 {
  require foot <= bed.expected_foot()

  (bed.expected_foot() - foot) / settings.interval
}

pub fn Suffix.implied(is_soaking: Bool) -> Suffix {
  Suffix {
    ramp: none,
    rise: if is_soaking { Rise { is_watering: true, foot_change: 0 } } else { none },
  }
}

pub spec fn Suffix.bits(self) -> [Int] { ramp_bits(@ramp) + rise_bits(@rise) }

spec fn ramp_bits(change: RampChange?) -> [Int] {
  ramp = change else return number_bits(0, count_order)
  number_bits(ramp.count, count_order)
    + [Int(ramp.are_waterings)]
    + number_bits(ramp.exceptions, exceptions_order)
    + signed_bits(ramp.from, ramp_order)
    + signed_bits(ramp.to, ramp_order)
}

spec fn rise_bits(change: Rise?) -> [Int] {
  rise = change else return []
  [Int(rise.is_watering)] + number_bits(rise.foot_change, foot_order)
}

pub fn Suffix.write(self, edit writer: Writer) {
  require writer.position + max_bits <= codes.writer_bits
  claim writer.position > old writer.position
  claim writer.written() == (old writer).written() + @bits()

  writer.put_number(@ramp?.count else 0, count_order)
  if @ramp is some(ramp) {
    writer.put_flag(ramp.are_waterings)
    writer.put_number(ramp.exceptions, exceptions_order)
    writer.put_signed(ramp.from, ramp_order)
    writer.put_signed(ramp.to, ramp_order)
  }

  if @rise is some(rise) {
    writer.put_flag(rise.is_watering)
    writer.put_number(rise.foot_change, foot_order)
  }
}

pub fn read(edit reader: Reader, is_soaking: Bool) -> Suffix fails Damaged {
  claim reader.bytes == old reader.bytes
  claim if succeeds {
    (result.rise is not none) == is_soaking and reader.has_read(old reader, result.bits())
  }

  claim every suffix: Suffix {
    if (suffix.rise is not none) == is_soaking and (old reader).is_at(suffix.bits()) {
      succeeds and result == suffix
    }
  }

  Suffix {
    ramp: read_ramp(edit reader),
    rise: if is_soaking { read_rise(edit reader) } else { none },
  }
}

fn read_ramp(edit reader: Reader) -> RampChange? fails Damaged {
  claim reader.bytes == old reader.bytes
  claim if succeeds { reader.has_read(old reader, ramp_bits(result)) }
  claim every change: RampChange? {
    if (old reader).is_at(ramp_bits(change)) { succeeds and result == change }
  }

  count = u16.of(reader.get_number(count_order)) else fail :impossible_value
  if count == 0 { return none }
  RampChange {
    count,
    are_waterings: reader.get_flag(),
    exceptions: u16.of(reader.get_number(exceptions_order)) else fail :impossible_value,
    from: reader.get_signed(ramp_order),
    to: reader.get_signed(ramp_order),
  }
}

fn read_rise(edit reader: Reader) -> Rise fails Damaged {
  claim reader.bytes == old reader.bytes
  claim if succeeds { reader.has_read(old reader, rise_bits(result)) }
  claim every rise: Rise {
    if (old reader).is_at(rise_bits(rise)) { succeeds and result == rise }
  }

  Rise { is_watering: reader.get_flag(), foot_change: reader.get_number(foot_order) }
}

// Returns the ramp that leads from `start` to the top of `curve`.
pub fn RampChange.ramp(self, bed: Bed, start: u32, curve: Curve) -> Ramp fails Damaged {
  require bed.is_before(start)

  ramp = Ramp {
    from: Steps.of(expected_from(bed, start, @count, curve.peak()) + @from)
      else fail :impossible_value,
    to: Steps.of(curve.peak() + @to) else fail :impossible_value,
    are_waterings: @are_waterings,
    exceptions: @exceptions,
  }

  // Each watering lies in a soaking.
  if ramp.may_have_waterings() and not curve.is_soaking() { fail :impossible_value }
  ramp
}

pub fn Rise.foot(self, settings: Settings, bed: Bed) -> u32 fails Damaged {
  claim if succeeds {
    bed.allows_foot(result) and foot_change(settings, bed, result) == @foot_change
  }

  claim if succeeds and @foot_change == 0 { result == bed.expected_foot() }
  claim if succeeds and bed.is_sound(settings) { settings.is_due(result) }
  claim every foot: u32 {
    if bed.is_sound(settings)
        and settings.is_due(foot)
        and bed.allows_foot(foot)
        and foot_change(settings, bed, foot) == @foot_change {
      succeeds and result == foot
    }
  }

  earlier = i128(@foot_change) * i128(settings.interval)
  foot = u32.of(i128(bed.expected_foot()) - earlier) else fail :impossible_value
  if not bed.allows_foot(foot) { fail :impossible_value }
  foot
}

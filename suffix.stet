// What follows each entry in a log with a soak step, in the codes of codes.stet:
//
//   1 bit   for a soaking: whether the curve starts with a watering
//   number  for a soaking: how many intervals earlier its foot is than the Bed expects
//
// With no soak step, each soaking's curve is a watering, and has the foot that's expected.

import ./bed { Bed }
import ./codes { Damaged, Reader, Writer, number_bits }
import ./curve { Curve }
import ./settings { Settings }

const foot_order = 0

// Only a soaking has a rise.
pub data Suffix { rise: Rise? }

pub data Rise { is_watering: Bool, foot_change: u32 }

pub fn Suffix.of(settings: Settings, bed: Bed, curve: Curve) -> Suffix {
  Suffix {
    rise: curve.foot.map(foot => Rise {
      is_watering: curve.is_watering,
      foot_change: (bed.expected_foot() - foot) / settings.interval,
    }),
  }
}

pub fn Suffix.implied(is_soaking: Bool) -> Suffix {
  Suffix { rise: if is_soaking { Rise { is_watering: true, foot_change: 0 } } else { none } }
}

pub spec fn Suffix.bits(self) -> [Int] {
  rise = @rise else return []
  [Int(rise.is_watering)] + number_bits(rise.foot_change, foot_order)
}

pub fn Suffix.write(self, edit writer: Writer) {
  if @rise is some(rise) {
    writer.put(u64(Int(rise.is_watering)), 1)
    writer.put_number(rise.foot_change, foot_order)
  }
}

pub fn read(edit reader: Reader, is_soaking: Bool) -> Suffix fails Damaged {
  if not is_soaking { return Suffix { rise: none } }
  Suffix {
    rise: Rise { is_watering: reader.get(1) == 1, foot_change: reader.get_number(foot_order) },
  }
}

pub fn Rise.foot(self, settings: Settings, bed: Bed) -> u32 fails Damaged {
  earlier = i128(@foot_change) * i128(settings.interval)
  foot = u32.of(i128(bed.expected_foot()) - earlier) else fail :impossible_value
  if not bed.allows_foot(foot) { fail :impossible_value }
  foot
}

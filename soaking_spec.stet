// Says which soakings a list of readings has, and which a chain of curves stands for. Claims use it
// to judge soakings.stet, which does the listing. None of this is compiled.

import ./curve { Curve, Reading }
import ./settings { Settings }

// The times of a soaking's foot and top.
pub data Soak { foot: u32, top: u32 }

// Adds a soaking, or else moves the last one's top on.
pub spec fn with_soak(soaks: [Soak], soak: Soak, goes_on: Bool) -> [Soak] {
  (if goes_on and soaks.size > 0 { soaks[..soaks.size - 1] } else { soaks }) + [soak]
}

pub spec fn of_curves(curves: [Curve]) -> [Soak] {
  claim Int(ends_in_one(curves)) <= result.size <= curves.size

  last = curves.last() else return []
  earlier = curves[..curves.size - 1]
  foot = last.foot else return of_curves(earlier)
  with_soak(of_curves(earlier), Soak { foot, top: last.top }, ends_in_one(earlier))
}

pub spec fn ends_in_one(curves: [Curve]) -> Bool {
  curves.last() is some(last) and last.ends_in_soaking()
}

pub spec fn of_readings(settings: Settings, taken: [Reading]) -> [Soak] {
  claim if is_soaking(settings, taken) { result.size > 0 }

  last = taken.last() else return []
  earlier = taken[..taken.size - 1]
  if not is_soaking(settings, taken) { return of_readings(settings, earlier) }
  soak = Soak { foot: taken[foot_of(settings, taken)].time, top: last.time }
  with_soak(of_readings(settings, earlier), soak, is_soaking(settings, earlier))
}

// Whether the last reading is in a climb that has passed the threshold.
pub spec fn is_soaking(settings: Settings, taken: [Reading]) -> Bool {
  last = taken.last() else return false
  settings.passes_threshold(taken[foot_of(settings, taken)].moisture, last.moisture)
}

// The position of the last reading that didn't climb.
pub spec fn foot_of(settings: Settings, taken: [Reading]) -> Int {
  require taken.size > 0
  claim 0 <= result < taken.size and taken[result].moisture <= taken[taken.size - 1].moisture

  at = taken.size - 1
  if climbs_at(settings, taken, at) { foot_of(settings, taken[..at]) } else { at }
}

pub spec fn climbs_at(settings: Settings, taken: [Reading], at: Int) -> Bool {
  0 < at < taken.size and settings.climbs(taken[at - 1].moisture, taken[at].moisture)
}

// Later curves can only add soakings, or move the last one's top.
pub proof fn later_curves_keep(curves: [Curve], count: Int, kept: Int) {
  require 0 <= count <= curves.size, 0 <= kept < of_curves(curves[..count]).size - 1
  decreases curves.size
  claim kept < of_curves(curves).size - 1
    and of_curves(curves)[kept] == of_curves(curves[..count])[kept]

  if count < curves.size { later_curves_keep(curves[..curves.size - 1], count, kept) }
}

// Once a climb has ended, later readings change none of the soakings so far.
pub proof fn later_readings_keep(settings: Settings, taken: [Reading], count: Int) {
  spec kept = of_readings(settings, taken[..count])

  require 0 <= count <= taken.size, not climbs_at(settings, taken, count)
  decreases taken.size

  claim kept.is_prefix_of(of_readings(settings, taken))
  claim if count < taken.size and is_soaking(settings, taken) {
    kept.size < of_readings(settings, taken).size
  }

  if count < taken.size {
    earlier = taken[..taken.size - 1]
    later_readings_keep(settings, earlier, count)
  }
}

// The readings and waterings that a chain of curves stands for. None of this is compiled.

import ./chain { is_chain }
import ./curve { Curve, Reading }
import ./settings { Settings }
import ./soaking_spec

pub spec fn readings_of(settings: Settings, curves: [Curve]) -> [Reading] {
  curves.flat_map(curve => readings_from(settings, curve, curve.start))
}

// A curve's readings, one for each interval from `time` to its end.
pub spec fn readings_from(settings: Settings, curve: Curve, time: u32) -> List<Reading> {
  require curve.start <= time <= curve.end
  decreases curve.end - time
  claim result.size >= 1 and result[result.size - 1].time + settings.interval > curve.end
  claim every at, reading in result {
    reading.time == time + at * settings.interval
      and time <= reading.time <= curve.end
      and reading.moisture == curve.moisture_at(settings, reading.time)
  }

  first = Reading { time, moisture: curve.moisture_at(settings, time) }
  if curve.end - time < settings.interval { return [first] }
  [first] + readings_from(settings, curve, u32(time + settings.interval))
}

// The position of each watering among the readings.
pub spec fn waterings_of(settings: Settings, curves: [Curve]) -> [Int] {
  last = curves.last() else return []
  earlier = curves[..curves.size - 1]
  waterings_of(settings, earlier)
    + all_waterings_in(settings, last, readings_of(settings, earlier).size)
}

// Those of one curve, whose first reading has the position `first`.
pub spec fn all_waterings_in(settings: Settings, curve: Curve, first: Int) -> [Int] {
  waterings_in(settings, curve, first, curve.ramp_count(settings) + 1)
}

// Those among its first `count` readings.
pub spec fn waterings_in(settings: Settings, curve: Curve, first: Int, count: Int) -> [Int] {
  require count <= 1 << 32
  decreases count

  if count <= 0 { return [] }
  waterings_in(settings, curve, first, count - 1)
    + if curve.is_watering_at(settings, count - 1) { [first + count - 1] } else { [] }
}

// Whether these curves stand for the readings that a log took. This is rules 1 to 3 and 9 of
// NOTES.md.
pub spec fn stand_for(settings: Settings, curves: [Curve], taken: [Reading]) -> Bool {
  are_near(settings, readings_of(settings, curves), taken)
    and waterings_of(settings, curves) == rises_in(settings, taken)
    and soaking_spec.of_curves(curves) == soaking_spec.of_readings(settings, taken)
}

// Whether there's one reading for each that was taken, at its time and within the tolerance.
pub spec fn are_near(settings: Settings, readings: [Reading], taken: [Reading]) -> Bool {
  readings.size == taken.size and every at in 0..taken.size {
    readings[at].time == taken[at].time
      and (Int(readings[at].moisture) - taken[at].moisture).abs() <= settings.tolerance
  }
}

// The position of each reading that's more than the threshold above the one before.
pub spec fn rises_in(settings: Settings, taken: [Reading]) -> [Int] {
  at = taken.size - 1
  if at < 1 { return [] }
  rose = Int(taken[at].moisture) - taken[at - 1].moisture > settings.watering_threshold
  rises_in(settings, taken[..at]) + if rose { [at] } else { [] }
}

// Whether no reading is more than twice the tolerance below an earlier top.
pub spec fn hardly_fall(settings: Settings, curves: [Curve]) -> Bool {
  every a in curves {
    every b in curves { hardly_falls_to(settings, a, b) }
  }
}

pub spec fn hardly_falls_to(settings: Settings, a: Curve, b: Curve) -> Bool {
  every time: u32 {
    if a.top <= time and b.start <= time <= b.end and settings.is_due(time) {
      a.moisture_at(settings, a.top) - b.moisture_at(settings, time) <= 2 * settings.tolerance
    }
  }
}

pub spec fn never_fall(taken: [Reading]) -> Bool {
  every a in taken {
    every b in taken { a.time > b.time or a.moisture <= b.moisture }
  }
}

pub proof fn tolerance_hides_any_fall(settings: Settings, curves: [Curve], taken: [Reading]) {
  require is_chain(settings, curves), stand_for(settings, curves, taken), never_fall(taken)
  claim hardly_fall(settings, curves)

  is_in_order(settings, curves)
  prove every a in curves {
    every b in curves { hardly_falls_to(settings, a, b) }
  } by {
    tolerance_hides_fall_to(settings, curves, taken, a, b)
  }
}

proof fn tolerance_hides_fall_to(
  settings: Settings,
  curves: [Curve],
  taken: [Reading],
  a: Curve,
  b: Curve,
) {
  require is_chain(settings, curves),
    are_near(settings, readings_of(settings, curves), taken),
    never_fall(taken)
  require curves.has(a), curves.has(b), settings.is_due(a.top)
  claim hardly_falls_to(settings, a, b)

  top = Reading { time: a.top, moisture: a.moisture_at(settings, a.top) }
  chain_has_reading(settings, curves, top)
  prove readings_of(settings, curves).has(top)
  prove every time: u32 {
    if a.top <= time and b.start <= time <= b.end and settings.is_due(time) {
      a.moisture_at(settings, a.top) - b.moisture_at(settings, time) <= 2 * settings.tolerance
    }
  } by {
    later = Reading { time, moisture: b.moisture_at(settings, time) }
    chain_has_reading(settings, curves, later)
    prove readings_of(settings, curves).has(later)
  }
}

pub proof fn starts_with_first(settings: Settings, curves: [Curve]) {
  claim if curves.first() is some(first) {
    readings_of(settings, curves)
      == readings_from(settings, first, first.start) + readings_of(settings, curves[1..])
  }
}

// Curves don't overlap, and each starts and ends on the schedule.
pub proof fn is_in_order(settings: Settings, curves: [Curve]) {
  require is_chain(settings, curves)
  decreases curves.size
  claim every curve in curves {
    settings.is_due(curve.start) and settings.is_due(curve.top) and settings.is_due(curve.end)
  }

  claim every b in 0..curves.size {
    every a in 0..b { curves[a].end < curves[b].start }
  }

  if curves.size > 0 { is_in_order(settings, curves[..curves.size - 1]) }
}

// A curve has a reading at each time in it that's on the schedule, and at no other.
pub proof fn curve_has_reading(settings: Settings, curve: Curve, reading: Reading) {
  spec readings = readings_from(settings, curve, curve.start)

  require settings.is_due(curve.start)

  claim readings.has(reading) == curve.gives(settings, reading)

  if curve.gives(settings, reading) {
    at = (reading.time - curve.start) / settings.interval
    prove reading.time == curve.start + at * settings.interval
    prove readings[at] == reading
  }
}

pub proof fn chain_has_reading(settings: Settings, curves: [Curve], reading: Reading) {
  require is_chain(settings, curves)
  decreases curves.size
  claim readings_of(settings, curves).has(reading)
    == any curve in curves { curve.gives(settings, reading) }

  if curves.last() is some(last) {
    chain_has_reading(settings, curves[..curves.size - 1], reading)
    curve_has_reading(settings, last, reading)
  }
}

// Where one curve's readings and waterings are, among those of all the curves.
pub proof fn earlier_curves_come_first(settings: Settings, curves: [Curve], count: Int) {
  require 0 <= count <= curves.size
  decreases curves.size
  claim readings_of(settings, curves[..count]).is_prefix_of(readings_of(settings, curves))
  claim waterings_of(settings, curves[..count]).is_prefix_of(waterings_of(settings, curves))

  if count < curves.size {
    earlier_curves_come_first(settings, curves[..curves.size - 1], count)
  }
}

pub proof fn earlier_waterings_come_first(
  settings: Settings,
  curve: Curve,
  first: Int,
  count: Int,
  more: Int,
) {
  require 0 <= count <= more <= 1 << 32
  decreases more
  claim waterings_in(settings, curve, first, count)
    .is_prefix_of(waterings_in(settings, curve, first, more))
  claim if every at in count..more { not curve.is_watering_at(settings, at) } {
    waterings_in(settings, curve, first, count) == waterings_in(settings, curve, first, more)
  }

  if count < more {
    earlier_waterings_come_first(settings, curve, first, count, more - 1)
  }
}

pub proof fn have_same_waterings(settings: Settings, a: Curve, b: Curve, first: Int, count: Int) {
  require count <= 1 << 32
  require every at in 0..count {
    a.is_watering_at(settings, at) == b.is_watering_at(settings, at)
  }

  decreases count
  claim waterings_in(settings, a, first, count) == waterings_in(settings, b, first, count)

  if count > 0 { have_same_waterings(settings, a, b, first, count - 1) }
}

// How many waterings there are in the first `count` curves, of whose last only `passed` readings
// are counted.
pub spec fn count_waterings(settings: Settings, curves: [Curve], count: Int, passed: Int) -> Int {
  require 0 <= count <= curves.size, passed <= 1 << 32

  if count == 0 { return 0 }
  earlier = curves[..count - 1]
  waterings_of(settings, earlier).size
    + waterings_in(settings, curves[count - 1], readings_of(settings, earlier).size, passed).size
}

// Where a watering is, among the waterings and among the readings. It's the reading at `at` in the
// curve at `index`.
pub proof fn finds_watering(settings: Settings, curves: [Curve], index: Int, at: Int) {
  spec curve = curves[index]
  spec number = count_waterings(settings, curves, index + 1, at)
  spec position = readings_of(settings, curves[..index]).size + at
  spec readings = readings_of(settings, curves)
  spec time = curve.start + at * settings.interval

  require is_chain(settings, curves), 0 <= index < curves.size
  require 0 <= at <= curve.ramp_count(settings), curve.is_watering_at(settings, at)

  claim index > 0 and time <= curve.top
  claim number < waterings_of(settings, curves).size
    and waterings_of(settings, curves)[number] == position
  claim 0 < position < readings.size and readings[position] == curve.reading_at(settings, u32(time))
  claim readings[position - 1]
    == if at > 0 {
      curve.reading_at(settings, u32(time - settings.interval))
    } else {
      curves[index - 1].reading_at(settings, curves[index - 1].end)
    }

  earlier = curves[..index]
  first = readings_of(settings, earlier).size
  chain.can_store_each(settings, curves, index)
  is_in_order(settings, curves)
  prove curves[..index + 1] == earlier + [curve]
  adds_curve(settings, earlier, curve)
  earlier_curves_come_first(settings, curves, index + 1)
  earlier_waterings_come_first(settings, curve, first, at + 1, curve.ramp_count(settings) + 1)
  prove index > 0 and time <= curve.top
  prove at < readings_from(settings, curve, curve.start).size
  prove earlier == curves[..index - 1] + [curves[index - 1]]
  adds_curve(settings, curves[..index - 1], curves[index - 1])
  ends_at_its_end(settings, curves[index - 1])
}

pub proof fn readings_are_in_order(settings: Settings, curves: [Curve]) {
  spec readings = readings_of(settings, curves)

  require is_chain(settings, curves)
  decreases curves.size

  claim every reading in readings { curves.last() is some(last) and reading.time <= last.end }
  claim every b in 0..readings.size {
    every a in 0..b { readings[a].time < readings[b].time }
  }

  if curves.last() is some(last) {
    earlier = curves[..curves.size - 1]
    readings_are_in_order(settings, earlier)
  }
}

pub proof fn ends_at_its_end(settings: Settings, curve: Curve) {
  spec readings = readings_from(settings, curve, curve.start)

  require settings.is_due(curve.start), settings.is_due(curve.end)

  claim readings[readings.size - 1].time == curve.end
}

pub proof fn adds_curve(settings: Settings, curves: [Curve], curve: Curve) {
  claim readings_of(settings, curves + [curve])
    == readings_of(settings, curves) + readings_from(settings, curve, curve.start)
  claim waterings_of(settings, curves + [curve])
    == waterings_of(settings, curves)
      + all_waterings_in(settings, curve, readings_of(settings, curves).size)
}

// A curve that's an interval longer has one more reading.
pub proof fn has_one_more(settings: Settings, short: Curve, long: Curve, time: u32) {
  require short.start <= time <= short.end,
    long.start == short.start,
    long.end == short.end + settings.interval
  decreases short.end - time
  claim readings_from(settings, long, time).size == readings_from(settings, short, time).size + 1

  if short.end - time >= settings.interval {
    has_one_more(settings, short, long, u32(time + settings.interval))
  }
}

pub proof fn earlier_rises_come_first(settings: Settings, taken: [Reading], count: Int) {
  require 0 <= count <= taken.size
  decreases taken.size
  claim rises_in(settings, taken[..count]).is_prefix_of(rises_in(settings, taken))

  if count < taken.size {
    earlier_rises_come_first(settings, taken[..taken.size - 1], count)
  }
}

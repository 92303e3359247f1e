// The readings and waterings that a chain of curves stands for. None of this is compiled.

import ./chain { is_chain }
import ./curve { Curve, Reading }
import ./settings { Settings }

pub spec fn readings_of(settings: Settings, curves: [Curve]) -> [Reading] {
  curves.flat_map(curve => readings_from(settings, curve, curve.start))
}

// A curve's readings, one for each interval from `time` to its end.
pub spec fn readings_from(settings: Settings, curve: Curve, time: u32) -> List<Reading> {
  require curve.start <= time <= curve.end
  decreases curve.end - time
  claim result.size >= 1 and result[result.size - 1].time + settings.interval > curve.end
  claim every at, reading in result {
    reading.time == time + at * settings.interval
      and time <= reading.time <= curve.end
      and reading.moisture == curve.moisture_at(settings, reading.time)
  }

  first = Reading { time, moisture: curve.moisture_at(settings, time) }
  if curve.end - time < settings.interval { return [first] }
  [first] + readings_from(settings, curve, u32(time + settings.interval))
}

// The position of each watering among the readings.
pub spec fn waterings_of(settings: Settings, curves: [Curve]) -> [Int] {
  last = curves.last() else return []
  earlier = curves[..curves.size - 1]
  waterings_of(settings, earlier)
    + if last.is_watering { [readings_of(settings, earlier).size] } else { [] }
}

// Whether these curves stand for the readings that a log took. This is rules 1 to 3 of NOTES.md.
pub spec fn stand_for(settings: Settings, curves: [Curve], taken: [Reading]) -> Bool {
  are_near(settings, readings_of(settings, curves), taken)
    and waterings_of(settings, curves) == rises_in(settings, taken)
}

// Whether there's one reading for each that was taken, at its time and within the tolerance.
pub spec fn are_near(settings: Settings, readings: [Reading], taken: [Reading]) -> Bool {
  readings.size == taken.size and every at in 0..taken.size {
    readings[at].time == taken[at].time
      and (Int(readings[at].moisture) - taken[at].moisture).abs() <= settings.tolerance
  }
}

// The position of each reading that's more than the threshold above the one before.
pub spec fn rises_in(settings: Settings, taken: [Reading]) -> [Int] {
  at = taken.size - 1
  if at < 1 { return [] }
  rose = Int(taken[at].moisture) - taken[at - 1].moisture > settings.watering_threshold
  rises_in(settings, taken[..at]) + if rose { [at] } else { [] }
}

// Whether no curve ends more than twice the tolerance below where it, or an earlier one, starts.
pub spec fn hardly_fall(settings: Settings, curves: [Curve]) -> Bool {
  every a in curves {
    every b in curves {
      a.start > b.end
        or a.moisture_at(settings, a.start) - b.moisture_at(settings, b.end)
          <= 2 * settings.tolerance
    }
  }
}

pub spec fn never_fall(taken: [Reading]) -> Bool {
  every a in taken {
    every b in taken { a.time > b.time or a.moisture <= b.moisture }
  }
}

pub proof fn tolerance_hides_any_fall(settings: Settings, curves: [Curve], taken: [Reading]) {
  require is_chain(settings, curves), stand_for(settings, curves, taken), never_fall(taken)
  claim hardly_fall(settings, curves)

  is_in_order(settings, curves)
  prove every a in curves {
    readings_of(settings, curves)
      .has(Reading { time: a.start, moisture: a.moisture_at(settings, a.start) })
  } by {
    chain_has_reading(settings, curves, Reading {
      time: a.start,
      moisture: a.moisture_at(settings, a.start),
    })
  }

  prove every b in curves {
    readings_of(settings, curves)
      .has(Reading { time: b.end, moisture: b.moisture_at(settings, b.end) })
  } by {
    chain_has_reading(settings, curves, Reading {
      time: b.end,
      moisture: b.moisture_at(settings, b.end),
    })
  }
}

pub proof fn starts_with_first(settings: Settings, curves: [Curve]) {
  claim if curves.first() is some(first) {
    readings_of(settings, curves)
      == readings_from(settings, first, first.start) + readings_of(settings, curves[1..])
  }
}

// Curves don't overlap, and each starts and ends on the schedule.
pub proof fn is_in_order(settings: Settings, curves: [Curve]) {
  require is_chain(settings, curves)
  decreases curves.size
  claim every curve in curves { settings.is_due(curve.start) and settings.is_due(curve.end) }
  claim every b in 0..curves.size {
    every a in 0..b { curves[a].end < curves[b].start }
  }

  if curves.size > 0 { is_in_order(settings, curves[..curves.size - 1]) }
}

// A curve has a reading at each time in it that's on the schedule, and at no other.
pub proof fn curve_has_reading(settings: Settings, curve: Curve, reading: Reading) {
  spec readings = readings_from(settings, curve, curve.start)

  require settings.is_due(curve.start)

  claim readings.has(reading) == curve.gives(settings, reading)

  if curve.gives(settings, reading) {
    at = (reading.time - curve.start) / settings.interval
    prove reading.time == curve.start + at * settings.interval
    prove readings[at] == reading
  }
}

pub proof fn chain_has_reading(settings: Settings, curves: [Curve], reading: Reading) {
  require is_chain(settings, curves)
  decreases curves.size
  claim readings_of(settings, curves).has(reading)
    == any curve in curves { curve.gives(settings, reading) }

  if curves.last() is some(last) {
    chain_has_reading(settings, curves[..curves.size - 1], reading)
    curve_has_reading(settings, last, reading)
  }
}

// Where a watering is, among the waterings and among the readings.
pub proof fn finds_watering(settings: Settings, curves: [Curve], at: Int) {
  spec (before, curve) = (curves[at - 1], curves[at])
  spec number = waterings_of(settings, curves[..at]).size
  spec position = readings_of(settings, curves[..at]).size
  spec readings = readings_of(settings, curves)

  require is_chain(settings, curves), 0 < at < curves.size, curves[at].is_watering
  decreases curves.size

  claim number < waterings_of(settings, curves).size
    and waterings_of(settings, curves)[number] == position
  claim 0 < position < readings.size
    and readings[position - 1]
      == Reading { time: before.end, moisture: before.moisture_at(settings, before.end) }
    and readings[position]
      == Reading { time: curve.start, moisture: curve.moisture_at(settings, curve.start) }

  earlier = curves[..curves.size - 1]
  if at < earlier.size {
    finds_watering(settings, earlier, at)
  } else {
    ends_at_its_end(settings, before)
  }
}

pub proof fn ends_at_its_end(settings: Settings, curve: Curve) {
  spec readings = readings_from(settings, curve, curve.start)

  require settings.is_due(curve.start), settings.is_due(curve.end)

  claim readings[readings.size - 1].time == curve.end
}

pub proof fn adds_curve(settings: Settings, curves: [Curve], curve: Curve) {
  claim readings_of(settings, curves + [curve])
    == readings_of(settings, curves) + readings_from(settings, curve, curve.start)
  claim waterings_of(settings, curves + [curve])
    == waterings_of(settings, curves)
      + if curve.is_watering { [readings_of(settings, curves).size] } else { [] }
}

// A curve that's an interval longer has one more reading.
pub proof fn has_one_more(settings: Settings, short: Curve, long: Curve, time: u32) {
  require short.start <= time <= short.end,
    long.start == short.start,
    long.end == short.end + settings.interval
  decreases short.end - time
  claim readings_from(settings, long, time).size == readings_from(settings, short, time).size + 1

  if short.end - time >= settings.interval {
    has_one_more(settings, short, long, u32(time + settings.interval))
  }
}

pub proof fn earlier_rises_come_first(settings: Settings, taken: [Reading], count: Int) {
  require 0 <= count <= taken.size
  decreases taken.size
  claim rises_in(settings, taken[..count]).is_prefix_of(rises_in(settings, taken))

  if count < taken.size {
    earlier_rises_come_first(settings, taken[..taken.size - 1], count)
  }
}

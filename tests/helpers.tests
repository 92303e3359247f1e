import math
import random
import soilcurve { BedLog, History, Reading, Settings }

pub const hour = 3600

pub const hourly = Settings {
  start: 0,
  interval: hour,
  tolerance: 10,
  watering_threshold: 30,
  dry: 80,
}

pub const soaked = Settings { ..hourly, soak_step: 8 }

// What happens before a reading.
pub type Event =
  | stay
  | drift(i8)
  | rise_by_threshold
  | rise_past_threshold
  | soak(rise: u8, count: u8)
  | jump(u16)
  | miss(u8)
  | dry_out(u8, seed: u8)

// Returns readings on the schedule, for as long as the clock lasts.
pub fn readings_of(settings: Settings, events: [Event]) -> List<Reading> {
  var levels = List<Int?>(), level = 300
  for event in events {
    match event {
      :stay => {}
      :drift(change) => level += change
      :rise_by_threshold => level += settings.watering_threshold
      :rise_past_threshold => level += Int(settings.watering_threshold) + 1
      :soak(rise, count) => {
        for _ in 0..count % 12 {
          level += rise % 48
          levels.push(level)
        }
      }
      :jump(to) => level = to
      :miss(count) => levels.grow_by(count, none)
      :dry_out(count, seed) => {
        var rng = random.new(seed)
        for _ in 0..count {
          level += (Int(settings.dry) - level) / 50 + rng.between(-1, 1)
          levels.push(level)
        }
      }
    }

    level = level.clamp(0, 65535)
    levels.push(level)
  }

  var readings = List<Reading>()
  for slot, maybe in levels {
    time = u32.of(Int(settings.start) + slot * Int(settings.interval)) else break
    if maybe is some(moisture) {
      readings.push(Reading { time, moisture: u16(moisture.clamp(0, 65535)) })
    }
  }

  readings
}

// The plain version of a log is the list of readings that it took.
pub fn expect_holds(history: History, taken: [Reading]) {
  reproduced = history.readings().list()
  expect reproduced.map(reading => reading.time) == taken.map(reading => reading.time)
  for at, reading in taken {
    expect (Int(reproduced[at].moisture) - Int(reading.moisture)).abs()
      <= history.settings.tolerance
  }

  rises = find_rises(history.settings, taken)
  waterings = history.waterings().list()
  expect waterings.map(watering => watering.time) == rises.map(at => taken[at].time)
  for number, at in rises {
    watering = waterings[number]
    expect Reading { time: watering.time, moisture: watering.peak } == reproduced[at]
    expect Reading { time: watering.previous_time, moisture: watering.previous_moisture }
      == reproduced[at - 1]
  }

  expect history.soakings().map(soaking => (soaking.foot, soaking.top))
    == find_soakings(history.settings, taken)
      .map(((foot, top)) => (reproduced[foot], reproduced[top]))
}

// Returns the positions of each soaking's foot and top.
pub fn find_soakings(settings: Settings, readings: [Reading]) -> List<(Int, Int)> {
  var step = settings.soak_step else settings.watering_threshold
  if step > settings.watering_threshold { step = settings.watering_threshold }
  levels = readings.map(reading => Int(reading.moisture))
  var found = List<(Int, Int)>(), foot = 0
  while foot < levels.size {
    var top = foot
    while top + 1 < levels.size and levels[top + 1] - levels[top] > step { top += 1 }
    if levels[top] - levels[foot] > settings.watering_threshold { found.push((foot, top)) }
    foot = top + 1
  }

  found
}

// Returns the position of each reading that's more than the threshold above the one before.
fn find_rises(settings: Settings, readings: [Reading]) -> List<Int> {
  var positions = List<Int>()
  for at in 1..readings.size {
    rise = Int(readings[at].moisture) - Int(readings[at - 1].moisture)
    if rise > settings.watering_threshold { positions.push(at) }
  }

  positions
}

// Returns a reading for each hour, rounded to the nearest whole number.
pub fn sensed(count: Int, level: fn(Int) -> F64) -> List<Reading> {
  List.filled_by(count, hours => Reading {
    time: u32(hours * hour),
    moisture: u16(level(hours).round().to_int_clamped(0, 65535)),
  })
}

pub fn left_after(hours: Int, half_life: Int) -> F64 { F64(0.5).pow(F64(hours) / F64(half_life)) }

// A bed that's just been watered to 400, and drains by half in 3 hours and dries by half in 120.
pub fn fall(hours: F64) -> F64 {
  80.0 + 240.0 * F64(0.5).pow(hours / 120.0) + 80.0 * F64(0.5).pow(hours / 3.0)
}

// 180 days of that bed. In the last hours of every fourth day, it climbs steadily back to 400.
pub fn drip(soak_hours: Int, interval: Int = hour) -> List<Reading> {
  foot = F64(96 - soak_hours)
  List.filled_by(4320 * hour / interval + 1, slot => {
    age = F64(slot * interval % (96 * hour)) / F64(hour)
    level = if age <= foot {
      fall(age)
    } else {
      fall(foot) + (400.0 - fall(foot)) * (age - foot) / F64(soak_hours)
    }

    Reading { time: u32(slot * interval), moisture: u16(level.round().to_int_clamped(0, 65535)) }
  })
}

// 180 days of a bed that's watered every fourth day, and dries by half in this many hours.
pub fn season(half_life: Int, first_age: Int = 0) -> List<Reading> {
  sensed(180 * 24, hours => {
    age = (hours + first_age) % 96
    80.0 + 240.0 * left_after(age, half_life) + 80.0 * left_after(age, 3)
  })
}

// A watering and then four days, from true exponentials.
pub fn cycle_of(draining_hours: F64, drying_hours: F64) -> List<u16?> {
  List.filled_by(96, hours => {
    held = 400.0 * F64(0.5).pow(F64(hours) / drying_hours)
    excess = 200.0 * F64(0.5).pow(F64(hours) / draining_hours)
    u16.of((80.0 + held + excess).round().to_int_clamped(0, 65535))
  })
}

// A watering and the four readings after it, at any interval.
pub fn logged_each(interval: Int) -> BedLog<8192> {
  levels = [u16(200), 400, 289, 262, 238, 218]
  readings = List.filled_by(6, at => Reading { time: u32(at * interval), moisture: levels[at] })
  logged(readings, settings: Settings { ..hourly, interval: u32(interval) })
}

pub fn hour_of_day(reading: Reading) -> Int { Int(reading.time) / hour % 24 }

// A solar logger is off at night.
pub fn by_day(readings: [Reading]) -> List<Reading> {
  readings.filter(reading => 7 <= hour_of_day(reading) <= 19)
}

// Returns a reading for each hour, and misses those that are none.
pub fn each_hour(levels: [u16?]) -> List<Reading> {
  var readings = List<Reading>()
  for hours, level in levels {
    if level is some(moisture) { readings.push(Reading { time: u32(hours * hour), moisture }) }
  }

  readings
}

// Fails if the readings don't fit. It resumes from the log alone, before each hour that's a
// multiple of `restart_hours`.
pub fn logged_in<capacity>(
  readings: [Reading],
  restart_hours: Int? = none,
  settings: Settings = hourly,
) -> BedLog<capacity> {
  var log = BedLog<capacity>.new(settings)
  for reading in readings {
    if restart_hours is some(period) and Int(reading.time) / hour % period == 0 {
      log = BedLog<capacity>.resume(log.bytes())
    }

    log.record(reading.time, reading.moisture)
  }

  log
}

// The same, with room to spare.
pub fn logged(
  readings: [Reading],
  restart_hours: Int? = none,
  settings: Settings = hourly,
) -> BedLog<8192> {
  logged_in<8192>(readings, restart_hours, settings)
}

pub type Restart = stay_on | with_state | from_bytes

// The logger loses its memory, and goes on from what it saved.
pub fn restarted<capacity>(
  log: BedLog<capacity>,
  restart: Restart = :with_state,
) -> BedLog<capacity> {
  match restart {
    :stay_on => log
    :with_state => BedLog<capacity>.resume_with_state(log.bytes(), log.state())
    :from_bytes => BedLog<capacity>.resume(log.bytes())
  }
}

pub fn watering_hours<capacity>(log: BedLog<capacity>) -> List<Int> {
  log.history().waterings().map(watering => Int(watering.time) / hour)
}

// Returns the hours of each soaking's foot and top.
pub fn soaking_hours<capacity>(log: BedLog<capacity>) -> List<(Int, Int)> {
  log.history().soakings().map(found => (Int(found.foot.time) / hour, Int(found.top.time) / hour))
}

pub type Gaps = unbroken | nights | all_but_noon | a_third_at_random
pub type Period = Int where 1 <= it <= 200

pub fn with_gaps(readings: [Reading], gaps: Gaps, seed: Int) -> List<Reading> {
  var rng = random.new(seed)
  match gaps {
    :unbroken => copy readings
    :nights => by_day(readings)
    :all_but_noon => readings.filter(reading => hour_of_day(reading) == 12)
    :a_third_at_random => readings.filter(_ => rng.below(3) > 0)
  }
}

pub fn wave(hours: Int) -> F64 { (F64(hours - 9) / 24.0 * math.tau).sin() }

// Expects a half-life that's within `percent` of this many hours.
pub fn expect_about(seconds: Int?, hours: Int, percent: Int = 25) {
  expect seconds is not none
  expect 100 * (try seconds - hours * hour).abs() <= percent * hours * hour
}

import soilcurve { BedLog, HalfLives, History, Reading, Settings }
import ../demo/garden
import ./helpers {
  Gaps, Period, by_day, cycle_of, drip, each_hour, expect_about, fall, hour, hour_of_day, hourly,
  left_after, logged, logged_each, logged_in, season, sensed, soaked, wave, with_gaps,
}

fn spell(half_life: Int) -> List<Reading> {
  sensed(240, hours => 80.0 + 300.0 * left_after(hours, half_life))
}

test "a dry spell has its half-life when the nights are missing" {
  half_life = each(120, 240)
  expect_about(logged(by_day(spell(half_life))).history().half_lives().drying, half_life)
}

test "a dry spell has its half-life with one reading a day" {
  readings = spell(120).filter(reading => hour_of_day(reading) == 12)
  expect readings.map(reading => reading.moisture)
    == [360, 324, 292, 265, 241, 220, 202, 186, 172, 160]
  expect_about(logged(readings).history().half_lives().drying, 120)
}

test "one reading a day still shows drying" {
  expect 99 * hour <= try logged_each(86_400).history().half_lives().drying <= 165 * hour
}

test "a season and each of its waterings have a half-life when the nights are missing" {
  log = logged(by_day(season(120)))
  expect_about(log.history().half_lives().drying, 120)
  expect log.history().waterings().count() == 44
  for watering in log.history().waterings() { expect watering.half_lives.drying is not none }
}

test "a restart each day doesn't change the drying half-life" {
  half_life = each(168, 240)
  expect_about(
    logged(season(half_life), restart_hours: 24).history().half_lives().drying,
    half_life,
  )
}

test "a bed whose curves keep the starting rate still has its own half-life" {
  expect_about(logged(season(240, first_age: 78)).history().half_lives().drying, 240)
}

type HalfLife = Int where 48 <= it <= 400
type LongCycleHours = Int where 96 <= it <= 200
type Excess = Int where 0 <= it <= 200

// The tolerance is small beside each fall, so the stored readings do show the half-life.
test "however the readings are broken up, each watering has the bed's own half-life" (
  half_life: HalfLife,
  cycle: LongCycleHours,
  excess: Excess,
  gaps: Gaps,
  restart_hours: Period?,
  seed: u8,
) {
  readings = sensed(5 * cycle, hours => {
    age = hours % cycle
    80.0 + 600.0 * left_after(age, half_life) + F64(excess) * left_after(age, 3)
  })

  log = logged(with_gaps(readings, gaps, seed), restart_hours, Settings { ..hourly, tolerance: 3 })
  expect_about(log.history().half_lives().drying, half_life)
  expect log.history().waterings().count() == 4
  for watering in log.history().waterings() { expect_about(watering.half_lives.drying, half_life) }
}

test "a stored fall of over twice the tolerance is seen after 36 hours, however it's broken up" (
  half_life: HalfLife,
  count: u8,
  gaps: Gaps,
  restart_hours: Period?,
  seed: u8,
) {
  log = logged(with_gaps(spell(half_life).first_items(count), gaps, seed), restart_hours)
  stored = log.history().readings().map(reading => Int(reading.moisture))
  fall = (stored.first() else 0) - (stored.last() else 0)
  times = log.history().readings().map(reading => Int(reading.time))
  seconds = (times.last() else 0) - (times.first() else 0)
  expect (log.history().half_lives().drying is not none)
    == (fall > 2 * hourly.tolerance and seconds >= 36 * hour)
}

test "a wobble of three times the tolerance isn't taken for drying, or for a shower" {
  half_life = each(48, 120, 240)
  readings = sensed(240, hours => 80.0 + 300.0 * left_after(hours, half_life) + 30.0 * wave(hours))
  log = logged(with_gaps(readings, each(Gaps.unbroken, :nights), 0), each(none, 1, 24))
  expect_about(log.history().half_lives().drying, half_life)
}

test "water that comes too gently to be a watering doesn't hide the drying" {
  // It gains 10 an hour for 15 hours, and then dries for the rest of five days.
  showered = sensed(600, hours => {
    age = hours % 120
    80.0 + if age < 15 { 150.0 + 10.0 * F64(age) } else { 300.0 * left_after(age - 15, 105) }
  })

  // It gains 12 a day for 20 days, and then dries.
  dripped = sensed(720, hours => {
    80.0 + if hours < 480 { 60.0 + F64(hours) / 2.0 } else { 300.0 * left_after(hours - 480, 105) }
  })

  log = logged(showered, each(none, 1))
  expect log.history().waterings().count() == 0
  expect_about(log.history().half_lives().drying, 105)

  // The drip is time in which it didn't dry, so this is a mean of 0 and the bed's own speed.
  expect_about(logged(dripped).history().half_lives().drying, 3 * 105)
}

test "a bed that stays dry, stays level or only gets wetter has no drying half-life" {
  levels = each(
    List<u16?>.filled(2000, hourly.dry),
    List<u16?>.filled(24, 300),
    List<u16?>.filled_by(200, hours => u16(200 + 2 * hours)),
    List<u16?>.filled_by(2000, hours => u16(if hours == 0 { 200 } else { 400 })),
  )

  expect logged_in<512>(each_hour(levels)).history().half_lives().drying is none
}

test "a bed that stood dry for two months before it was planted has its own half-life" {
  var levels = List<u16?>.filled(60 * 24, hourly.dry)
  for _ in 0..7 { levels += cycle_of(1.0, 24.0) }
  expect_about(logged_in<512>(each_hour(levels)).history().half_lives().drying, 24, percent: 20)
}

test "standing dry for any time doesn't change the drying half-life" (days: u8, below_dry: u8) {
  // Over four days, curves of 216 and 276 hours both fit a tolerance of 10.
  (drying_hours, tolerance) = each((24, 10), (48, 10), (276, 3))
  var levels = List<u16?>.filled(Int(days) * 24, hourly.dry - below_dry % 80)
  for _ in 0..7 { levels += cycle_of(1.0, F64(drying_hours)) }
  log = logged_in<512>(each_hour(levels), settings: Settings {
    ..hourly,
    tolerance: u16(tolerance),
  })

  expect_about(log.history().half_lives().drying, drying_hours, percent: 20)
}

test "time spent dry isn't counted, whether or not it has readings" {
  readings = sensed(100 * 24, hours => 80.0 + 300.0 * left_after(hours, 48))
  (from, to) = each((0, 0), (3, 99), (20, 99))
  kept = readings.filter(reading => not (from * 24 <= Int(reading.time) / hour < to * 24))
  expect_about(logged(kept, each(none, 24)).history().half_lives().drying, 48)
}

test "a bed that's dry after a gap dried at least that fast" {
  // Ten days take 320 down to the tolerance, which is five halvings.
  log = logged([Reading { time: 0, moisture: 400 }, Reading { time: 240 * hour, moisture: 80 }])
  expect_about(log.history().half_lives().drying, 48)
}

test "a long gap that ends dry doesn't outweigh a season" {
  readings = season(120)[..4230] + [Reading { time: 8000 * hour, moisture: 80 }]
  expect_about(logged(readings).history().half_lives().drying, 120)
}

test "draining isn't taken for drying" {
  readings = sensed(960, hours => 300.0 + 200.0 * left_after((hours + 95) % 96, 3))
  log = logged(with_gaps(readings, each(Gaps.all), 0), each(none, 1, 24))
  if log.history().half_lives().drying is some(seconds) { expect seconds >= 50 * 24 * hour }
}

test "a fall is seen even if it's over by the time that the bed has drained" {
  readings =
    sensed(100, hours => if hours == 0 { 200.0 } else if hours < 5 { 400.0 } else { 398.0 })
  log = logged(readings, settings: Settings { ..hourly, tolerance: 0, dry: 398 - 100 })
  expect try log.history().half_lives().drying >= 100 * 24 * hour
}

test "drying can take as long as the clock, or as little as a second" {
  (seconds, least, most) = each((u32.max_value(), 1 << 27, 1 << 29), (u32(1), 512, 512))
  var log = BedLog<64>.new(Settings { start: 0, interval: 1, tolerance: 0, watering_threshold: 0 })
  log.record(0, 65535)
  log.record(seconds, 0)
  log.record(max(seconds, 36 * hour), 0)
  expect least <= try log.history().half_lives().drying <= most
}

test "a simulated soil has its own half-life, with gaps or restarts" {
  soil = garden.soils[each(0..3)]
  (gaps, restart_hours) =
    each<(Gaps, Int?)>((:nights, none), (:a_third_at_random, none), (:unbroken, 24))
  log = logged(with_gaps(garden.season(soil, 180, hour, 1), gaps, 0), restart_hours)
  expect_about(
    log.history().half_lives().drying,
    try (F64(2).ln() / soil.daily_loss * 24.0).to_int(),
  )
}

test "a season of slow soaks drains and dries, and so does each soaking but the last" {
  (soak_hours, interval) = each((8, hour), (2, hour / 4))
  log = logged(drip(soak_hours, interval), settings: Settings { ..soaked, interval: u32(interval) })
  expect log.history().half_lives().draining is not none
  expect_about(log.history().half_lives().drying, 120)
  soakings = log.history().soakings().list()
  expect soakings.size == 45
  for soaking in soakings[..44] { expect_about(soaking.half_lives.drying, 120) }
  expect soakings[44].half_lives == HalfLives { draining: none, drying: none }
}

test "the time spent climbing in a soaking isn't counted, even before it passes the threshold" {
  // It dries for four days, and then gains 1 an hour for five, which the tolerance hides at first.
  readings = sensed(5 * 216, hours => {
    age = hours % 216
    80.0 + 240.0 * left_after(min(age, 96), 96) + F64(max(age - 96, 0))
  })

  settings = Settings { ..hourly, tolerance: 3, watering_threshold: 100, soak_step: 0 }
  log = logged(readings, each(none, 1), settings)
  expect_about(log.history().half_lives().drying, 96)
  expect log.history().soakings().count() == 5
  for soaking in log.history().soakings().list()[..4] {
    expect_about(soaking.half_lives.drying, 96)
  }
}

test "a soak step changes no half-life of a bed that's only watered suddenly" {
  readings = season(each(48, 120, 240))
  (plain, with_step) = (logged(readings), logged(readings, settings: soaked))
  expect with_step.history().half_lives() == plain.history().half_lives()
  expect with_step.history().waterings().list() == plain.history().waterings().list()
  expect with_step.history().soakings().list() == plain.history().soakings().list()
}

test "of a soak's three waterings, only the last has half-lives, with a soak step or without" {
  log = logged(drip(3), settings: each(hourly, soaked))
  waterings = log.history().waterings().list()
  for number, soaking in log.history().soakings().list()[..44] {
    for watering in waterings[3 * number..3 * number + 2] {
      expect watering.half_lives == HalfLives { draining: none, drying: none }
    }

    expect waterings[3 * number + 2].half_lives == soaking.half_lives
    expect soaking.half_lives.draining is not none
    expect_about(soaking.half_lives.drying, 120)
  }
}

test "a gap between a soaking's foot and its first step isn't counted as drying" {
  // Taken for drying, those twelve level days would make the half-life far too long.
  climb = [Reading { time: 400 * hour, moisture: 262 }, Reading { time: 402 * hour, moisture: 400 }]
  readings =
    sensed(97, hours => if hours == 0 { 200.0 } else { 80.0 + 300.0 * left_after(hours, 120) })
  log = logged(readings + climb, settings: soaked)
  soakings = log.history().soakings().list()
  expect soakings.map(soaking => soaking.foot.time) == [0, 96 * hour]
  expect_about(soakings[0].half_lives.drying, 120)
  expect_about(log.history().half_lives().drying, 120)
}

// Returns whether the log has a drying half-life, then each watering, and then each soaking.
fn has_drying(history: History) -> (Bool, List<Bool>, List<Bool>) {
  (
    history.half_lives().drying is not none,
    history.waterings().map(watering => watering.half_lives.drying is not none),
    history.soakings().map(soaking => soaking.half_lives.drying is not none),
  )
}

test "a bed on a daily timer drains, but has no drying half-life" {
  levels = [380.0, 340.0, 320.0, 310.0, 305.0, 302.0]
  readings =
    sensed(180 * 24, hours => if hours % 24 < 18 { 300.0 } else { levels[hours % 24 - 18] })
  (from, count) = each((0, 180), (18, 179))
  log = logged(readings[from..], settings: Settings { ..hourly, tolerance: each(u16(10), 0) })
  expect has_drying(log.history()) == (false, List.filled(count, false), List.filled(count, false))
  expect log.history().half_lives().draining is not none
}

test "a bed that only drains has a very long drying half-life if it's watered every fourth day" {
  levels = [380.0, 340.0, 320.0, 310.0, 305.0, 302.0]
  readings = sensed(180 * 24, hours => levels.get(hours % 96 - 18) else 300.0)
  log = logged(readings, settings: Settings { ..hourly, tolerance: each(u16(10), 0) })
  expect try log.history().half_lives().drying >= 30 * 24 * hour
}

test "pausing a daily timer once gets the bed's drying half-life" {
  log = logged(sensed(180 * 24, hours => {
    fall(F64(if 2154 <= hours <= 2273 { hours - 2154 } else { (hours + 6) % 24 }))
  }))

  waterings = log.history().waterings().list()
  expect waterings.size == 176
  expect waterings.filter(found => found.half_lives.drying is not none).map(found => found.time)
    == [2154 * hour]
  expect_about(log.history().half_lives().drying, 120)
}

test "it takes 36 hours to show drying, with a watering or without" {
  readings =
    sensed(38, hours => if hours == 0 { 200.0 } else { 80.0 + 320.0 * left_after(hours - 1, 48) })
  expect has_drying(logged(readings[..=36]).history()) == (false, [false], [false])
  expect has_drying(logged(readings[..=37]).history()) == (true, [true], [true])
  expect has_drying(logged(readings[1..=36]).history()) == (false, [], [])
  expect has_drying(logged(readings[1..=37]).history()) == (true, [], [])
}

type GentleSteps = Int where 0 <= it <= 3
type FallingHours = Int where 24 <= it <= 42

// A fall, and then a watering with some steps on each side that only a soak step counts.
data Round { hours: FallingHours, before: GentleSteps, after: GentleSteps }

fn readings_in(rounds: [Round], last_hours: FallingHours) -> List<Reading> {
  var changes = List<Int>()
  for round in rounds {
    changes.grow_by(round.hours, -5)
    changes.grow_by(round.before, 12)
    changes.push(100)
    changes.grow_by(round.after, 12)
  }

  changes.grow_by(last_hours, -5)
  sensed(changes.size + 1, hours => F64(2000 + changes[..hours].sum()))
}

// Whether each time from a start to its end is at least 36 hours.
fn are_long(starts: [u32], ends: [u32]) -> List<Bool> {
  List.filled_by(starts.size, at => ends[at] - starts[at] >= 36 * hour)
}

test "just the stretches of 36 hours or more say anything about drying" (
  rounds: List<Round>,
  last_hours: FallingHours,
  restart_hours: Period?,
  seed: u8,
) {
  all = readings_in(rounds.first_items(8), last_hours)
  readings = with_gaps(all, each(Gaps.unbroken, :a_third_at_random), seed)
  (first, last) = ((try readings.first()).time, (try readings.last()).time)
  log = logged(readings, restart_hours, each(hourly, soaked))
  (waterings, soakings) = (log.history().waterings().list(), log.history().soakings().list())
  long_waterings = are_long(
    [first] + waterings.map(watering => watering.time),
    waterings.map(watering => watering.previous_time) + [last],
  )

  long_soakings = are_long(
    [first] + soakings.map(soaking => soaking.top.time),
    soakings.map(soaking => soaking.foot.time) + [last],
  )

  expect has_drying(log.history())
    == (long_soakings.has(true), long_waterings[1..], long_soakings[1..])

  // The short ones don't count toward the log's, so it lies among those of the long ones.
  listed = soakings.filter_map(soaking => soaking.half_lives.drying)
  if not long_soakings[0] and log.history().half_lives().drying is some(seconds) {
    expect try listed.min() <= seconds <= try listed.max()
  }
}

test "a slow drip doesn't hide the drying before it" {
  // It dries for ten days, and then gains 12 a day.
  days = each(10, 20, 25, 30)
  readings = sensed(days * 24 + 1, hours => {
    if hours <= 240 { 80.0 + 320.0 * left_after(hours, 120) } else { 40.0 + F64(hours) / 2.0 }
  })

  log = logged(readings)
  expect log.history().waterings().count() == 0
  expect_about(log.history().half_lives().drying, 12 * days)
}

type Days = Int where 5 <= it <= 12
type DailyGain = Int where 8 <= it <= 28

// The bed dries for some days, and then a drip wets it for some more.
data Drip { drying_days: Days, dripping_days: Days, daily_gain: DailyGain }

test "however gentle water comes, the drying half-life is the mean over time" (
  first: Drip,
  later: List<Drip>,
  gaps: Gaps,
  restart_hours: Period?,
  seed: u8,
) {
  var waters: List<F64> = [1000.0], drying_hours = 0
  for phase in [first] + later.first_items(2) {
    for _ in 0..24 * phase.drying_days { waters.push(try waters.last() * left_after(1, 168)) }
    for _ in 0..24 * phase.dripping_days {
      waters.push(try waters.last() + F64(phase.daily_gain) / 24.0)
    }

    drying_hours += 24 * phase.drying_days
  }

  // It starts either with the drying, or with a watering just before that.
  is_watered = each(false, true)
  readings = sensed(waters.size, hours => if is_watered and hours == 0 {
    200.0
  } else {
    80.0 + waters[hours]
  })

  kept = readings[..1] + with_gaps(readings[1..], gaps, seed)
  log = logged(kept, restart_hours, Settings { ..hourly, tolerance: each(u16(10), 3) })
  mean = 168 * waters.size / drying_hours
  expect_about(log.history().half_lives().drying, mean)
  expect log.history().waterings().count() == Int(is_watered)
  for watering in log.history().waterings() { expect_about(watering.half_lives.drying, mean) }
}

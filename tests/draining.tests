import soilcurve { BedLog, History, Reading, Settings }
import ../demo/garden
import ./helpers {
  Event, Gaps, Period, hour, hourly, left_after, logged, logged_each, readings_of, season, sensed,
  soaked, wave, with_gaps,
}

const tight = Settings { ..hourly, tolerance: 5 }

fn sand(seed: Int) -> List<Reading> { garden.season(garden.soils[0], 180, hour, seed) }
fn clay(seed: Int) -> List<Reading> { garden.season(garden.soils[2], 180, hour, seed) }

fn draining_of(readings: [Reading], settings: Settings) -> Int? {
  logged(readings, settings: settings).history().half_lives().draining
}

// A missing reading stays missing.
fn with_stray(readings: [Reading], hours: Int, moisture: u16) -> List<Reading> {
  readings.map(reading => {
    if reading.time == hours * hour { Reading { ..reading, moisture } } else { reading }
  })
}

// The soakings' draining half-lives, shortest first.
fn drainings_in(history: History) -> List<Int> {
  history.soakings().filter_map(soaking => soaking.half_lives.draining).sorted()
}

fn expect_median(history: History) {
  listed = drainings_in(history)
  expect history.half_lives().draining == listed.get(listed.size / 2)
}

test "one stray reading hardly moves clay's draining half-life" {
  expect clay(1).has(Reading { time: 203 * hour, moisture: 381 })
  settings = Settings { ..each(hourly, soaked), tolerance: each(u16(10), 5) }
  log = logged(with_stray(clay(1), 203, each(u16(381), 600, 450)), settings: settings)
  draining = try log.history().half_lives().draining
  expect 3 * hour <= draining <= 7 * hour
  expect draining > try draining_of(sand(1), settings)
  expect_median(log.history())
}

test "wherever a stray reading is, clay drains more slowly than sand" {
  seed = each(1..=10)
  (readings, sands) = (clay(seed), try draining_of(sand(seed), tight))
  for hours in 203..=4193 by 210 {
    expect try draining_of(with_stray(readings, hours, 600), tight) > sands
  }
}

type DrainingHours = Int where 1 <= it <= 10

// A watering, and the hours until the next. With an excess of 0 there's nothing to drain.
data Cycle { excess: u8, half_life: DrainingHours, hours: Period }

fn watered(cycles: [Cycle]) -> List<Reading> {
  var levels: List<F64> = [200.0]
  for cycle in cycles {
    for age in 0..=cycle.hours {
      excess = F64(cycle.excess) * left_after(age, cycle.half_life)
      levels.push(80.0 + 240.0 * left_after(age, 120) + excess)
    }
  }

  sensed(levels.size, hours => levels[hours])
}

test "however a bed was watered, its log has the median of its soakings' draining half-lives" (
  cycles: List<Cycle>,
  events: List<Event>,
  restart_hours: Period?,
) {
  settings = each(hourly, soaked, tight)
  readings = each(watered(cycles), readings_of(settings, events.first_items(60)))
  expect_median(logged(readings, restart_hours, settings).history())
}

test "no one soaking takes a log's draining half-life outside those of the others" (
  cycles: List<Cycle>,
  stray_hours: u8,
  stray: u16,
) {
  log = logged(with_stray(watered(cycles), stray_hours, stray), settings: each(hourly, soaked))
  listed = log.history().soakings().map(soaking => soaking.half_lives.draining)
  draining = log.history().half_lives().draining
  for odd in 0..listed.size {
    others = (listed[..odd] + listed[odd + 1..]).filter_map(seconds => seconds)
    if others.size >= 2 { expect try others.min() <= try draining <= try others.max() }
  }
}

fn expect_no_draining(history: History) {
  expect history.half_lives().draining is none
  for watering in history.waterings() { expect watering.half_lives.draining is none }
  for soaking in history.soakings() { expect soaking.half_lives.draining is none }
}

test "a bed that only dries has no draining half-life, whenever its logger started" {
  first_age = each(0..96)
  readings = sensed(180 * 24, hours => 80.0 + 320.0 * left_after((hours + first_age) % 96, 48))
  expect_no_draining(logged(readings, settings: each(hourly, tight)).history())
}

test "a bed that dries fast, and does drain too, keeps its draining half-life" {
  expect 2 * hour <= try draining_of(season(48, each(0, 78)), tight) <= 5 * hour
}

// Anything faster is as fast as draining.
type DryingHours = Int where 11 <= it <= 120
type CycleHours = Int where 48 <= it <= 200
type Water = Int where 300 <= it <= 3000

test "steady drying is never taken for draining, however it's logged" (
  half_life: DryingHours,
  water: Water,
  cycle: CycleHours,
  first_age: u8,
  tolerance: u8,
  gaps: Gaps,
  restart_hours: Period?,
  seed: u8,
) {
  readings = sensed(
    4 * cycle,
    hours => 80.0 + F64(water) * left_after((hours + first_age) % cycle, half_life),
  )
  settings = Settings { ..each(hourly, soaked), tolerance: tolerance % 32 }
  expect_no_draining(logged(with_gaps(readings, gaps, seed), restart_hours, settings).history())
}

test "steady drying with a wobble isn't taken for draining, at whatever hour the bed is watered" {
  (half_life, watering_hour) = (each(48, 120), each(0..24))
  readings = sensed(30 * 24, hours => {
    80.0 + 320.0 * left_after((hours + 96 - watering_hour) % 96, half_life) + 10.0 * wave(hours)
  })

  expect_no_draining(logged(readings, settings: each(hourly, tight)).history())
}

// Slower draining, in a bed that dries fast, can be within the tolerance of steady drying.
test "a large excess that drains in a few hours is always seen" (cycle: CycleHours, first_age: u8) {
  (draining_hours, drying_hours) = (each(1, 4), each(48, 120, 400))
  readings = sensed(4 * cycle - Int(first_age) % cycle, hours => {
    age = (hours + first_age) % cycle
    80.0 + 240.0 * left_after(age, drying_hours) + 200.0 * left_after(age, draining_hours)
  })

  log = logged(readings, settings: each(hourly, tight))
  expect drainings_in(log.history()).size == 3
}

test "readings that are over six hours apart show no draining" {
  log = logged_each(each(86_400, 43_200, 21_601))
  expect log.history().waterings().count() == 1 and log.history().soakings().count() == 1
  expect_no_draining(log.history())
}

test "readings that are six hours apart still tell sand from clay" {
  settings = Settings { ..tight, interval: 6 * hour }
  sands = try draining_of(sand(1).filter(reading => reading.time % (6 * hour) == 0), settings)
  clays = try draining_of(clay(1).filter(reading => reading.time % (6 * hour) == 0), settings)
  expect sands < clays
}

test "a soak that pauses for a few minutes has no draining half-life" {
  var log = BedLog<64>.new(Settings { ..hourly, interval: 60 })
  for minutes, level in [200, 400, 400, 400, 500] { log.record(u32(minutes * 60), u16(level)) }
  expect log.history().half_lives().draining is none
}

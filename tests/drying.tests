import soilcurve { BedLog, HalfLives, Reading, Settings }
import ./helpers { hour, hourly, left_after, season, sensed }

fn spell(half_life: Int) -> List<Reading> {
  sensed(240, hours => 80.0 + 300.0 * left_after(hours, half_life))
}

fn hour_of_day(reading: Reading) -> Int { Int(reading.time) / hour % 24 }

// A solar logger is off at night.
fn by_day(readings: [Reading]) -> List<Reading> {
  readings.filter(reading => 7 <= hour_of_day(reading) <= 19)
}

// Resumes from the log alone, before each hour that's a multiple of `restart_hours`.
fn logged(
  readings: [Reading],
  restart_hours: Int? = none,
  settings: Settings = hourly,
) -> BedLog<8192> {
  var log = BedLog<8192>.new(settings)
  for reading in readings {
    if restart_hours is some(period) and Int(reading.time) / hour % period == 0 {
      log = BedLog<8192>.resume(log.bytes())
    }

    log.record(reading.time, reading.moisture)
  }

  log
}

fn expect_about(half_lives: HalfLives, hours: Int) {
  expect half_lives.drying is not none
  expect 0.75 <= F64(try half_lives.drying) / F64(hours * hour) <= 1.25
}

test "a dry spell has its half-life when the nights are missing" {
  half_life = each(120, 240)
  expect_about(logged(by_day(spell(half_life))).history().half_lives(), half_life)
}

test "a dry spell has its half-life with one reading a day" {
  readings = spell(120).filter(reading => hour_of_day(reading) == 12)
  expect readings.map(reading => reading.moisture)
    == [360, 324, 292, 265, 241, 220, 202, 186, 172, 160]
  expect_about(logged(readings).history().half_lives(), 120)
}

test "a season and each of its waterings have a half-life when the nights are missing" {
  log = logged(by_day(season(120)))
  expect_about(log.history().half_lives(), 120)
  expect log.history().waterings().count() == 44
  for watering in log.history().waterings() { expect watering.half_lives.drying is not none }
}

test "a restart each day doesn't change the drying half-life" {
  half_life = each(168, 240)
  expect_about(logged(season(half_life), restart_hours: 24).history().half_lives(), half_life)
}

test "a bed whose curves keep the starting rate still has its own half-life" {
  expect_about(logged(season(240, first_age: 78)).history().half_lives(), 240)
}

test "a level bed has no half-lives when the nights are missing" {
  log = logged(by_day(sensed(30 * 24, _ => 300.0)))
  expect log.history().half_lives() == HalfLives { draining: none, drying: none }
}

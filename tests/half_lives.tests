// Tests of both half-lives at once. draining.tests and drying.tests have those of just one.

import soilcurve { BedLog, HalfLives, History, Settings }
import ./helpers {
  Event, by_day, cycle_of, each_hour, expect_about, hour, hourly, logged, logged_in, readings_of,
  sensed, soaked,
}

test "each watering has its own half-lives" {
  var levels: List<u16?> = [100]
  for _ in 0..3 { levels += cycle_of(1.0, 48.0) }
  for _ in 0..3 { levels += cycle_of(4.0, 108.0) }
  log = logged_in<512>(each_hour(levels), settings: Settings { ..hourly, tolerance: 3 })
  found = log.history().waterings().map(watering => watering.half_lives)
  expect found.size == 6
  expect_about(found[2].draining, 1, percent: 20)
  expect_about(found[2].drying, 48, percent: 20)
  expect_about(found[5].draining, 4, percent: 20)
  expect_about(found[5].drying, 108, percent: 20)

  // The mean of the two drying speeds halves the water in 66 hours.
  expect_about(log.history().half_lives().drying, 66, percent: 20)
}

test "a rate that wasn't seen isn't reported" {
  unknown = HalfLives { draining: none, drying: none }
  expect logged(each_hour([])).history().half_lives() == unknown
  expect logged(each_hour([200, 400])).history().half_lives() == unknown
  expect logged_in<512>(each_hour(List<u16?>.filled(2000, 300))).history().half_lives() == unknown
}

test "a level bed has no half-lives when the nights are missing" {
  log = logged(by_day(sensed(30 * 24, _ => 300.0)))
  expect log.history().half_lives() == HalfLives { draining: none, drying: none }
}

fn expect_no_half_lives(history: History) {
  unknown = HalfLives { draining: none, drying: none }
  expect history.half_lives() == unknown
  for watering in history.waterings() { expect watering.half_lives == unknown }
  for soaking in history.soakings() { expect soaking.half_lives == unknown }
}

test "a bed whose readings never fall has no half-lives" (
  drawn: Settings,
  events: List<Event>,
  restarts: List<u8>,
) {
  settings = each(drawn, hourly, soaked, Settings { ..hourly, interval: 60 })
  var log = BedLog<65536>.new(settings), highest = u16(0)
  for at, reading in readings_of(settings, events) {
    if restarts.any(restart => restart == at) { log = BedLog<65536>.resume(log.bytes()) }
    highest = max(highest, reading.moisture)
    log.record(reading.time, highest)
  }

  expect_no_half_lives(log.history())
}

// A rise at the same hour each day is learned as a wobble, and the curves then fall to make up for
// it.
test "a bed that gets a little wetter each day has no half-lives" (
  rise: u8,
  hours: u8,
  tolerance: u8,
) {
  settings = Settings { ..hourly, tolerance: tolerance % 16, watering_threshold: 255 }
  var log = BedLog<8192>.new(settings), level = 200
  for slot in 0..30 * 24 {
    if slot % 24 <= hours % 24 { level += rise % 32 }
    log.record(u32(slot * hour), u16(level))
  }

  expect_no_half_lives(log.history())
}

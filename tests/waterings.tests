import soilcurve { HalfLives, BedLog, History, Settings }
import ./helpers {
  Event, each_hour, expect_about, hour, hourly, logged, logged_in, readings_of, soaked,
  watering_hours,
}

test "a rise has to be above the threshold" {
  expect watering_hours(logged(each_hour([200, 230, 230, 261, 261]))) == [3]
}

test "the first reading, a fall and a slow rise aren't waterings" {
  expect watering_hours(logged(each_hour([900, 100, 120, 140, 160, 180]))).is_empty()
}

test "each step of a long soak keeps its time" {
  expect watering_hours(logged(each_hour([200, 250, 300, 350, 340]))) == [1, 2, 3]
}

test "a tolerance that's wider than the threshold hides no watering" {
  loose = Settings { ..hourly, tolerance: 100, watering_threshold: 2 }
  expect watering_hours(logged(each_hour([200, 203, 202, 204, 207]), settings: loose)) == [1, 4]
}

test "a rise across missing readings says how long it went unseen" {
  log = logged(each_hour([200, 199, none, none, 300]))
  [watering] = log.history().waterings().list() else panic("there's one")
  expect watering.previous_time == hour and watering.time == 4 * hour
}

// A watering and then four days, from true exponentials.
fn cycle(draining_hours: F64, drying_hours: F64) -> List<u16?> {
  List.filled_by(96, hours => {
    held = 400.0 * F64(0.5).pow(F64(hours) / drying_hours)
    excess = 200.0 * F64(0.5).pow(F64(hours) / draining_hours)
    u16.of((80.0 + held + excess).round().to_int_clamped(0, 65535))
  })
}

test "each watering has its own half-lives" {
  var levels: List<u16?> = [100]
  for _ in 0..3 { levels += cycle(1.0, 48.0) }
  for _ in 0..3 { levels += cycle(4.0, 108.0) }
  log = logged_in<512>(each_hour(levels), settings: Settings { ..hourly, tolerance: 3 })
  found = log.history().waterings().map(watering => watering.half_lives)
  expect found.size == 6
  expect_about(found[2].draining, 1, percent: 20)
  expect_about(found[2].drying, 48, percent: 20)
  expect_about(found[5].draining, 4, percent: 20)
  expect_about(found[5].drying, 108, percent: 20)

  // The mean of the two drying speeds halves the water in 66 hours.
  expect_about(log.history().half_lives().drying, 66, percent: 20)
}

test "a rate that wasn't seen isn't reported" {
  unknown = HalfLives { draining: none, drying: none }
  expect logged(each_hour([])).history().half_lives() == unknown
  expect logged(each_hour([200, 400])).history().half_lives() == unknown
  expect logged_in<512>(each_hour(List<u16?>.filled(2000, 300))).history().half_lives() == unknown
}

test "a bed that stays dry, stays level or only gets wetter has no drying half-life" {
  levels = each(
    List<u16?>.filled(2000, hourly.dry),
    List<u16?>.filled(24, 300),
    List<u16?>.filled_by(200, hours => u16(200 + 2 * hours)),
    List<u16?>.filled_by(2000, hours => u16(if hours == 0 { 200 } else { 400 })),
  )

  expect logged_in<512>(each_hour(levels)).history().half_lives().drying is none
}

test "a soak that pauses for a few minutes has no draining half-life" {
  var log = BedLog<64>.new(Settings { ..hourly, interval: 60 })
  for minutes, level in [200, 400, 400, 400, 500] { log.record(u32(minutes * 60), u16(level)) }
  expect log.history().half_lives().draining is none
}

test "a bed that stood dry for two months before it was planted has its own half-life" {
  var levels = List<u16?>.filled(60 * 24, hourly.dry)
  for _ in 0..7 { levels += cycle(1.0, 24.0) }
  expect_about(logged_in<512>(each_hour(levels)).history().half_lives().drying, 24, percent: 20)
}

fn expect_no_half_lives(history: History) {
  unknown = HalfLives { draining: none, drying: none }
  expect history.half_lives() == unknown
  for watering in history.waterings() { expect watering.half_lives == unknown }
  for soaking in history.soakings() { expect soaking.half_lives == unknown }
}

test "a bed whose readings never fall has no half-lives" (
  drawn: Settings,
  events: List<Event>,
  restarts: List<u8>,
) {
  settings = each(drawn, hourly, soaked, Settings { ..hourly, interval: 60 })
  var log = BedLog<65536>.new(settings), highest = u16(0)
  for at, reading in readings_of(settings, events) {
    if restarts.any(restart => restart == at) { log = BedLog<65536>.resume(log.bytes()) }
    highest = max(highest, reading.moisture)
    log.record(reading.time, highest)
  }

  expect_no_half_lives(log.history())
}

// A rise at the same hour each day is learned as a wobble, and the curves then fall to make up for
// it.
test "nor has one that gets a little wetter each day" (rise: u8, hours: u8, tolerance: u8) {
  settings = Settings { ..hourly, tolerance: tolerance % 16, watering_threshold: 255 }
  var log = BedLog<8192>.new(settings), level = 200
  for slot in 0..30 * 24 {
    if slot % 24 <= hours % 24 { level += rise % 32 }
    log.record(u32(slot * hour), u16(level))
  }

  expect_no_half_lives(log.history())
}

test "standing dry for any time doesn't change the drying half-life" (days: u8, below_dry: u8) {
  // Over four days, curves of 216 and 276 hours both fit a tolerance of 10.
  (drying_hours, tolerance) = each((24, 10), (48, 10), (276, 3))
  var levels = List<u16?>.filled(Int(days) * 24, hourly.dry - below_dry % 80)
  for _ in 0..7 { levels += cycle(1.0, F64(drying_hours)) }
  log = logged_in<512>(each_hour(levels), settings: Settings {
    ..hourly,
    tolerance: u16(tolerance),
  })

  expect_about(log.history().half_lives().drying, drying_hours, percent: 20)
}

import soilcurve { BedLog, HalfLives, Reading, Settings }
import ./helpers {
  Event, drip, each_hour, expect_holds, fall, hour, hourly, logged, logged_in, readings_of, sensed,
  soaked, soaking_hours, watering_hours,
}

test "with no soak step, or one above the threshold, a run of waterings is one soaking" {
  log = logged(each_hour([200, 210, 260, 300, 312, 305]), settings: each(hourly, Settings {
    ..hourly,
    soak_step: 50,
  }))

  expect watering_hours(log) == [2, 3] and soaking_hours(log) == [(1, 3)]
}

test "missing readings don't break a run of waterings, but a level reading does" {
  expect soaking_hours(logged(each_hour([200, none, 260, none, none, 300, 300, 400])))
    == [(0, 5), (6, 7)]
}

test "a log with no rise has no soakings" {
  expect soaking_hours(logged(each_hour([]))) == []
    and soaking_hours(logged(each_hour([900, 100]))) == []
}

test "a climb is a soaking if it passes the threshold, whatever the tolerance" {
  settings = Settings { ..soaked, tolerance: each(u16(10), 0, 100) }
  log = logged(each_hour([200, 200, 208, 220, 235, 250, 250, 240]), settings: settings)
  expect soaking_hours(log) == [(2, 5)] and watering_hours(log) == []
  expect soaking_hours(logged(each_hour([200, 210, 220, 230, 225]), settings: settings)) == []
  expect soaking_hours(logged(each_hour([200, 210, 220, 231, 225]), settings: settings)) == [(0, 3)]
}

test "a soaking takes in the gentler steps around its waterings" {
  log = logged(each_hour([200, 210, 260, 300, 312, 305]), settings: soaked)
  expect watering_hours(log) == [2, 3] and soaking_hours(log) == [(0, 4)]
}

test "a rise of just the soak step ends a climb" {
  levels: List<u16?> = [200, 220, 240, 248, 268, 288]
  expect soaking_hours(logged(each_hour(levels), settings: soaked)) == [(0, 2), (3, 5)]
  expect soaking_hours(logged(each_hour(levels), settings: Settings { ..soaked, soak_step: 0 }))
    == [(0, 5)]
}

test "missing readings don't break a climb, and stay missing" {
  log = logged(each_hour([200, 200, 215, none, none, 230, 245, 240]), settings: soaked)
  expect soaking_hours(log) == [(1, 6)]
  expect log.history().moisture_at(3 * hour) is none and log.history().moisture_at(4 * hour) is none
}

test "a soaking is listed once it passes the threshold, and its top moves on" {
  (tolerance, restarts) = (each(u16(10), 100), each(false, true))
  var log = BedLog<64>.new(Settings { ..soaked, tolerance })
  for hours, level in [200, 215, 230, 245, 260] {
    if restarts { log = BedLog<64>.resume(log.bytes()) }
    log.record(u32(hours * hour), u16(level))
    expect soaking_hours(log) == if hours < 3 { [] } else { [(0, hours)] }
    for soaking in log.history().soakings() {
      expect soaking.half_lives == HalfLives { draining: none, drying: none }
    }
  }
}

// Each bit of `restarts` says whether there's one from the log alone before a reading, in turn.
test "after each reading, a log lists just the soakings so far, however often it restarts" (
  events: List<Event>,
  step: u8,
  tolerance: u8,
  restarts: u8,
) {
  settings = Settings { ..hourly, tolerance, soak_step: u16(step % 40) }
  readings = readings_of(settings, events).first_items(60)
  var log = BedLog<1024>.new(settings)
  for at, reading in readings {
    if (restarts >> (at % 8)) % 2 == 1 { log = BedLog<1024>.resume(log.bytes()) }
    log.record(reading.time, reading.moisture)
    expect_holds(log.history(), readings[..=at])
  }
}

// Logs the readings, and expects them all back.
fn checked_log<capacity>(settings: Settings, readings: [Reading]) -> BedLog<capacity> {
  log = logged_in<capacity>(readings, settings: settings)
  expect_holds(log.history(), readings)
  log
}

fn every_fourth_day(foot: Int) -> List<(Int, Int)> {
  List.filled_by(45, cycle => (96 * cycle + foot, 96 * cycle + 96))
}

test "a season of slow drips fits, and lists each one once" {
  expect drip(8)[87..=97].map(reading => reading.moisture)
    == [225, 224, 246, 268, 290, 312, 334, 356, 378, 400, 382]
  (soak_hours, interval, plain_size) = each((8, hour, 948), (2, hour / 4, 1032))
  readings = drip(soak_hours, interval)
  log = checked_log<320>(Settings { ..soaked, interval: u32(interval) }, readings)
  expect watering_hours(log) == [] and soaking_hours(log) == every_fourth_day(96 - soak_hours)
  expect checked_log<2048>(Settings { ..hourly, interval: u32(interval) }, readings).bytes().size
    == plain_size
}

test "a season of three-hour soaks fits, and lists each one and its waterings" {
  (log, plain) = (checked_log<320>(soaked, drip(3)), checked_log<512>(hourly, drip(3)))
  expect watering_hours(log).size == 135 and soaking_hours(log) == every_fourth_day(93)
  expect plain.bytes().size == 377
  expect watering_hours(plain) == watering_hours(log) and soaking_hours(plain) == soaking_hours(log)
}

test "a steady soak of any length costs little more than a sudden watering" {
  sudden = checked_log<180>(soaked, sensed(4321, hours => fall(F64(hours % 96))))
  expect watering_hours(sudden).size == 45 and soaking_hours(sudden) == every_fourth_day(95)
  expect checked_log<320>(soaked, drip(each(1..=16))).bytes().size <= sudden.bytes().size + 45 * 2
}

fn expect_fills<capacity>(readings: [Reading]) {
  var log = BedLog<capacity>.new(soaked), count = 0
  for reading in readings {
    log.record(reading.time, reading.moisture) catch :full { break }
    count += 1
  }

  expect log.is_full()
  expect_holds(log.history(), readings[..count])
}

fn expect_four_fill<least>(readings: [Reading]) {
  expect_fills<least>(readings)
  expect_fills<least + 1>(readings)
  expect_fills<least + 2>(readings)
  expect_fills<least + 3>(readings)
}

fn expect_sixteen_fill<least>(readings: [Reading]) {
  expect_four_fill<least>(readings)
  expect_four_fill<least + 4>(readings)
  expect_four_fill<least + 8>(readings)
  expect_four_fill<least + 12>(readings)
}

test "a log of each capacity up to 100 fills up, and lists the soakings of what it took" {
  expect soilcurve.empty_size_with_soak_step == 33
  readings = drip(8)
  expect_sixteen_fill<33>(readings)
  expect_sixteen_fill<49>(readings)
  expect_sixteen_fill<65>(readings)
  expect_sixteen_fill<81>(readings)
  expect_four_fill<97>(readings)
}

test "a restart from the log alone costs nothing partway up a steady soak" {
  var log = checked_log<64>(soaked, drip(8)[..=89])
  for reading in drip(8)[90..=96] {
    log = BedLog<64>.resume(log.bytes())
    log.record(reading.time, reading.moisture)
  }

  expect log.bytes() == checked_log<64>(soaked, drip(8)[..=96]).bytes()
}

test "one soaking can climb the sensor's whole range, a unit at a time" {
  settings = Settings { ..hourly, interval: 1, tolerance: each(u16(0), 10), soak_step: 0 }
  readings = List.filled_by(65536, at => Reading { time: u32(at), moisture: u16(at) })
  expect checked_log<4096>(settings, readings).history().soakings().count() == 1
}

// Each bit of `steps` says whether one is a watering, in turn.
test "a steady soak keeps each watering when its steps are about the threshold" (steps: u32) {
  var levels: List<u16?> = [200], level = u16(200)
  for at in 0..32 {
    level += if (steps >> at) % 2 == 1 { 31 } else { 30 }
    levels.push(level)
  }

  log = logged_in<512>(each_hour(levels), settings: soaked)
  expect watering_hours(log)
    == List.filled_by(32, at => at + 1).filter(at => (steps >> (at - 1)) % 2 == 1)
  expect soaking_hours(log) == [(0, 32)]
}

test "a steady soak takes at most two bytes more when only some of its steps are waterings" {
  (mixed, even) = (
    logged(each_hour([200, 230, 261, 291, 322, 352, 383]), settings: soaked),
    logged(each_hour([200, 230, 260, 290, 320, 350, 380]), settings: soaked),
  )
  expect watering_hours(mixed) == [2, 4, 6] and mixed.bytes().size <= even.bytes().size + 2
}

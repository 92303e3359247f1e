import soilcurve { BedLog, HalfLives, Settings }
import ./helpers { Event, expect_holds, hour, hourly, readings_of, soaked }

// Records one reading an hour, and misses those that are none.
fn logged(settings: Settings, levels: [u16?]) -> BedLog<512> {
  var log = BedLog<512>.new(settings)
  for hours, level in levels {
    if level is some(moisture) { log.record(u32(hours * hour), moisture) }
  }

  log
}

// Returns the hours of each soaking's foot and top.
fn soaking_hours<capacity>(log: BedLog<capacity>) -> List<(Int, Int)> {
  log.history().soakings().map(found => (Int(found.foot.time) / hour, Int(found.top.time) / hour))
}

fn watering_hours<capacity>(log: BedLog<capacity>) -> List<Int> {
  log.history().waterings().map(watering => Int(watering.time) / hour)
}

test "with no soak step, or one above the threshold, a run of waterings is one soaking" {
  log = logged(each(hourly, Settings { ..hourly, soak_step: 50 }), [200, 210, 260, 300, 312, 305])
  expect watering_hours(log) == [2, 3] and soaking_hours(log) == [(1, 3)]
}

test "missing readings don't break such a run, but a level one does" {
  expect soaking_hours(logged(hourly, [200, none, 260, none, none, 300, 300, 400]))
    == [(0, 5), (6, 7)]
}

test "a log with no rise has no soakings" {
  expect soaking_hours(logged(hourly, [])) == [] and soaking_hours(logged(hourly, [900, 100])) == []
}

test "a climb is a soaking if it passes the threshold, whatever the tolerance" {
  settings = Settings { ..soaked, tolerance: each(u16(10), 0, 100) }
  log = logged(settings, [200, 200, 208, 220, 235, 250, 250, 240])
  expect soaking_hours(log) == [(2, 5)] and watering_hours(log) == []
  expect soaking_hours(logged(settings, [200, 210, 220, 230, 225])) == []
  expect soaking_hours(logged(settings, [200, 210, 220, 231, 225])) == [(0, 3)]
}

test "a soaking takes in the gentler steps around its waterings" {
  log = logged(soaked, [200, 210, 260, 300, 312, 305])
  expect watering_hours(log) == [2, 3] and soaking_hours(log) == [(0, 4)]
}

test "a rise of just the soak step ends a climb" {
  levels: List<u16?> = [200, 220, 240, 248, 268, 288]
  expect soaking_hours(logged(soaked, levels)) == [(0, 2), (3, 5)]
  expect soaking_hours(logged(Settings { ..soaked, soak_step: 0 }, levels)) == [(0, 5)]
}

test "missing readings don't break a climb, and stay missing" {
  log = logged(soaked, [200, 200, 215, none, none, 230, 245, 240])
  expect soaking_hours(log) == [(1, 6)]
  expect log.history().moisture_at(3 * hour) is none and log.history().moisture_at(4 * hour) is none
}

test "a soaking is listed once it passes the threshold, and its top moves on" {
  (tolerance, restarts) = (each(u16(10), 100), each(false, true))
  var log = BedLog<64>.new(Settings { ..soaked, tolerance })
  for hours, level in [200, 215, 230, 245, 260] {
    if restarts { log = BedLog<64>.resume(log.bytes()) }
    log.record(u32(hours * hour), u16(level))
    expect soaking_hours(log) == if hours < 3 { [] } else { [(0, hours)] }
    for soaking in log.history().soakings() {
      expect soaking.half_lives == HalfLives { draining: none, drying: none }
    }
  }
}

// Each bit of `restarts` says whether there's one from the log alone before a reading, in turn.
test "after each reading, a log lists just the soakings so far, however often it restarts" (
  events: List<Event>,
  step: u8,
  tolerance: u8,
  restarts: u8,
) {
  settings = Settings { ..hourly, tolerance, soak_step: u16(step % 40) }
  readings = readings_of(settings, events).first_items(60)
  var log = BedLog<1024>.new(settings)
  for at, reading in readings {
    if (restarts >> (at % 8)) % 2 == 1 { log = BedLog<1024>.resume(log.bytes()) }
    log.record(reading.time, reading.moisture)
    expect_holds(log.history(), readings[..=at])
  }
}

import soilcurve { BedLog, Reading, Settings }
import ./helpers { Event, expect_holds, hour, hourly, readings_of, soaked }

test "an empty log has its settings, and no readings" {
  log = BedLog<64>.new(hourly)
  history = soilcurve.read(log.bytes())
  expect log.bytes().size == soilcurve.empty_size
  expect history.settings == hourly and not history.is_full
  expect history.readings().count() == 0 and history.moisture_at(0) is none
}

test "a log gives back its soak step, even one of 0" {
  settings = Settings { ..soaked, soak_step: each(u16(0), 8, 65535) }
  log = BedLog<soilcurve.empty_size_with_soak_step>.new(settings)
  expect log.bytes().size == soilcurve.empty_size_with_soak_step
  expect soilcurve.read(log.bytes()).settings == settings
  expect BedLog<64>.resume(log.bytes()).history().settings == settings
}

fn expect_round_trip(settings: Settings, events: [Event]) {
  readings = readings_of(settings, events)
  var log = BedLog<65536>.new(settings)
  for reading in readings { log.record(reading.time, reading.moisture) }
  expect log.history().settings == settings
  expect_holds(log.history(), readings)
}

test "readings come back within the tolerance" (events: List<Event>, tolerance: u8) {
  expect_round_trip(Settings { ..hourly, tolerance }, events)
}

test "readings come back under any settings" (settings: Settings, events: List<Event>) {
  expect_round_trip(settings, events)
}

test "readings come back from the ends of every range" {
  settings = Settings {
    start: each(u32(0), u32.max_value() - 5),
    interval: each(u32(1), 86400, u32.max_value()),
    tolerance: each(u16(0), 1, 65535),
    watering_threshold: each(u16(0), 65535),
    dry: each(u16(0), 65535),
    soak_step: each<u16?>(none, 0, 65535),
  }

  expect_round_trip(settings, [
    :jump(0),
    :jump(65535),
    :stay,
    :jump(0),
    :miss(1),
    :jump(65535),
    :dry_out(50, 1),
  ])
}

test "the bytes are a whole log after every reading" (events: List<Event>) {
  readings = readings_of(hourly, events).first_items(100)
  var log = BedLog<4096>.new(hourly)
  for at, reading in readings {
    log.record(reading.time, reading.moisture)
    expect_holds(soilcurve.read(log.bytes()), readings[..=at])
  }
}

test "only the times that were measured have a moisture" {
  var log = BedLog<64>.new(Settings { ..hourly, tolerance: 0 })
  for hours in [2, 3, 4, 7, 8] { log.record(u32(hours * hour), u16(300 - hours)) }
  for time in 0..10 * hour by hour / 2 {
    was_measured = time % hour == 0 and time / hour is 2 | 3 | 4 | 7 | 8
    expect log.history().moisture_at(u32(time))
      == if was_measured { u16(300 - time / hour) } else { none }
  }
}

test "a gap can be as long as the clock" {
  var log = BedLog<64>.new(Settings { ..hourly, interval: 1 })
  log.record(0, 300)
  log.record(u32.max_value(), 200)
  expect_holds(log.history(), [
    Reading { time: 0, moisture: 300 },
    Reading { time: u32.max_value(), moisture: 200 },
  ])
}

test "a reading at a wrong time is refused, and changes nothing" {
  var log = BedLog<64>.new(Settings { ..hourly, start: 10 * hour })
  expect log.record(9 * hour, 300) fails :too_early
  log.record(12 * hour, 300)
  before = copy log.bytes()
  expect log.record(12 * hour, 900) fails :too_early
  expect log.record(11 * hour, 900) fails :too_early
  expect log.record(13 * hour + 1, 900) fails :off_schedule
  expect log.bytes() == before and not log.is_full()
  expect log.record(13 * hour, 300) succeeds
}

test "a full log says so, and keeps what it had" (events: List<Event>) {
  var log = BedLog<40>.new(each(hourly, soaked)), taken = List<Reading>(), was_refused = false
  for reading in readings_of(hourly, events) {
    if was_refused {
      expect log.record(reading.time, reading.moisture) fails :full
      continue
    }

    log.record(reading.time, reading.moisture) catch :full {
      was_refused = true
      continue
    }

    taken.push(reading)
  }

  history = soilcurve.read(log.bytes())
  expect log.is_full() == was_refused and history.is_full == was_refused
  expect_holds(history, taken)
}

test "a log is only full when the next reading needs more than its capacity" (seed: u8) {
  var small = BedLog<40>.new(hourly), large = BedLog<4096>.new(hourly)
  for reading in readings_of(
    hourly,
    List.filled_by(40, i => Event.jump(u16(i * i * 37 % 500 + seed))),
  ) {
    large.record(reading.time, reading.moisture)
    if large.bytes().size > 40 {
      expect small.record(reading.time, reading.moisture) fails :full
      return
    }

    small.record(reading.time, reading.moisture)
    expect small.bytes() == large.bytes()
  }

  expect false
}

import soilcurve { BedLog, Reading, Settings }
import ./helpers {
  Event, Restart, drip, expect_holds, hour, hourly, logged, readings_of, restarted, soaked,
  soaking_hours,
}

// Returns a reading for each hour and moisture.
fn at_hours(pairs: [(Int, Int)]) -> List<Reading> {
  pairs.map(((hours, moisture)) => Reading { time: u32(hours * hour), moisture: u16(moisture) })
}

test "a repeat succeeds, and leaves the bytes and the state as they were" {
  log = logged(at_hours([(0, 212), (1, 210), (1, 210), (2, 207)]))
  plain = logged(at_hours([(0, 212), (1, 210), (2, 207)]))
  expect log.history().readings().count() == 3 and log.bytes().size == 25
  expect log.bytes() == plain.bytes() and log.state() == plain.state()
}

test "a watering that's repeated is listed once" {
  log = logged(at_hours([(0, 200), (1, 200), (2, 260), (2, 260), (2, 260), (2, 260), (3, 250)]))
  expect log.history().waterings().map(watering => watering.time / hour) == [2]
  expect soaking_hours(log) == [(1, 2)]
}

test "repeats don't break a climb, even across restarts" {
  restart = each(Restart.all)
  var log = BedLog<320>.new(soaked)
  for hours, moisture in [200, 215, 230, 245, 240] {
    for _ in 0..2 {
      log = restarted(log, restart)
      log.record(u32(hours * hour), u16(moisture))
    }
  }

  expect log.history().waterings().count() == 0
  expect soaking_hours(log) == [(0, 3)]
}

test "only the last reading's time can be repeated" {
  var log = logged(at_hours([(0, 200), (1, 200), (3, 200)]))
  for time in [hour, 2 * hour, 3 * hour - 1] { expect log.record(u32(time), 200) fails :too_early }
  expect log.record(3 * hour + 1, 200) fails :off_schedule
  expect log.record(3 * hour, 200) succeeds
  expect log.history().moisture_at(2 * hour) is none
}

test "nothing repeats in an empty log" {
  var later = BedLog<320>.new(Settings { ..hourly, start: 5 * hour })
  expect later.record(0, 0) fails :too_early

  var log = BedLog<320>.new(hourly)
  for _ in 0..2 {
    log.record(0, 0)
    expect_holds(log.history(), [Reading { time: 0, moisture: 0 }])
  }
}

test "a repeat needs no room, but a full log refuses it" {
  var log = BedLog<25>.new(hourly)
  log.record(0, 200)
  expect log.bytes().size == 25
  expect log.record(0, 200) succeeds
  expect not log.is_full()
  expect log.record(hour, 300) fails :full
  expect log.record(0, 200) fails :full
}

test "a season with each reading repeated after a restart takes the same bytes" {
  var once = BedLog<320>.new(soaked), twice = BedLog<320>.new(soaked)
  for reading in drip(8) {
    once.record(reading.time, reading.moisture)
    twice.record(reading.time, reading.moisture)
    twice = restarted(twice)
    twice.record(reading.time, reading.moisture)
  }

  expect twice.bytes().size == 230
  expect twice.bytes() == once.bytes() and twice.state() == once.state()
}

// slow/users_release.sh runs README.md's own version of this.
test "a logger that saves to flash can wake twice in its last hour" {
  var log = BedLog<320>.new(hourly)
  for hours in List.filled_by(48, hours => hours) + [47] {
    flash = concat([log.bytes(), [u8(0xff); 320]])
    log = BedLog<320>.resume_with_state(flash[..320], log.state())
    log.record(u32(hours * hour), u16(300 - hours))
  }

  expect log.history().readings().count() == 48
}

test "the last second of the clock can be repeated" {
  var log = BedLog<64>.new(Settings { ..hourly, interval: 1 })
  for _ in 0..2 { log.record(u32.max_value(), 65535) }
  expect_holds(log.history(), [Reading { time: u32.max_value(), moisture: 65535 }])
}

// It's compared with the real reading, so even the moisture that the log gives back may be refused.
test "a repeat with any other moisture is refused, and the first reading stands" {
  var log = restarted(logged(at_hours([(0, 212), (1, 210)])), each(Restart.all))
  before = log
  expect log.history().moisture_at(hour) != 210
  for moisture in 0..=65535 {
    if moisture != 210 { expect log.record(hour, u16(moisture)) fails :too_early }
  }

  expect log.bytes() == before.bytes() and log.state() == before.state()
  expect log.record(hour, 210) succeeds
}

// Both logs have the same restarts, but only one has the repeats.
fn expect_repeats_change_nothing<capacity>(settings: Settings, events: [Event], restart: Restart) {
  var once = BedLog<capacity>.new(settings), twice = BedLog<capacity>.new(settings)
  for reading in readings_of(settings, events).first_items(100) {
    once.record(reading.time, reading.moisture) catch :full {}
    twice.record(reading.time, reading.moisture) catch :full {}
    (once, twice) = (restarted(once, restart), restarted(twice, restart))
    if once.is_full() {
      expect twice.record(reading.time, reading.moisture) fails :full
    } else {
      expect twice.record(reading.time, reading.moisture ^ 1) fails :too_early
      expect twice.record(reading.time, reading.moisture) succeeds
    }

    expect twice.bytes() == once.bytes() and twice.state() == once.state()
  }
}

test "repeats change no byte of any log or its state, even one that fills up" (
  drawn: Settings,
  events: List<Event>,
  restart: Restart,
) {
  settings = each(drawn, hourly, soaked)
  expect_repeats_change_nothing<4096>(settings, events, restart)
  expect_repeats_change_nothing<40>(settings, events, restart)
}

import soilcurve { BedLog, Settings, TooLarge }
import ../demo/garden
import ./helpers { Event, Period, expect_holds, hour, hourly, readings_of, soaked }

test "restarts from the log alone lose nothing" (
  drawn: Settings,
  events: List<Event>,
  period: Period,
) {
  settings = each(drawn, hourly, soaked)
  readings = readings_of(settings, events).first_items(300)
  readings_apart = (period - 1) % 40 + 1
  var log = BedLog<8192>.new(settings)
  for at, reading in readings {
    if at % readings_apart == 0 {
      saved = copy log.bytes()
      log = BedLog<8192>.resume(saved)
      expect log.bytes() == saved
    }

    log.record(reading.time, reading.moisture)
  }

  expect_holds(log.history(), readings)
}

test "a rise across a restart is measured from the real reading" {
  (rise, waterings) = each((30, 0), (31, 1))
  moisture = u16(each(200..210))
  var log = BedLog<64>.new(hourly)
  log.record(0, 200)
  log.record(hour, moisture)
  var resumed = BedLog<64>.resume(log.bytes())
  expect resumed.record(hour, 900) fails :too_early
  resumed.record(2 * hour, moisture + u16(rise))
  expect resumed.history().waterings().count() == waterings
}

test "a restart each week costs little" {
  var steady = BedLog<512>.new(hourly), restarted = BedLog<512>.new(hourly)
  for at, reading in garden.season(garden.soils[1], 180, hour, 1) {
    if at % 168 == 0 { restarted = BedLog<512>.resume(restarted.bytes()) }
    steady.record(reading.time, reading.moisture)
    restarted.record(reading.time, reading.moisture)
  }

  expect restarted.bytes().size <= steady.bytes().size + 26 * 3
}

test "a full log is still full after a restart" {
  var log = BedLog<soilcurve.empty_size>.new(hourly)
  expect log.record(0, 300) fails :full
  var resumed = BedLog<64>.resume(log.bytes())
  expect resumed.is_full()
  expect resumed.record(hour, 300) fails :full
}

test "a log resumes from a larger page, but only if it's whole and it fits" {
  var log = BedLog<64>.new(hourly)
  log.record(0, 300)
  size = log.bytes().size
  page = concat([log.bytes(), [u8(0xff); 500]])
  expect BedLog<64>.resume(page).bytes() == log.bytes()
  expect BedLog<64>.resume(page[..size - 1]) fails soilcurve.Damaged.truncated
  expect BedLog<soilcurve.empty_size>.resume(page) fails TooLarge {
    size,
    capacity: soilcurve.empty_size,
  }
}

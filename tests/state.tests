import soilcurve { BedLog, Settings }
import ../demo/garden
import ./helpers { Event, hour, hourly, readings_of, season }

// The logger loses its memory, and goes on from what it saved.
fn restarted<capacity>(log: BedLog<capacity>) -> BedLog<capacity> {
  BedLog<capacity>.resume(log.bytes())
}

test "a logger that powers off between readings still fits its season" {
  var steady = BedLog<320>.new(hourly), solar = BedLog<320>.new(hourly)
  for reading in season(240) {
    solar = restarted(solar)
    steady.record(reading.time, reading.moisture)
    solar.record(reading.time, reading.moisture)
    expect solar.bytes() == steady.bytes()
  }

  expect solar.bytes().size == 134 and not solar.is_full()
}

// Each bit of `restarts` says whether there's one before a reading, in turn.
fn expect_restarts_change_nothing<capacity>(settings: Settings, events: [Event], restarts: u8) {
  var steady = BedLog<capacity>.new(settings), solar = BedLog<capacity>.new(settings)
  for at, reading in readings_of(settings, events).first_items(300) {
    if (restarts >> (at % 8)) % 2 == 1 { solar = restarted(solar) }
    steady.record(reading.time, reading.moisture) catch :full {}
    solar.record(reading.time, reading.moisture) catch :full {}
    expect solar.bytes() == steady.bytes() and solar.is_full() == steady.is_full()
  }
}

test "restarts change no byte of any log, even one that fills up" (
  drawn: Settings,
  events: List<Event>,
  restarts: u8,
) {
  settings = each(drawn, hourly)
  expect_restarts_change_nothing<4096>(settings, events, restarts)
  expect_restarts_change_nothing<40>(settings, events, restarts)
}

test "nor do they change how the wobble is learned" (seed: u32) {
  var steady = BedLog<320>.new(hourly), solar = BedLog<320>.new(hourly)
  for reading in garden.season(garden.soils[seed % 3], 20, hour, seed) {
    solar = restarted(solar)
    steady.record(reading.time, reading.moisture)
    solar.record(reading.time, reading.moisture)
    expect solar.bytes() == steady.bytes()
  }
}

import soilcurve { BedLog, Settings }
import ./helpers { Event, hour, hourly, readings_of, season }

// The logger loses its memory, and goes on from what it saved.
fn restarted<capacity>(log: BedLog<capacity>) -> BedLog<capacity> {
  BedLog<capacity>.resume(log.bytes())
}

test "a logger that powers off between readings still fits its season" {
  var steady = BedLog<320>.new(hourly), solar = BedLog<320>.new(hourly)
  for reading in season(240) {
    solar = restarted(solar)
    steady.record(reading.time, reading.moisture)
    solar.record(reading.time, reading.moisture)
    expect solar.bytes() == steady.bytes()
  }

  expect solar.bytes().size == 134 and not solar.is_full()
}

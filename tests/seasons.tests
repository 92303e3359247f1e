import soilcurve { Log, Reading }
import ../demo/garden
import ./helpers { expect_holds, hour, hourly }

fn logged(readings: [Reading]) -> Log<2048> {
  var log = Log<2048>.new(hourly)
  for reading in readings { log.record(reading.time, reading.moisture) }
  log
}

test "a whole season comes back" {
  readings = garden.season(garden.soils[each(0..3)], 180, hour, each(1..=3))
  log = logged(readings)
  expect_holds(log.history(), readings)
}

import soilcurve { BedLog, Settings }
import ./helpers { hour, hourly }

// Records one reading an hour, and misses those that are none.
fn logged(settings: Settings, levels: [u16?]) -> BedLog<512> {
  var log = BedLog<512>.new(settings)
  for hours, level in levels {
    if level is some(moisture) { log.record(u32(hours * hour), moisture) }
  }

  log
}

// Returns the hours of each soaking's foot and top.
fn soaking_hours<capacity>(log: BedLog<capacity>) -> List<(Int, Int)> {
  log.history().soakings().map(found => (Int(found.foot.time) / hour, Int(found.top.time) / hour))
}

fn watering_hours<capacity>(log: BedLog<capacity>) -> List<Int> {
  log.history().waterings().map(watering => Int(watering.time) / hour)
}

test "with no soak step, a run of waterings is one soaking" {
  log = logged(hourly, [200, 210, 260, 300, 312, 305])
  expect watering_hours(log) == [2, 3] and soaking_hours(log) == [(1, 3)]
}

test "missing readings don't break such a run, but a level one does" {
  expect soaking_hours(logged(hourly, [200, none, 260, none, none, 300, 300, 400]))
    == [(0, 5), (6, 7)]
}

test "a log with no rise has no soakings" {
  expect soaking_hours(logged(hourly, [])) == [] and soaking_hours(logged(hourly, [900, 100])) == []
}

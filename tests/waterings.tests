import soilcurve { Settings }
import ./helpers { each_hour, hour, hourly, logged, watering_hours }

test "a rise has to be above the threshold" {
  expect watering_hours(logged(each_hour([200, 230, 230, 261, 261]))) == [3]
}

test "the first reading, a fall and a slow rise aren't waterings" {
  expect watering_hours(logged(each_hour([900, 100, 120, 140, 160, 180]))).is_empty()
}

test "each step of a long soak keeps its time" {
  expect watering_hours(logged(each_hour([200, 250, 300, 350, 340]))) == [1, 2, 3]
}

test "a tolerance that's wider than the threshold hides no watering" {
  loose = Settings { ..hourly, tolerance: 100, watering_threshold: 2 }
  expect watering_hours(logged(each_hour([200, 203, 202, 204, 207]), settings: loose)) == [1, 4]
}

test "a rise across missing readings says how long it went unseen" {
  log = logged(each_hour([200, 199, none, none, 300]))
  [watering] = log.history().waterings().list() else panic("there's one")
  expect watering.previous_time == hour and watering.time == 4 * hour
}

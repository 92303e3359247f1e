// Exact answers for some sample beds. Several are wrong for the bed, and show a limit that
// README.md warns of, so if one of those gets better, change README.md too.

import math
import soilcurve { BedLog, HalfLives, Reading, Settings }
import ../demo/garden
import ./helpers { hour, hourly, left_after, logged, sensed }

fn nearest_hour(seconds: Int?) -> Int? { (try seconds + hour / 2) / hour }

test "the demo's beds keep their sizes and their half-lives, to the second" {
  (soil, soak_step, size, draining, drying) = each<(Int, u16?, Int, Int, Int)>(
    (0, none, 259, 3_600, 251_800),
    (1, none, 228, 7_200, 426_214),
    (2, none, 169, 14_400, 762_465),
    (0, 8, 302, 3_600, 252_630),
    (1, 8, 249, 7_200, 429_883),
    (2, 8, 196, 18_000, 762_465),
  )

  readings = garden.season(garden.soils[soil], 180, hour, 1)
  log = logged(readings, settings: Settings { ..hourly, soak_step })
  expect log.bytes().size == size
  expect log.history().half_lives() == HalfLives { draining, drying }
}

test "a log with two soakings has the longer draining half-life, whichever came first" {
  (first, second) = each((1, 4), (4, 1))
  readings = sensed(192, hours => {
    if hours == 0 { return 200.0 }
    (age, draining) = ((hours - 1) % 96, if hours <= 96 { first } else { second })
    80.0 + 240.0 * left_after(age, 132) + 200.0 * left_after(age, draining)
  })

  log = logged(readings, settings: Settings { ..hourly, tolerance: 3 })
  soakings = log.history().soakings().list()
  expect soakings.map(soaking => soaking.top.time) == [hour, 97 * hour]
  expect soakings.map(soaking => nearest_hour(soaking.half_lives.draining)) == [first, second]
  expect nearest_hour(log.history().half_lives().draining) == 4
}

test "leaving out `dry` ranks three beds backwards" {
  (half_life, with_dry, without) = each((24, 24, 598), (48, 48, 416), (120, 132, 326))
  readings = sensed(720, hours => 80.0 + 320.0 * left_after(hours, half_life))
  no_dry = Settings { start: 0, interval: hour, tolerance: 10, watering_threshold: 30 }
  expect nearest_hour(logged(readings).history().half_lives().drying) == with_dry
  expect nearest_hour(logged(readings, settings: no_dry).history().half_lives().drying) == without
}

test "a loose tolerance pulls sand's drying half-life toward 132 hours" {
  (tolerance, hours) = each((u16(20), 93), (u16(40), 131))
  readings = garden.season(garden.soils[0], 180, hour, 1)
  log = logged(readings, settings: Settings { ..hourly, tolerance })
  expect nearest_hour(log.history().half_lives().drying) == hours
}

test "a glitch that reads 0 makes a watering and a soaking, unless it's left out" {
  readings = sensed(5, hours => if hours == 2 { 0.0 } else { 300.0 })
  glitched = logged(readings)
  expect glitched.history().waterings().map(watering => watering.time) == [3 * hour]
  expect glitched.history().soakings().map(soaking => (soaking.foot.time, soaking.top.time))
    == [(2 * hour, 3 * hour)]

  log = logged(readings.filter(reading => reading.moisture > 0))
  expect log.history().readings().count() == 4
  expect log.history().waterings().count() == 0 and log.history().soakings().count() == 0
}

test "a log of one week takes the wobble for drying" {
  readings = sensed(168, hours => 300.0 + 30.0 * (math.tau * F64(hours + 12) / 24.0).sin())
  log = logged(readings, settings: Settings { ..hourly, tolerance: 5 })
  expect log.history().waterings().count() == 0 and log.history().half_lives().draining is none
  expect nearest_hour(log.history().half_lives().drying) == 215
}

test "one time that's far in the future makes the real ones too early" {
  var log = BedLog<320>.new(hourly)
  for hours in [0, 1, 500_000] { log.record(u32(hours * hour), 200) }
  expect log.record(2 * hour, 200) fails :too_early
  log.record(500_001 * hour, 200)
  expect log.history().readings().count() == 4 and not log.is_full()
}

test "a very tight tolerance with frequent readings takes more room, and drains too fast" {
  (tolerance, size, draining) = each((u16(3), 149, 4), (u16(2), 769, 1))
  readings = List.filled_by(180 * 48, slot => {
    age = F64(slot % 192) / 2.0
    level = 80.0 + 240.0 * F64(0.5).pow(age / 48.0) + 80.0 * F64(0.5).pow(age / 4.0)
    Reading { time: u32(slot * hour / 2), moisture: u16(level.round().to_int_clamped(0, 65535)) }
  })

  log = logged(readings, settings: Settings { ..hourly, interval: hour / 2, tolerance })
  expect log.bytes().size == size
  expect nearest_hour(log.history().half_lives().draining) == draining
}

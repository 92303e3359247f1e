import math
import soilcurve { Reading, Settings }
import ../demo/garden { day }
import ./helpers { expect_holds, hour, hourly, logged_in }

test "a whole season comes back from a few hundred bytes" {
  readings = garden.season(garden.soils[each(0..3)], 180, hour, each(1..=3))
  log = logged_in<2048>(readings)
  expect_holds(log.history(), readings)
  expect log.bytes().size <= 360
}

test "a season's drying half-life is near the soil's own" {
  soil = garden.soils[each(0..3)]
  log = logged_in<2048>(garden.season(soil, 180, hour, each(1..=3)))
  true_drying = F64(2).ln() / soil.daily_loss * F64(day)
  expect 0.75 < F64(try log.history().half_lives().drying) / true_drying < 1.25
}

// These waterings leave an excess of 3% to 8%, so a tolerance of 1% can't tell loam from clay.
test "at a tolerance of 0.5%, the draining half-life tells the soils apart" {
  seed = each(1..=3)
  var draining = List<Int>()
  for soil in garden.soils {
    log = logged_in<2048>(garden.season(soil, 180, hour, seed), settings: Settings {
      ..hourly,
      tolerance: 5,
    })

    draining.push(try log.history().half_lives().draining)
  }

  expect draining[0] < draining[1] < draining[2]
}

test "a daily wobble of three times the tolerance costs little once it's learned" {
  readings = List.filled_by(180 * 24, hours => {
    wave = 30.0 * (F64(hours - 9) / 24.0 * math.tau).sin()
    Reading {
      time: u32(hours * hour),
      moisture: u16((300.0 + wave).round().to_int_clamped(0, 1000)),
    }
  })

  log = logged_in<2048>(readings)
  expect_holds(log.history(), readings)
  expect log.bytes().size - logged_in<2048>(readings[..30 * 24]).bytes().size <= 10
}

// Measures the sizes and counts of seasons whose water soaks in slowly, for the table in README.md.

import math { tau }
import random
import soilcurve { BedLog, Reading, Settings }

const hour = 3600
const seeds = 10

// A tapering soak starts twice as fast as a steady one, and slows evenly to nothing.
type Shape = steady | tapering

fn Shape.share_after(self, time_share: F64) -> F64 {
  match self {
    :steady => time_share
    :tapering => time_share * (2.0 - time_share)
  }
}

fn fall(hours: F64) -> F64 {
  80.0 + 240.0 * F64(0.5).pow(hours / 120.0) + 80.0 * F64(0.5).pow(hours / 3.0)
}

// Hourly readings for 180 days. The bed is watered back to 400 every fourth day, at some time from
// 6:00 to 9:00, which is 45 times.
fn season(soak_hours: F64, shape: Shape, seed: Int) -> List<Reading> {
  var rng = random.new(seed), readings = List<Reading>()
  var last_top = -20.0, foot = 78.0 + 3.0 * rng.float(), cycles = 0
  for hours in 0..180 * 24 {
    now = F64(hours)
    if now >= foot + soak_hours {
      cycles += 1
      (last_top, foot) = (foot + soak_hours, F64(96 * cycles) + 78.0 + 3.0 * rng.float())
    }

    var water = fall(min(now, foot) - last_top)
    if now > foot {
      water += (400.0 - water) * shape.share_after((now - foot) / soak_hours)
    }

    measured = water + 10.0 * ((now - 9.0) / 24.0 * tau).sin() + 1.5 * rng.normal()
    readings.push(Reading {
      time: u32(hours * hour),
      moisture: u16(measured.round().to_int_clamped(0, 1000)),
    })
  }

  readings
}

// Returns the mean size, and the least and most soakings.
fn summary(soak_hours: Int, shape: Shape, soak_step: u16?) -> Text {
  settings = Settings {
    start: 0,
    interval: hour,
    tolerance: 10,
    watering_threshold: 30,
    dry: 80,
    soak_step,
  }

  var size = 0, counts = List<Int>()
  for seed in 1..=seeds {
    var log = BedLog<8192>.new(settings)
    for reading in season(F64(soak_hours), shape, seed) {
      log.record(reading.time, reading.moisture)
    }

    size += log.bytes().size
    counts.push(log.history().soakings().count())
  }

  (least, most) = (counts.min() else never, counts.max() else never)
  "{size / seeds} | " + if least == most { "{least}" } else { "{least} to {most}" }
}

fn main() {
  for soak_step in [u16(8), 20] {
    Console.print("\nBytes and soakings at a soak step of {soak_step}: steady | tapering")
    for hours in 1..=8 {
      Console.print(
        "| {hours} | {summary(hours, :steady, soak_step)} | {summary(hours, :tapering, soak_step)} |"
      )
    }
  }

  Console.print("\nWith no soak step: steady | tapering")
  for hours in 1..=8 {
    Console.print(
      "| {hours} | {summary(hours, :steady, none)} | {summary(hours, :tapering, none)} |"
    )
  }
}

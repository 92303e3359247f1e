// Measures how gaps and restarts change the half-lives, for the tables in README.md.

import random
import soilcurve { BedLog, HalfLives, Reading, Settings }
import ../demo/garden { day }

const hour = 3600

table Breaks    | title: Str                    | restart_hours: Int? {
  unbroken      | "Unbroken"                    | none
  by_day        | "Off from 20:00 to 6:00"      | none
  at_noon       | "One reading a day"           | none
  third_missing | "A third missing at random"   | none
  weekly        | "Resumed each week"           | 168
  daily         | "Resumed each day"            | 24
  hourly        | "Resumed before each reading" | 1
}

// A season's readings, and the true half-lives in hours.
data Bed { readings: List<Reading>, drying: F64, draining: F64 }

// These are watered each time that `cycle` hours have passed, and follow true exponentials.
fn exact_beds(cycle: Int) -> List<Bed> {
  var beds = List<Bed>()
  for drying in [48.0, 120.0, 168.0, 240.0] {
    for first_age in [0, 7, 11, 15, 18, 21, 78] {
      readings = List.filled_by(180 * 24, hours => {
        age = F64((hours + first_age) % cycle)
        level = 80.0 + 240.0 * F64(0.5).pow(age / drying) + 80.0 * F64(0.5).pow(age / 3.0)
        Reading { time: u32(hours * hour), moisture: u16(level.round().to_int_clamped(0, 1000)) }
      })

      beds.push(Bed { readings, drying, draining: 3.0 })
    }
  }

  beds
}

// A simulated soil drains faster when it's wetter, so this takes the first half of a usual excess.
fn simulated_beds() -> List<Bed> {
  garden.soils.flat_map(soil => List.filled_by(10, seed => Bed {
    readings: garden.season(soil, 180, hour, seed + 1),
    drying: F64(2).ln() / soil.daily_loss * 24.0,
    draining: 0.7 * soil.draining_hours,
  }))
}

fn measured(bed: Bed, breaks: Breaks, tolerance: u16) -> HalfLives {
  settings = Settings {
    start: 0,
    interval: hour,
    tolerance,
    watering_threshold: 30,
    dry: garden.dry,
  }

  var log = BedLog<8192>.new(settings), rng = random.new(1)
  for reading in bed.readings {
    hour_of_day = reading.time % day / hour
    if breaks is :by_day and not (7 <= hour_of_day <= 19) { continue }
    if breaks is :at_noon and hour_of_day != 12 { continue }
    if breaks is :third_missing and rng.below(3) == 0 { continue }
    if breaks.restart_hours is some(period) and Int(reading.time) / hour % period == 0 {
      log = BedLog<8192>.resume(log.bytes())
    }

    log.record(reading.time, reading.moisture)
  }

  log.history().half_lives()
}

fn error_percent(seconds: Int?, hours: F64) -> Int? {
  (100.0 * (F64(try seconds) / F64(hour) / hours - 1.0)).round().to_int()
}

fn summary(errors: [Int?]) -> Text {
  known = errors.filter_map(error => error)
  least = known.min() else return "none"
  most = known.max() else never
  range = "{signed(least)} to {signed(most)}"
  if known.size == errors.size { range } else { "{range}, none for {errors.size - known.size}" }
}

fn signed(percent: Int) -> Text {
  if percent > 0 { "+{percent}%" } else { "{percent}%" }
}

fn main() {
  groups = [
    ("simulated", simulated_beds()),
    ("exact four-day", exact_beds(96)),
    ("exact two-day", exact_beds(48)),
    ("exact one-day", exact_beds(24)),
  ]
  for (name, beds) in groups {
    for tolerance in [u16(10), 5] {
      Console.print("\n{beds.size} {name} beds, at a tolerance of {tolerance}: drying | draining")
      for breaks in Breaks.all {
        var drying = List<Int?>(), draining = List<Int?>()
        for bed in beds {
          found = measured(bed, breaks, tolerance)
          drying.push(error_percent(found.drying, bed.drying))
          draining.push(error_percent(found.draining, bed.draining))
        }

        Console.print("| {breaks.title} | {summary(drying)} | {summary(draining)} |")
      }
    }
  }
}

// A made-up garden, to stand in for a sensor. Moisture is in tenths of a percent by volume.
//
// It doesn't follow the package's curves. Wetter soil drains faster, plants only drink by day, and
// the weather changes. There are showers, noise and dead spells, and the sensor reads high when
// warm.

import math { pi, tau }
import random
import soilcurve { Reading }

pub const day = 86400
pub const dry = 80

// The simulation moves in ticks of this many seconds.
pub const tick = 300

pub data Soil {
  name: Text,
  field_capacity: F64,
  draining_hours: F64,

  // The share of the water above dry that plants take on a day of average sun.
  daily_loss: F64,

  // How far the day's warmth moves the sensor, on such a day.
  wobble: F64,
}

pub const soils: List<Soil> = [
  Soil {
    name: "sandy",
    field_capacity: 240.0,
    draining_hours: 1.0,
    daily_loss: 0.25,
    wobble: 12.0,
  },
  Soil { name: "loam", field_capacity: 320.0, draining_hours: 3.0, daily_loss: 0.14, wobble: 16.0 },
  Soil { name: "clay", field_capacity: 400.0, draining_hours: 8.0, daily_loss: 0.08, wobble: 8.0 },
]

// Returns a reading for each interval from time 0, apart from those that the sensor missed.
pub fn season(soil: Soil, days: Int, interval: Int, seed: Int) -> List<Reading> {
  require interval > 0, interval % tick == 0

  var weather = random.stream(seed, 0), sensor = random.stream(seed, 1)
  var readings = List<Reading>(), water = soil.field_capacity
  var sun = 1.0, warmth = 0.0, watering_time = 0, rain = 0.0, rain_until = 0, dead_until = 0
  for time in 0..days * day by tick {
    if time % day == 0 {
      sun = 0.6 * sun + 0.4 * (0.3 + 1.4 * weather.float())
      watering_time = time + 17 * 3600 + tick * weather.below(36)
    }

    // The gardener looks each evening, and waters if the plants have used nearly half.
    dose = 30.0 + 50.0 * weather.float()
    is_thirsty = water - F64(dry) < 0.55 * (soil.field_capacity - F64(dry))
    if time == watering_time and is_thirsty { water = soil.field_capacity + dose }
    if weather.below(14 * day / tick) == 0 {
      (rain, rain_until) = (0.5 + 3.5 * weather.float(), time + tick * weather.between(6, 48))
    }

    if time < rain_until { water += rain }
    hour = F64(time % day) / 3600.0
    water -= soil.loss(water, sun, hour)
    warmth += 0.05 * (sun * ((hour - 9.0) / 24.0 * tau).sin() - warmth)

    if sensor.below(20 * day / tick) == 0 { dead_until = time + 3600 * sensor.between(1, 6) }
    measured = water + soil.wobble * warmth + 1.5 * sensor.normal()
    if time % interval == 0 and time >= dead_until {
      readings.push(Reading {
        time: u32(time),
        moisture: u16(measured.round().to_int_clamped(0, 1000)),
      })
    }
  }

  readings
}

// Returns the water that drains or is drunk in one tick.
fn Soil.loss(self, water: F64, sun: F64, hour: F64) -> F64 {
  excess = max(water - @field_capacity, 0.0)
  drained = excess * (0.6 + excess / 100.0) * F64(tick) / (3600.0 * @draining_hours)
  daylight = max(((hour - 6.0) / 12.0 * pi).sin(), 0.0) * pi * F64(tick) / F64(day)
  drained + (water - F64(dry)) * @daily_loss * sun * daylight
}

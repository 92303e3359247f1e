const hour = 3600

// At this tolerance, four steps are five units.
const fine = Settings { start: 0, interval: hour, tolerance: 2, watering_threshold: 30, dry: 100 }

// It holds 200 units that halve in a day, and has 80 more that halve in an hour.
const watered = Curve {
  start: 0,
  top: 0,
  end: 0,
  is_watering: true,
  held: 160,
  excess: 64,
  drying: 0,
  draining: 6,
}

test "a curve drains quickly, and then dries slowly" {
  expect watered.moisture_at(fine, 0) == 100 + 200 + 80
  expect watered.moisture_at(fine, hour) == 100 + 194 + 40
  expect watered.moisture_at(fine, 24 * hour) == 100 + 100
  expect watered.moisture_at(fine, 48 * hour) == 100 + 50
  expect watered.moisture_at(fine, u32.max_value()) == 100
}

test "a ramp leads up to the top, and the curve dries from there" {
  soaked = Curve { ..watered, top: 4 * hour, end: 9 * hour, ramp: Ramp { from: 40, to: 200 } }
  expect [0, 1, 2, 3, 4, 5].map(hours => soaked.moisture_at(fine, u32(hours * hour)))
    == [150, 200, 250, 300, 380, 334]
}

test "a curve stays inside the sensor's range" {
  expect Curve { ..watered, held: -1000 }.moisture_at(fine, 0) == 0
  expect Curve { ..watered, held: 100_000 }.moisture_at(fine, 0) == 65535
}

test "a continued curve has what's left of both kinds of water" {
  expect watered.continued_at(hour) == Curve {
    ..watered,
    start: hour,
    top: hour,
    end: hour,
    is_watering: false,
    held: 155,
    excess: 32,
  }
}

test "each step in a reading's band is within the tolerance" (settings: Settings, moisture: u16) {
  band = Band.around(settings, moisture)
  expect 0 <= band.middle_step() - band.lowest_step() < steps_per_band
  for held in band.lowest_step()..band.lowest_step() + steps_per_band {
    reproduced = Curve { ..watered, held: Steps(held), excess: 0 }.moisture_at(settings, 0)
    expect (Int(reproduced) - Int(moisture)).abs() <= settings.tolerance
  }
}

test "a band has all the heights that are close enough" (settings: Settings, moisture: u16) {
  bottom = Band.around(settings, moisture).bottom
  tolerance = Int(settings.tolerance)
  expect to_moisture(settings, bottom - 1) < Int(moisture) - tolerance
  expect to_moisture(settings, bottom + band_height) > Int(moisture) + tolerance
}

// The proofs hold for any tables, since a log's writer and reader share them. But a log that's
// already saved needs these ones. If this test fails, the format has changed, and needs a new id.
test "each rate and each hour of the wobble is still drawn the same" {
  var digest = u64(0)
  for rate in 0..decay.rate_count {
    curve = Curve {
      ..watered,
      held: 40_000,
      excess: 255,
      drying: Rate(rate),
      draining: Rate(rate),
      wobble: Wobble { sine: 127, cosine: -90 },
    }

    for time in 0..100 * 24 * hour by 421 {
      digest = digest *% 31 +% u64.wrap(curve.height_at(fine, u32(time)))
    }
  }

  expect digest == 9_041_710_247_190_594_376
}

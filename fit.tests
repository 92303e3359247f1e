import random
import ./wobble { Wobble }

const hour = 3600

const hourly = Settings {
  start: 0,
  interval: hour,
  tolerance: 4,
  watering_threshold: 30,
  dry: 5000,
}

// A bed whose first curve was one reading, at time 0.
fn started_bed() -> Bed {
  var bed = Bed.new()
  bed.learn(hourly, Fit.correction(hourly, bed.expected_at(0), 5200).curve())
  bed
}

fn fitted(take fit: Fit, truth: Curve, hours: Int) -> Curve {
  for time in truth.start + hour..truth.start + hours * hour by hour {
    fit = fit.extended(hourly, u32(time), truth.moisture_at(hourly, u32(time))) else panic("lost")
  }

  fit.curve()
}

test "a correction finds the drying rate" {
  bed = started_bed()
  truth = Curve { ..bed.expected_at(hour), held: 400, drying: Rate(each(0..rate_count)) }
  fit = Fit.correction(hourly, bed.expected_at(hour), truth.moisture_at(hourly, hour))
  expect fitted(fit, truth, 72).drying == truth.drying
}

test "a soaking finds the draining rate, and where the soil settles" {
  bed = started_bed()
  draining = Rate(each(2..rate_count))
  truth = Curve { ..bed.expected_at(hour), foot: 0, held: 150, excess: 200, draining }
  fit = Fit.soaking(hourly, bed, bed.expected_at(hour), 0, truth.moisture_at(hourly, hour))
  curve = fitted(fit, truth, 72)
  expect curve.draining == draining and (curve.held - 150).abs() <= 2
}

test "the bed's earlier rate is reused while it fits" {
  var bed = started_bed()
  bed.learn(hourly, Curve { ..bed.expected_at(hour), drying: 11 })
  truth = Curve { ..bed.expected_at(2 * hour), drying: 10 }
  fit = Fit.correction(hourly, bed.expected_at(2 * hour), truth.moisture_at(hourly, 2 * hour))
  expect fitted(fit, truth, 12).drying == 11
  expect fitted(fit, truth, 600).drying == 10
}

fn is_near(curve: Curve, time: u32, moisture: u16) -> Bool {
  (Int(curve.moisture_at(hourly, time)) - Int(moisture)).abs() <= hourly.tolerance
}

fn candidates(fit: Fit) -> List<Curve> {
  var curves = List<Curve>()
  for rate, span in fit.spans {
    for offset in Int(span.low)..=Int(span.high) {
      curves.push(Fit { ..fit, cheapest: Choice { rate: Rate(rate), offset: u8(offset) } }.curve())
    }
  }

  curves
}

// The plain version keeps a list of whole curves, and draws each one at each reading.
test "a fit agrees with a plain search" (seed: u32, is_soaking: Bool, wobble: Wobble) {
  var rng = random.new(seed)
  bed = started_bed()
  carried = Curve { ..bed.expected_at(hour), wobble }
  first = u16(rng.between(4950, 5200))
  var fit = if is_soaking {
    Fit.soaking(hourly, bed, carried, 0, first)
  } else {
    Fit.correction(hourly, carried, first)
  }

  var left = candidates(fit)
  expect left.all(curve => is_near(curve, hour, first))

  truth = try rng.choice(left)
  expected = fit.expected
  for hours in 2..40 {
    time = u32(hours * hour)
    moisture = u16(truth.moisture_at(hourly, time) + rng.between(-5, 5))
    left = left
      .filter(curve => is_near(curve, time, moisture))
      .map(curve => Curve { ..curve, end: time })
    next = fit.extended(hourly, time, moisture)
    expect (next is none) == left.is_empty()
    fit = next else break
    expect candidates(fit) == left and left.has(fit.curve())
    expect left.all(curve => cost_from(expected, fit.curve()) <= cost_from(expected, curve))
  }
}

fn cost_from(expected: Curve, curve: Curve) -> Int {
  entries.cost(curve.held - expected.held, Int(curve.fitted_rate()) - Int(expected.fitted_rate()))
}

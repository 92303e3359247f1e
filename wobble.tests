import math { tau }

test "the table follows a true wave" (wobble: Wobble, time: u32) {
  angle = F64(time % day) / F64(day) * tau
  exact = F64(wobble.sine) * angle.sin() + F64(wobble.cosine) * angle.cos()
  size = F64(wobble.sine).abs() + F64(wobble.cosine).abs()
  expect (F64(wobble.height_at(time)) / F64(whole) - exact).abs() <= 0.01 * size
}

// Shows a learner 60 days of the wave, on soil that loses 10 steps a day.
fn learned(wave: Wobble, interval: Int) -> Wobble {
  var learner = Learner.new(Wobble {})
  for from in 0..60 * day by interval {
    to = from + interval
    drying = 10 * whole * interval / day
    learner.learn(u32(from), u32(to), wave.height_at(u32(to)) - wave.height_at(u32(from)) - drying)
  }

  learner.revised(Wobble {})
}

test "a wave is learned at any hour and any interval, and drying isn't part of it" {
  wave = each(Wobble {}, Wobble { sine: 6, cosine: -3 }, Wobble { sine: -2, cosine: 9 })
  expect learned(wave, each(300, hour, 4 * hour)) == wave
}

test "readings that are too far apart teach nothing" {
  expect learned(Wobble { sine: 6, cosine: -3 }, 17 * hour) == Wobble {}
}

test "a small change isn't worth storing" {
  current = Wobble { sine: 3, cosine: -3 }
  expect Learner { sine: 4 * whole - 1, cosine: -3 * whole }.revised(current) == current
  expect Learner { sine: 4 * whole, cosine: -3 * whole }.revised(current).sine == 4
}

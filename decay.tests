fn is_close(share: Fraction, half_lives: F64) -> Bool {
  (F64(share) / F64(whole) - F64(0.5).pow(half_lives)).abs() < 0.0002
}

test "the table follows a true exponential" {
  for seconds in 0..80_000 by 7 {
    expect is_close(remaining(1 << 20, u32(seconds)), F64(seconds) / 4096.0)
  }
}

test "each rate halves the water in its half-life" {
  for rate, minutes in draining_half_life_minutes {
    expect is_close(remaining(draining_speeds[rate], u32(minutes * 60)), 1.0)
  }

  for rate, hours in drying_half_life_hours {
    expect (remaining(drying_speeds[rate], u32(hours * 3600)) - whole / 2).abs() < whole / 1000
  }
}

test "the slowest drying rate loses nothing" (seconds: u32) {
  expect remaining(drying_speeds[rate_count - 1], seconds) == whole
}

test "water never comes back" (speed: Speed, a: u32, b: u32) {
  expect remaining(speed, max(a, b)) <= remaining(speed, min(a, b))
}

test "the halvings in an amount follow a true logarithm" (drawn: u64) {
  amount = each(max(drawn, 1), 1, 3, 1 << 36, u64.max_value())
  expect (F64(halvings_in(amount)) - 65536.0 * F64(amount).log2()).abs() <= 1.01
}

// Exponential decay in integers, so that every machine draws exactly the same curve.
// These tables are part of the format. A change to one would misread every saved log.

// A Fraction of `whole` is 1.
pub const fraction_bits = 15
pub const whole = 1 << fraction_bits
pub type Fraction = Int where 0 <= it <= whole

// Halvings for each 2^32 seconds. Speeds can be averaged, where half-lives can't.
pub type Speed = u32 where it <= max_speed
pub const max_speed = (1 << 23) - 1

// A position in `draining_speeds` or `drying_speeds`, which go from fast to slow.
pub const rate_count = 16
pub type Rate = u8 where it < rate_count

const draining_half_life_minutes = [
  10, 15, 20, 30, 40, 50, 60, 80, 100, 120, 150, 180, 240, 300, 420, 600,
]

const drying_half_life_hours = [
  24, 36, 48, 64, 84, 108, 132, 168, 216, 276, 360, 480, 720, 1200, 2400,
]

pub const draining_speeds: [Speed; rate_count] = speeds_of(draining_half_life_minutes, 60)

// The last rate has no half-life. It's for soil that isn't drying at all.
pub const drying_speeds: [Speed; rate_count] = speeds_of(drying_half_life_hours, 3600)

// What's left after each 32nd of a half-life.
const halving: [u16; 33] = [
  32768, 32066, 31379, 30706, 30048, 29405, 28774, 28158, 27554, 26964, 26386, 25821, 25268, 24726,
  24196, 23678, 23170, 22674, 22188, 21713, 21247, 20792, 20347, 19911, 19484, 19066, 18658, 18258,
  17867, 17484, 17109, 16743, 16384,
]

fn speeds_of(half_lives: [Int], unit_seconds: Int) -> [Speed; rate_count] {
  require half_lives.size <= rate_count, 60 <= unit_seconds <= 3600
  require half_lives.all(half_life => 10 <= half_life <= 2400)

  var speeds: [Speed; rate_count] = [0; rate_count]
  for rate, half_life in half_lives { speeds[rate] = Speed((1 << 32) / (half_life * unit_seconds)) }
  speeds
}

// In seconds.
pub fn draining_half_life(rate: Rate) -> Int { (1 << 32) / Int(draining_speeds[rate]) }

// Returns the share of the water that's still there after `seconds`.
pub fn remaining(speed: Speed, seconds: u32) -> Fraction {
  claim if seconds == 0 { result == whole }

  // This has the whole halvings, then 5 bits that choose a row, and 11 to interpolate with.
  exponent = (Int(speed) * Int(seconds)) >> 16
  halvings = exponent >> 16
  if halvings > fraction_bits { return 0 }

  row = (exponent >> 11) % 32
  between = exponent % 2048
  share = (Int(halving[row]) * (2048 - between) + Int(halving[row + 1]) * between) >> 11
  share >> halvings
}

// A number of halvings, times 2^16.
pub type Halvings = Int where 0 <= it < 64 << 16

// Returns how many halvings take this amount down to 1. Each squaring gives one more bit of that.
pub fn halvings_in(amount: u64) -> Halvings {
  require amount > 0

  var leading = u32((amount <<% amount.leading_zeros()) >> 32), fraction = u16(0)
  for bit in reverse 0..16 {
    square = u64(leading) * u64(leading)
    if square >= 1 << 63 {
      fraction |= u16(1) << bit
      leading = u32(square >> 32)
    } else {
      leading = u32(square >> 31)
    }
  }

  ((amount.bit_width() - 1) << 16) + Int(fraction)
}

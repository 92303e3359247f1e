// Averages the rates of many curves into figures that can be compared between beds.

import ./curve { Curve, steps_per_band }
import ./decay { Speed }
import ./settings { Settings }

// In seconds. These are estimates, which get closer with more waterings. README.md says what
// tolerance they need.
pub data HalfLives {
  // The time for half of a watering's excess to drain. It's none unless the excess was more than
  // about four times the tolerance and was seen to drain, and it's rough until it's well above
  // that.
  draining: Int?,

  // The time for the soil to get halfway to dry. It's none if no drying was seen, which takes a
  // fall of more than twice the tolerance. Time that the soil spent dry isn't counted.
  drying: Int?,
}

pub type Tally {
  draining: Mean = Mean {},
  drying: Mean = Mean {},
  has_dried: Bool = false,

  // When the last curve ended. Curves don't overlap, so this limits the sums.
  pub readonly until: ProofOnly<u32> = proof_only(0),
}
  claim @drying.weight <= @until and @draining.weight <= 255 * @until

pub fn Tally.new() -> Tally { Tally {} }

pub fn Tally.add(edit self, settings: Settings, curve: Curve) {
  proved require @until <= curve.start
  claim @until == curve.end

  @until = proof_only(curve.end)

  // An excess of a few tolerances fits almost any rate, and so does soil that's already dry.
  loss = seen_loss(settings, curve)
  if loss.has_drained and curve.is_watering and curve.excess > 2 * steps_per_band {
    @draining.add(decay.draining_speeds[curve.draining], curve.excess)
  }

  if loss.has_dried { @has_dried = true }
  if curve.held > steps_per_band {
    @drying.add(decay.drying_speeds[curve.drying], curve.end - curve.start)
  }
}

pub fn Tally.half_lives(self) -> HalfLives {
  HalfLives {
    draining: @draining.half_life(),
    drying: if @has_dried { @drying.half_life() } else { none },
  }
}

data Loss { has_drained: Bool = false, has_dried: Bool = false }

// Returns which kinds of water a curve lost more of than the tolerance could hide. Every curve has
// both rates, but without such a loss, a rate may just be inherited.
fn seen_loss(settings: Settings, curve: Curve) -> Loss {
  // The readings have to fall too, or the loss may only be making up for the wobble.
  fall = Int(curve.moisture_at(settings, curve.start)) - Int(curve.moisture_at(settings, curve.end))
  if fall <= 2 * Int(settings.tolerance) { return Loss {} }

  left = curve.continued_at(curve.end)
  Loss {
    has_drained: Int(curve.excess) - Int(left.excess) > steps_per_band,
    has_dried: curve.held - left.held > steps_per_band,
  }
}

// A weighted mean of speeds.
type Mean { total: Int = 0, weight: Int = 0 }
  claim 0 <= @weight and 0 <= @total <= @weight * (1 << 23)

fn Mean.add(edit self, speed: Speed, weight: u32) {
  proved require @weight + weight < 1 << 40
  claim @weight == old @weight + weight

  @total += Int(speed) * Int(weight)
  @weight += weight
}

fn Mean.half_life(self) -> Int? {
  speed = try @total.checked_div(@weight)
  Int(1 << 32).checked_div(speed)
}

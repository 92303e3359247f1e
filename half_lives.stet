// Averages the rates of many curves into figures that can be compared between beds.

import ./curve { Curve, steps_per_band }
import ./decay { Speed }

// In seconds. These are estimates, which get closer with more waterings and a tighter tolerance.
pub data HalfLives {
  // The time for half of a watering's excess to drain. It's none unless the excess was more than
  // about four times the tolerance, and it's rough until it's well above that.
  draining: Int?,

  // The time for the soil to get halfway to dry. It's none if no drying was seen.
  drying: Int?,
}

pub type Tally {
  draining: Mean = Mean {},
  drying: Mean = Mean {},

  // When the last curve ended. Curves don't overlap, so this limits the sums.
  pub readonly until: ProofOnly<u32> = proof_only(0),
}
  claim @drying.weight <= @until and @draining.weight <= 255 * @until

pub fn Tally.new() -> Tally { Tally {} }

pub fn Tally.add(edit self, curve: Curve) {
  proved require @until <= curve.start
  claim @until == curve.end

  @until = proof_only(curve.end)

  // One reading shows no rate at all, and an excess of a few tolerances fits almost any rate.
  if curve.start == curve.end { return }
  if curve.is_watering and curve.excess > 2 * steps_per_band {
    @draining.add(decay.draining_speeds[curve.draining], curve.excess)
  }

  @drying.add(decay.drying_speeds[curve.drying], curve.end - curve.start)
}

pub fn Tally.half_lives(self) -> HalfLives {
  HalfLives { draining: @draining.half_life(), drying: @drying.half_life() }
}

// A weighted mean of speeds.
type Mean { total: Int = 0, weight: Int = 0 }
  claim 0 <= @weight and 0 <= @total <= @weight * (1 << 23)

fn Mean.add(edit self, speed: Speed, weight: u32) {
  proved require @weight + weight < 1 << 40
  claim @weight == old @weight + weight

  @total += Int(speed) * Int(weight)
  @weight += weight
}

fn Mean.half_life(self) -> Int? {
  speed = try @total.checked_div(@weight)
  Int(1 << 32).checked_div(speed)
}

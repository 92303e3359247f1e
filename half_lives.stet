// Averages a log's spells into figures that can be compared between beds.

import ./curve { Curve, steps_per_band }
import ./curves { Cursor, Curves }
import ./decay { Speed }
import ./settings { Settings }
import ./spell { Spell }

// In seconds. These are estimates, which get closer with more waterings. README.md says what
// tolerance they need.
pub data HalfLives {
  // The time for half of a watering's excess to drain. It's none unless the excess was more than
  // about four times the tolerance and was seen to drain, and it's rough until it's well above
  // that.
  draining: Int?,

  // The time for the soil to get halfway to dry. It's none unless the stored readings fell by more
  // than twice the tolerance, from one watering to the next. Time that it spent dry isn't counted.
  drying: Int?,
}

pub const unknown = HalfLives { draining: none, drying: none }

// For a bed whose readings did fall, but not once it had drained. It's the slowest that a curve
// has.
const slowest_drying = 100 * 24 * 3600

pub fn of_log(curves: Curves) -> HalfLives {
  claim if curves.hardly_fall() { result == unknown }

  first = Cursor.first(curves) else return unknown
  of_spells(Spell.starting_at(first, may_drain: false), stops_at_watering: false)
}

pub fn after_watering(watering: Cursor) -> HalfLives {
  claim if watering.later.hardly_fall() { result == unknown }

  of_spells(Spell.starting_at(watering, may_drain: true), stops_at_watering: true)
}

fn of_spells(first: Spell, stops_at_watering: Bool) -> HalfLives {
  claim if first.first.later.hardly_fall() { result == unknown }

  var tally = Tally {}, spell = first
  loop {
    invariant spell.first.follows(first.first)
    invariant if first.first.later.hardly_fall() {
      tally.draining.weight == 0 and not tally.has_dried
    }

    decreases spell.last.later.remaining().size

    tally.add(spell)
    next = spell.last.next() else break
    if stops_at_watering and next.curve.is_watering { break }
    spell = Spell.starting_at(next, may_drain: true)
  }

  HalfLives {
    draining: tally.draining.half_life(),
    drying: if tally.has_dried { tally.drying.half_life() else slowest_drying } else { none },
  }
}

type Tally {
  draining: Mean = Mean {},
  drying: Mean = Mean {},
  has_dried: Bool = false,

  // The second after the last spell. Spells don't overlap, so this limits the sums.
  until: ProofOnly<Int> = proof_only(0),
}
  claim @drying.weight <= @until and @draining.weight <= 255 * @until

fn Tally.add(edit self, spell: Spell) {
  proved require @until <= spell.first.curve.start
  claim @until == spell.last.curve.end + 1
  claim if spell.first.later.hardly_fall() {
    @draining == old @draining and @has_dried == old @has_dried
  }

  @until = proof_only(spell.last.curve.end + 1)
  (first, settings) = (spell.first.curve, spell.first.settings())
  if shows_draining(settings, first) {
    @draining.add(decay.draining_speeds[first.draining], first.excess)
  }

  // A spell with no clear fall still counts, as time in which the bed hardly dried.
  if spell.drying() is some(drying) {
    @drying.add(drying.speed, Int(drying.wet_until - first.start) + 1)
    if spell.fall() > 2 * Int(settings.tolerance) { @has_dried = true }
  }
}

// Whether a watering drained more than the tolerance could hide. If not, its rate may just be
// inherited.
fn shows_draining(settings: Settings, curve: Curve) -> Bool {
  // An excess of a few tolerances fits almost any rate.
  if not curve.is_watering or curve.excess <= 2 * steps_per_band { return false }

  // The readings have to fall too, or the loss may only be making up for the wobble.
  fall = Int(curve.moisture_at(settings, curve.start)) - Int(curve.moisture_at(settings, curve.end))
  fall > 2 * Int(settings.tolerance)
    and Int(curve.excess) - Int(curve.continued_at(curve.end).excess) > steps_per_band
}

// A weighted mean of speeds.
type Mean { total: Int = 0, weight: Int = 0 }
  claim 0 <= @weight and 0 <= @total <= @weight * (1 << 23)

fn Mean.add(edit self, speed: Speed, weight: Size) {
  proved require @weight + weight < 1 << 40
  claim @weight == old @weight + weight

  @total += Int(speed) * Int(weight)
  @weight += weight
}

fn Mean.half_life(self) -> Int? {
  speed = try @total.checked_div(@weight)
  Int(1 << 32).checked_div(speed)
}

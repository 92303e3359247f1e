// Decides whether a spell's readings show how fast the bed drained.

import ./curve { Reading, steps_per_band }
import ./decay { Rate, rate_count }
import ./settings { Settings }
import ./spell { Spell, day }

// Most of the draining would be over between readings that are further apart.
pub const max_interval = 6 * 3600

// How much of a spell is searched for a bend. Over longer, a change in the weather or a wrong `dry`
// would bend the readings too.
const two_days = 2 * day

// A reading that's later than this is at about the same time of day as the spell's top.
const nearly_two_days = two_days - day / 4

// Returns the rate of the spell's first curve, or none if that may not be how the bed drained.
pub fn rate_in(spell: Spell) -> Rate? {
  proved require spell.first.settings().is_due(spell.end)
  claim if spell.first.later.hardly_fall() { result is none }

  if spell.first.settings().interval > max_interval { return none }
  if has_drained(spell) and outpaces_drying(spell) { spell.first.curve.draining } else { none }
}

// Whether a soaking's curve drained more than the tolerance could hide. If not, its rate may just
// be inherited.
fn has_drained(spell: Spell) -> Bool {
  proved require spell.first.settings().is_due(spell.end)
  claim if spell.first.later.hardly_fall() { not result }

  (curve, settings) = (spell.first.curve, spell.first.settings())

  // An excess of a few tolerances fits almost any rate.
  if not curve.is_soaking() or curve.excess <= 2 * steps_per_band { return false }

  // The readings have to fall too, or the loss may only be making up for the wobble.
  end = min(curve.end, spell.end)
  fall = Int(curve.moisture_at(settings, curve.top)) - Int(curve.moisture_at(settings, end))
  settings.is_clear_difference(fall)
    and Int(curve.excess) - Int(curve.continued_at(end).excess) > steps_per_band
}

// A soaking's curve inherits its drying rate, and fits any faster drying as an excess. So this asks
// the stored readings instead.
fn outpaces_drying(spell: Spell) -> Bool {
  settings = spell.first.settings()
  (top, last) = (spell.reading_after(0), spell.reading_after(two_days))
  seconds = Int(last.time) - Int(top.time)

  // The bend is deepest when most of the excess has gone, and most of the time is still to come.
  draining_seconds = min(3 * decay.draining_half_life(spell.first.curve.draining), seconds / 3)
  drained = spell.reading_after(max(draining_seconds, Int(settings.interval)))

  // The extra unit is for the sensor's own rounding.
  error = Int(settings.tolerance) + 1
  if not is_unsteady(settings, [top, drained, last], error) { return false }

  // A wobble also bends the readings, but not those at about the same time of day. Less of the
  // draining shows in those, so they're only allowed half the error.
  if seconds <= nearly_two_days { return true }
  is_unsteady(settings, [top, spell.reading_after(day), last], error / 2)
}

// Whether no steady drying is within `error` of all three readings. Either the bed slowed down
// after the middle one, or it got there faster than the slowest draining would.
fn is_unsteady(settings: Settings, readings: [Reading; 3], error: Int) -> Bool {
  require 0 <= error <= 1 << 16

  [first, middle, last] = readings
  (early, late) = (Int(middle.time) - Int(first.time), Int(last.time) - Int(middle.time))
  most_at_middle = halvings_in(water_in(settings, middle) + error)
  least_early = halvings_in(water_in(settings, first) - error) - most_at_middle
  if least_early > (Int(decay.draining_speeds[rate_count - 1]) * early) >> 16 { return true }

  // If it may have got dry, it may have done so at any speed.
  if water_in(settings, last) <= error { return false }
  most_late = most_at_middle - halvings_in(water_in(settings, last) - error)
  least_early * late > most_late * early
}

fn water_in(settings: Settings, reading: Reading) -> Int {
  Int(reading.moisture) - Int(settings.dry)
}

fn halvings_in(water: Int) -> Int { decay.halvings_in(u64(max(water, 1))) }

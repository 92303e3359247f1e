// Averages a log's spells into figures that can be compared between beds.

import ./curves { Cursor, Curves }
import ./decay { Speed }
import ./draining
import ./median { Median }
import ./settings { Settings }
import ./spell { Spell, day }
import ./stored

// In seconds. These are estimates, which get closer with more waterings. README.md says what
// tolerance they need.
pub data HalfLives {
  // The time for half of a watering's excess to drain. It's none unless the excess was more than
  // about four times the tolerance and was seen to drain, as steady drying wouldn't. It's rough
  // until it's well above that, and none if the interval is over six hours. A whole log's is the
  // median of its soakings'.
  draining: Int?,

  // The time for the soil to get halfway to dry. It's none unless the stored readings fell by more
  // than twice the tolerance, from one watering to the next, and that was at least 36 hours. Time
  // that it spent dry isn't counted.
  drying: Int?,
}

// Whether a log with these settings may have them. An interval of over six hours shows no draining.
internal spec fn HalfLives.suits(self, settings: Settings) -> Bool {
  settings.interval <= 6 * 3600 or @draining is none
}

pub const unknown = HalfLives { draining: none, drying: none }

// For a bed whose readings did fall, but not once it had drained. It's the slowest that a curve
// has.
const slowest_drying = 100 * 24 * 3600

// A shorter stretch can't tell drying from draining and the wobble.
const min_drying_seconds = 36 * 3600

pub fn of_log(curves: Curves) -> HalfLives {
  proved require curves.count == 0
  claim if curves.hardly_fall() { result == unknown }
  claim result.suits(curves.settings)

  var tally = Tally {}, first = Cursor.first(curves) else return unknown
  loop {
    invariant first.later.settings == curves.settings and first.later.all == curves.all
    invariant if curves.hardly_fall() { tally.draining.added == [] and not tally.has_dried }
    invariant curves.settings.interval <= draining.max_interval or tally.draining.added == []
    decreases first.later.remaining().size

    // If the next foot is before this curve, it's the same soaking, and the bed is still climbing.
    next = first.next_soaking()
    until = foot_or_end(next)
    if first.curve.top <= until { tally.add_stretch(first, first.curve.top, until) }
    first = next else break
  }

  tally.half_lives()
}

// `top` is a soaking's last curve, and `next` is the first of the soaking after it.
pub fn after_soaking(top: Cursor, next: Cursor?) -> HalfLives {
  require top.curve.top <= foot_or_end(next)
  proved require is_limit(top.settings(), foot_or_end(next))
  claim if top.later.hardly_fall() { result == unknown }
  claim result.suits(top.settings())

  of_stretch(top, top.curve.top, foot_or_end(next))
}

// `time` is that of the last watering in the cursor's curve.
pub fn after_watering(watering: Cursor, time: u32) -> HalfLives {
  claim if watering.later.hardly_fall() { result == unknown }
  claim result.suits(watering.settings())

  of_stretch(watering, time, u32.max_value())
}

fn foot_or_end(soaking: Cursor?) -> u32 { soaking?.curve.foot else u32.max_value() }

spec fn is_limit(settings: Settings, until: u32) -> Bool {
  until == u32.max_value() or settings.is_due(until)
}

fn of_stretch(first: Cursor, since: u32, until: u32) -> HalfLives {
  require first.curve.top <= until
  proved require is_limit(first.settings(), until)
  claim if first.later.hardly_fall() { result == unknown }
  claim result.suits(first.settings())

  var tally = Tally {}
  tally.add_stretch(first, since, until)
  tally.half_lives()
}

type Tally {
  draining: Median = Median.new(),
  drying: Mean = Mean {},
  has_dried: Bool = false,

  // The second after the last spell. Spells don't overlap, so this limits the sums.
  until: ProofOnly<Int> = proof_only(0),
}
  claim @drying.weight <= @until and @draining.added.size <= @until

// Adds the readings from this curve's top up to `until`, or up to the next watering if that's
// sooner. The bed got its water at `since`, which may be partway up the curve's ramp.
fn Tally.add_stretch(edit self, first: Cursor, since: u32, until: u32) {
  require first.curve.top <= until
  proved require @until <= first.curve.top and is_limit(first.settings(), until)
  claim @until <= until + 1
  claim if first.later.hardly_fall() { @draining == old @draining and @has_dried == old @has_dried }
  claim first.settings().interval <= draining.max_interval or @draining == old @draining

  (curve, settings) = (first.curve, first.settings())
  proof stored.is_in_order(settings, first.later.all)
  spell = Spell.starting_at(first, until, may_drain: curve.is_soaking())
  long_enough = Int(since) + min_drying_seconds
  if long_enough <= until and lasts_until(first, long_enough) { @add_spells(spell, until) }

  @until = proof_only(max(@until, curve.top + 1))
  if draining.rate_in(spell) is some(rate) { @draining.add(rate) }
}

// Whether the readings after this curve's top go on to `time`, before the next watering.
fn lasts_until(first: Cursor, time: Int) -> Bool {
  settings = first.settings()
  var cursor = first
  while cursor.curve.end < time {
    decreases cursor.later.remaining().size

    cursor = cursor.next() else return false
    if cursor.curve.find_watering(settings, 0) is some(at) {
      return at > 0 and Int(cursor.curve.start) + (at - 1) * Int(settings.interval) >= time
    }
  }

  true
}

// Adds the drying in a stretch's first spell, and in each later one.
fn Tally.add_spells(edit self, first: Spell, until: u32) {
  proved require @until <= first.first.curve.top and is_limit(first.first.settings(), until)
  proved require first.end == min(first.last.curve.end, until)
  claim first.first.curve.top < @until <= until + 1 and @draining == old @draining
  claim if first.first.later.hardly_fall() { @has_dried == old @has_dried }

  settings = first.first.settings()
  proof stored.is_in_order(settings, first.first.later.all)
  var spell = first
  loop {
    invariant spell.first.follows(first.first) and spell.end == min(spell.last.curve.end, until)
    invariant old @until <= @until <= spell.first.curve.top and @draining == old @draining
    invariant if first.first.later.hardly_fall() { @has_dried == old @has_dried }
    decreases spell.last.later.remaining().size

    prove settings.is_due(spell.end)
    @add_drying(spell)
    next = spell.last.next() else break
    if next.curve.find_watering(settings, 0) is not none or next.curve.top > until { break }
    if not next.curve.is_soaking() { @add_wetting(spell, next.curve.top) }
    spell = Spell.starting_at(next, until, may_drain: true)
  }
}

// A spell with no clear fall still counts, as time in which the bed hardly dried.
fn Tally.add_drying(edit self, spell: Spell) {
  spec settings = spell.first.settings()
  proved require @until <= spell.first.curve.top and settings.is_due(spell.end)
  claim @until == spell.end + 1 and @draining == old @draining
  claim if spell.first.later.hardly_fall() { @has_dried == old @has_dried }

  @until = proof_only(spell.end + 1)
  drying = spell.drying() else return
  @drying.add(drying.speed, Int(drying.wet_until - spell.first.curve.top) + 1)

  if spell.first.settings().is_clear_difference(spell.fall()) { @has_dried = true }
}

// Gentle water came between this spell and the next, so that's also time in which it didn't dry.
// Only a day counts, since it may have dried for the rest of a long gap.
fn Tally.add_wetting(edit self, spell: Spell, next_top: u32) {
  proved require @until == spell.end + 1 and spell.end < next_top
  claim @until == next_top and @draining == old @draining and @has_dried == old @has_dried

  @until = proof_only(next_top)
  if spell.last.curve.is_dry_at(spell.first.settings(), spell.end) { return }
  @drying.add(0, min(Int(next_top - spell.end) - 1, day))
}

fn Tally.half_lives(self) -> HalfLives {
  HalfLives {
    draining: @draining.rate().map(rate => decay.draining_half_life(rate)),
    drying: if @has_dried { @drying.half_life() else slowest_drying } else { none },
  }
}

// A weighted mean of speeds.
type Mean { total: Int = 0, weight: Int = 0 }
  claim 0 <= @weight and 0 <= @total <= @weight * (1 << 23)

fn Mean.add(edit self, speed: Speed, weight: Size) {
  proved require @weight + weight < 1 << 40
  claim @weight == old @weight + weight

  @total += Int(speed) * Int(weight)
  @weight += weight
}

fn Mean.half_life(self) -> Int? {
  speed = try @total.checked_div(@weight)
  Int(1 << 32).checked_div(speed)
}

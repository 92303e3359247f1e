// Turns stretches into half-lives that can be compared between beds. Draining is the median of the
// stretches' rates, and drying is the mean of their spells' speeds, weighted by time.

import ./curves { Cursor, Curves }
import ./decay { Speed }
import ./draining
import ./median { Median }
import ./settings { Settings }
import ./spell { Spell, day }
import ./stored
import ./stretch { Stretch }

// In seconds. These are estimates, which get closer with more waterings. README.md says what
// tolerance they need.
pub data HalfLives {
  // The time for half of a watering's excess to drain. It's none unless the excess was more than
  // about four times the tolerance and was seen to drain, as steady drying wouldn't. It's rough
  // until it's well above that, and none if the interval is over six hours. A whole log's is the
  // median of its soakings'.
  draining: Int?,

  // The time for the soil to get halfway to dry. It's none unless the stored readings fell by more
  // than twice the tolerance, from one watering to the next, and that was at least 36 hours. Time
  // that it spent dry isn't counted.
  drying: Int?,
}

// Whether a log with these settings may have them. An interval of over six hours shows no draining.
internal spec fn HalfLives.suits(self, settings: Settings) -> Bool {
  settings.interval <= 6 * 3600 or @draining is none
}

pub const unknown = HalfLives { draining: none, drying: none }

// For a bed whose readings did fall, but not once it had drained. It's the slowest that a curve
// has.
const slowest_drying = 100 * 24 * 3600

pub fn of_log(curves: Curves) -> HalfLives {
  proved require curves.count == 0
  claim if curves.hardly_fall() { result == unknown }
  claim result.suits(curves.settings)

  var tally = Tally {}, first = Cursor.first(curves) else return unknown
  loop {
    invariant first.later.settings == curves.settings and first.later.all == curves.all
    invariant if curves.hardly_fall() { tally.draining.added == [] and not tally.has_dried }
    invariant curves.settings.interval <= draining.max_interval or tally.draining.added == []
    decreases first.later.remaining().size

    next = first.next_soaking()
    if Stretch.after_top(first, next) is some(stretch) { tally.add_stretch(stretch) }
    first = next else break
  }

  tally.half_lives()
}

// A bed that's still climbing has no stretch, and so no half-lives.
pub fn of_stretch(stretch: Stretch?) -> HalfLives {
  claim if stretch is some(measured) and not measured.first.later.hardly_fall() {
    result.suits(measured.settings())
  } else {
    result == unknown
  }

  var tally = Tally {}
  tally.add_stretch(stretch else return unknown)
  tally.half_lives()
}

type Tally {
  draining: Median = Median.new(),
  drying: Mean = Mean {},
  has_dried: Bool = false,

  // The first second that hasn't been counted. Spells don't overlap, so this limits the sums.
  uncounted_from: ProofOnly<Int> = proof_only(0),
}
  claim @drying.weight <= @uncounted_from and @draining.added.size <= @uncounted_from

fn Tally.add_stretch(edit self, stretch: Stretch) {
  proved require @uncounted_from <= stretch.first.curve.top
  claim @uncounted_from <= stretch.end + 1
  claim if stretch.first.later.hardly_fall() {
    @draining == old @draining and @has_dried == old @has_dried
  }

  claim stretch.settings().interval <= draining.max_interval or @draining == old @draining

  spell = Spell.starting_at(stretch, stretch.first)
  if stretch.can_show_drying() { @add_spells(stretch, spell) }

  @uncounted_from = proof_only(max(@uncounted_from, stretch.first.curve.top + 1))
  if draining.rate_in(spell) is some(rate) { @draining.add(rate) }
}

// Adds the drying in a stretch's first spell, and in each later one.
fn Tally.add_spells(edit self, stretch: Stretch, first: Spell) {
  proved require @uncounted_from <= first.first.curve.top and first.is_in(stretch)
  claim first.first.curve.top < @uncounted_from <= stretch.end + 1 and @draining == old @draining
  claim if stretch.first.later.hardly_fall() { @has_dried == old @has_dried }

  proof stored.is_in_order(stretch.settings(), stretch.first.later.all)
  var spell = first
  loop {
    invariant spell.first.follows(first.first) and spell.is_in(stretch)
    invariant old @uncounted_from <= @uncounted_from <= spell.first.curve.top
    invariant @draining == old @draining
    invariant if stretch.first.later.hardly_fall() { @has_dried == old @has_dried }
    decreases spell.last.later.remaining().size

    prove stretch.settings().is_due(spell.end)
    @add_drying(spell)
    next = stretch.curve_after(spell.last) else break
    if not next.curve.is_soaking() { @add_wetting(spell, next.curve.top) }
    spell = Spell.starting_at(stretch, next)
  }
}

// A spell with no clear fall still counts, as time in which the bed hardly dried.
fn Tally.add_drying(edit self, spell: Spell) {
  spec settings = spell.first.settings()
  proved require @uncounted_from <= spell.first.curve.top and settings.is_due(spell.end)
  claim @uncounted_from == spell.end + 1 and @draining == old @draining
  claim if spell.first.later.hardly_fall() { @has_dried == old @has_dried }

  @uncounted_from = proof_only(spell.end + 1)
  drying = spell.drying() else return
  @drying.add(drying.speed, Int(drying.wet_until - spell.first.curve.top) + 1)

  if spell.first.settings().is_clear_difference(spell.fall()) { @has_dried = true }
}

// Gentle water came between this spell and the next, so that's also time in which it didn't dry.
// Only a day counts, since it may have dried for the rest of a long gap.
fn Tally.add_wetting(edit self, spell: Spell, next_top: u32) {
  proved require @uncounted_from == spell.end + 1 and spell.end < next_top
  claim @uncounted_from == next_top and @draining == old @draining and @has_dried == old @has_dried

  @uncounted_from = proof_only(next_top)
  if spell.last.curve.is_dry_at(spell.first.settings(), spell.end) { return }
  @drying.add(0, min(Int(next_top - spell.end) - 1, day))
}

fn Tally.half_lives(self) -> HalfLives {
  HalfLives {
    draining: @draining.rate().map(rate => decay.draining_half_life(rate)),
    drying: if @has_dried { @drying.half_life() else slowest_drying } else { none },
  }
}

// A weighted mean of speeds.
type Mean { total: Int = 0, weight: Int = 0 }
  claim 0 <= @weight and 0 <= @total <= @weight * (1 << 23)

fn Mean.add(edit self, speed: Speed, weight: Size) {
  proved require @weight + weight < 1 << 40
  claim @weight == old @weight + weight

  @total += Int(speed) * Int(weight)
  @weight += weight
}

fn Mean.half_life(self) -> Int? {
  speed = try @total.checked_div(@weight)
  Int(1 << 32).checked_div(speed)
}

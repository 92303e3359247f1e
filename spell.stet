// A spell is a part of a stretch in which the bed got no water, not even water that's too gentle to
// end the stretch. This finds the spells, and measures how fast each dried, from how its stored
// readings fell.
//
// A curve's own drying rate won't do. It's only the cheapest one that fits, so a curve that a gap,
// a restart or a correction cut short just inherits it. This uses how much water the curves stand
// for, which doesn't depend on where they start and end.

import ./curve { Reading, band_height }
import ./curves { Cursor }
import ./decay { Halvings, Speed }
import ./stretch { Stretch }

pub const day = 24 * 3600

// It starts at the top of its first curve.
pub type Spell {
  pub readonly first: Cursor,
  pub readonly last: Cursor,

  // The time of its last reading. That's its last curve's end, unless the stretch ends sooner.
  pub readonly end: u32,

  // The curve at whose end the bed stopped drying. It's the last, unless gentle water came.
  bottom: Cursor,

  // Only a log's first spell doesn't start with water that may still drain.
  may_drain: Bool,
}
  claim @bottom.follows(@first) and @last.follows(@bottom)
  claim @first.curve.top <= @end and @last.curve.start <= @end <= @last.curve.end

pub spec fn Spell.is_in(self, stretch: Stretch) -> Bool {
  @first.follows(stretch.first) and @end == min(@last.curve.end, stretch.end)
}

// `first` is the stretch's first curve, or the one after an earlier spell's last.
pub fn Spell.starting_at(stretch: Stretch, first: Cursor) -> Spell {
  proved require first.follows(stretch.first) and first.curve.top <= stretch.end
  claim identical(result.first, first) and result.is_in(stretch)

  may_drain = first.curve.is_soaking() or first.curve.start > stretch.first.curve.start
  var last = first, day_before = first, lowest = first
  loop {
    decreases last.later.remaining().size

    next = stretch.curve_after(last) else break
    if next.curve.is_soaking() { break }

    if shows_shower(first, edit day_before, next) or shows_drip(stretch, lowest, last, next) {
      // The water took a while to show. But a low point in the first day may just be the wobble's.
      bottom = if lowest.curve.end - first.curve.top >= day { lowest } else { last }
      return Spell { first, last, end: last.curve.end, bottom, may_drain }
    }

    if end_water(next) < end_water(lowest) { lowest = next }
    last = next
  }

  Spell { first, last, end: min(last.curve.end, stretch.end), bottom: last, may_drain }
}

// A shower may be too gentle for a soaking, but it would still hide the drying. So this compares
// the top of `next` with the spell's own top, and with a day before, to which it moves
// `day_before`. Looking a whole day back keeps a wobble that hasn't been learned from being taken
// for a shower.
fn shows_shower(first: Cursor, edit day_before: Cursor, next: Cursor) -> Bool {
  time = u32(max(Int(next.curve.top) - day, Int(day_before.curve.top)))
  day_before = day_before.moved_to(time)
  earlier = day_before.curve.water_at(first.settings(), min(time, day_before.curve.end))
  top_water(next) > min(earlier, top_water(first)) + band_height
}

// A drip may add too little in one day to be seen. So this compares the bed's low point with the
// same time of day, the first time that comes after `last`, if that's by the end of `next`.
fn shows_drip(stretch: Stretch, lowest: Cursor, last: Cursor, next: Cursor) -> Bool {
  require lowest.curve.end <= last.curve.end

  (settings, low_time) = (lowest.settings(), lowest.curve.end)
  time = Int(low_time) + (Int(last.curve.end - low_time) / day + 1) * day
  if time > min(next.curve.end, stretch.end) { return false }
  curve = if time < next.curve.start { last.curve } else { next.curve }
  low = lowest.curve.moisture_at(settings, low_time)
  settings.is_clear_difference(Int(curve.moisture_at(settings, u32(time))) - Int(low))
}

fn top_water(cursor: Cursor) -> Int { cursor.curve.water_at(cursor.settings(), cursor.curve.top) }
fn end_water(cursor: Cursor) -> Int { cursor.curve.water_at(cursor.settings(), cursor.curve.end) }

fn Spell.bottom_time(self) -> u32 { min(@bottom.curve.end, @end) }

// Returns how far the stored readings fell, from its top to its bottom.
pub fn Spell.fall(self) -> Int {
  (first, bottom, settings) = (@first.curve, @bottom.curve, @first.settings())
  Int(first.moisture_at(settings, first.top)) - Int(bottom.moisture_at(settings, @bottom_time()))
}

// Returns its last reading that's within this many seconds of its top, and not past its bottom.
pub fn Spell.reading_after(self, seconds: Size) -> Reading {
  settings = @first.settings()
  due = Int(@first.curve.top) + seconds - seconds % Int(settings.interval)
  time = u32(min(due, Int(@bottom_time())))
  curve = @first.moved_to(time).curve
  curve.reading_at(settings, min(time, curve.end))
}

// How fast a bed dried, until the last time that it's known to have been wet.
pub data Drying { speed: Speed, wet_until: u32 }

// It's none if the bed was already dry, or the spell has just one reading.
pub fn Spell.drying(self) -> Drying? {
  claim if result is some(drying) { @first.curve.top <= drying.wet_until <= @end }

  (start, end, settings) = (@first.curve.top, @bottom_time(), @first.settings())
  if start == end or @first.curve.is_dry_at(settings, start) { return none }

  var wet = @first
  while wet.curve.end < end and not wet.curve.is_dry_at(settings, wet.curve.end) {
    invariant wet.follows(@first) and @bottom.follows(wet) and start <= wet.curve.top
    decreases wet.later.remaining().size

    next = wet.next() else break
    proof curves.are_in_order(next, @bottom)
    if next.curve.is_dry_at(settings, next.curve.start) {
      // It may have got dry at any time in between, so that reading only gives a least speed.
      speed = max(@speed_until(wet.curve.end), @speed_until(next.curve.start))
      return Drying { speed, wet_until: wet.curve.end }
    }

    wet = next
  }

  if wet.curve.is_dry_at(settings, end) {
    wet_until = min(wet.curve.wet_until(settings), end)
    return Drying { speed: @speed_until(wet_until), wet_until }
  }

  // It didn't dry at all from its bottom to its end.
  speed = Int(@speed_until(end)) * Int(end - start) / Int(@end - start)
  Drying { speed: Speed(speed), wet_until: @end }
}

// A stored reading may be out by the tolerance, and a curve's ends often are. So the speed is the
// slope of a least-squares line, through the halvings that are left at this many even times.
const sample_count = 32

fn Spell.speed_until(self, end: u32) -> Speed {
  require @first.curve.top <= end

  // The line leaves out the draining, which takes up to a day, but it keeps at least half the time.
  start = @first.curve.top
  from = if @may_drain { start + min(day, (end - start) / 2) } else { start }
  seconds = Int(end - from)
  if seconds == 0 { return 0 }

  var cursor = @first, moment = 0
  for sample in 0..sample_count {
    time = u32(Int(from) + seconds * sample / (sample_count - 1))
    cursor = cursor.moved_to(time)
    moment += (sample_count - 1 - 2 * sample) * halvings_left(cursor, time)
  }

  // A bed that got a little wetter didn't dry at all.
  halved = moment / (sample_count * (sample_count + 1) / 6)
  Speed(((halved << 16) / seconds).clamp(0, decay.max_speed))
}

// Where readings are missing, the bed is taken to have dried at a steady rate.
fn halvings_left(cursor: Cursor, time: u32) -> Int {
  proved require cursor.is_at(time)
  claim 0 <= result < 64 << 16

  curve = cursor.curve
  if time <= curve.end { return halvings_at(cursor, time) }
  before = halvings_at(cursor, curve.end)
  next = cursor.next() else return before
  after = halvings_at(next, next.curve.start)
  before + (after - before) * Int(time - curve.end) / Int(next.curve.start - curve.end)
}

// Less water than the tolerance can't be told from none, which would take endless halvings.
fn halvings_at(cursor: Cursor, time: u32) -> Halvings {
  require cursor.curve.start <= time

  decay.halvings_in(u64(max(cursor.curve.water_at(cursor.settings(), time), band_height / 2)))
}

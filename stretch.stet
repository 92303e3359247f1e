// A stretch is the time that a half-life is measured over: from a watering to the last reading
// before the next, or from a soaking's top to the next one's foot. Gentler water doesn't end it,
// but does divide it into the spells of spell.stet.

import ./curves { Cursor }
import ./settings { Settings }

// A shorter stretch can't tell drying from draining and the wobble.
const min_drying_seconds = 36 * 3600

pub type Stretch {
  // The curve at whose top the measuring starts.
  pub readonly first: Cursor,

  // When the bed got its water. A watering may be partway up that curve's ramp.
  start: u32,

  // The time of its last reading, which may be partway through a curve.
  pub readonly end: u32,
}
  claim @first.curve.top <= @end and @first.settings().is_due(@end)

// `top` is a curve of a soaking, or a log's first curve. `next` is the next curve that has a foot.
// Returns none if that's more of the same soaking.
pub fn Stretch.after_top(top: Cursor, next: Cursor?) -> Stretch? {
  proved require if next?.curve.foot is some(foot) { top.settings().is_due(foot) }

  Stretch.new(top, top.curve.top, next?.curve.foot)
}

// `before_next` is the time of the last reading before the bed's next water. If none comes, the
// stretch ends with the log. Returns none if that water comes before this curve reaches its top.
pub fn Stretch.new(first: Cursor, start: u32, before_next: u32?) -> Stretch? {
  proved require if before_next is some(time) { first.settings().is_due(time) }

  end = before_next else first.later.log_end
  if first.curve.top <= end { Stretch { first, start, end } } else { none }
}

pub fn Stretch.settings(self) -> Settings { @first.settings() }

pub fn Stretch.can_show_drying(self) -> Bool { Int(@end) - Int(@start) >= min_drying_seconds }

// Returns the curve after this one, or none if the stretch ends before that one's top.
pub fn Stretch.curve_after(self, cursor: Cursor) -> Cursor? {
  // This saves decoding a curve that can't be in it.
  if cursor.curve.end >= @end { return none }
  next = try cursor.next()
  if next.curve.top <= @end { next } else { none }
}

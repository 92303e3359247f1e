// Turns readings into entries. After each reading the buffer holds a whole body, because the open
// curve's entry and the ending are written again in place.

import ./bed { Bed }
import ./chain
import ./climb { Climb }
import ./codes { Writer }
import ./curve { Curve, Reading }
import ./entries
import ./fit { Fit }
import ./layout { Contents, Ending, Outline, Prefix }
import ./ramp { Growing }
import ./settings { Settings }
import ./soaking_spec
import ./stored
import ./wobble { Learner, Wobble }

part proofs/recorder

// Why a reading wasn't stored.
pub type Refusal = full | too_early | off_schedule

Refusal is Shown {
  fn text(self) -> Text {
    match self {
      :full => "the log is full"
      :too_early => "the reading is before the log's start, or isn't after the last one"
      :off_schedule => "the reading isn't a whole number of intervals after the log's start"
    }
  }
}

// The curves before the open one, which never change again.
data Closed {
  curves: ProofOnly<List<Curve>> = proof_only([]),

  // It has learned from just those.
  bed: Bed = Bed.new(),

  // Where their entries end and the open curve's starts, in bits from the start of the buffer.
  end: Size,
}

spec fn Closed.is_sound(self, settings: Settings) -> Bool {
  chain.is_chain(settings, @curves)
    and @bed == chain.bed_after(settings, @curves)
    and @end == layout.end_of(settings, @curves)
}

pub type Recorder {
  pub readonly settings: Settings,
  closed: Closed,

  // The last curve, which may still take more readings, and the bit at which its entry ends.
  pub readonly open: Fit? = none,
  entry_end: Size,

  pub readonly learner: Learner = Learner.new(Wobble {}),

  // Some of the whole bytes before the open curve's entry. Each reading brings it up to date.
  prefix: Prefix,

  last_moisture: u16 = 0,
  climb: Climb = Climb {},
  pub readonly is_full: Bool = false,
}
  claim 8 * @prefix.size <= @closed.end <= @entry_end
  claim @closed.bed.leads_to(@settings, @open?.expected)
  claim @closed.is_sound(@settings)
  claim if @open is some(fit) {
    @closed.bed.can_store(@settings, fit.expected)
  } else {
    @entry_end == @closed.end
  }

// What the buffer should say.
pub spec fn Recorder.contents(self) -> Contents {
  Contents {
    settings: @settings,
    curves: if @open is some(fit) { @closed.curves + [fit.curve()] } else { @closed.curves },
    ending: @ending(),
  }
}

fn Recorder.ending(self) -> Ending {
  Ending { is_full: @is_full, last_moisture: @last_moisture, climb: @climb }
}

// Whether it does, and is as this Recorder left it.
pub spec fn Recorder.is_in(self, buffer: [u8]) -> Bool {
  @contents().is_in(buffer)
    and @entry_end == layout.end_of(@settings, @contents().curves)
    and @prefix.is_of(@settings, buffer)
}

// Whether it has taken just these readings. The open curve may still become any of its candidates,
// so they all have to be within the tolerance.
pub spec fn Recorder.holds(self, taken: [Reading]) -> Bool {
  opaque

  if not @contents().holds(taken) { return false }
  open = @open else return true
  every at in stored.readings_of(@settings, @closed.curves).size..taken.size {
    open.keeps(@settings, taken[at])
  }
}

// Whether the two say the same, and will do the same with every later reading.
pub spec fn Recorder.is_like(self, other: Recorder) -> Bool {
  @contents() == other.contents() and @open == other.open and @learner == other.learner
}

// Whether this is what `before` becomes when it's offered a reading, with `room` bytes for its
// body.
pub spec fn Recorder.is_after(self, before: Recorder, reading: Reading, room: Int) -> Bool {
  opaque

  if not before.is_sound() { return false }
  is_on_time = before.settings.is_due(reading.time) and before.is_before(reading.time)
  if before.is_full or not is_on_time { return @is_like(before) }
  next = before.with_reading(reading.time, reading.moisture)
  @is_like(if next.contents().size() <= room { next } else { Recorder { ..before, is_full: true } })
}

// Writes an empty log's body. Each later call has to be given the same buffer.
pub fn Recorder.new(settings: Settings, edit buffer: [u8]) -> Recorder {
  require buffer.size >= layout.least_size(settings)
  claim result.size() == layout.least_size(settings)
  claim result.is_in(buffer)
  claim result.settings == settings and result.contents().curves == [] and not result.is_full

  start = layout.entries_start(settings)
  recorder = Recorder {
    settings,
    closed: Closed { end: start },
    entry_end: start,
    prefix: Prefix.empty(settings),
  }

  layout.write_header(edit buffer, settings)
  recorder.write_ending(edit buffer)
  recorder
}

// Goes on with a body that's already in the buffer.
pub fn Recorder.resume(outline: Outline) -> Recorder {
  claim result.contents() == outline.contents()
  claim result.size() == outline.body.size
  claim every buffer: [u8] {
    if outline.contents().is_in(buffer) { result.is_in(buffer) }
  }

  Recorder {
    settings: outline.settings,
    closed: Closed {
      curves: proof_only(layout.all_but_last(outline.curves)),
      bed: outline.bed,
      end: outline.entry_start,
    },
    open: outline.last.map(last => Fit.only(last)),
    learner: Learner.new(outline.last?.wobble else Wobble {}),
    entry_end: outline.entry_end,
    prefix: Prefix.empty(outline.settings),
    last_moisture: outline.ending.last_moisture,
    climb: outline.ending.climb,
    is_full: outline.ending.is_full,
  }
}

// Returns it with other candidates for the same open curve, and another learner.
pub fn Recorder.with_work(self, open: Fit?, learner: Learner) -> Recorder {
  proved require open.map(fit => fit.curve()) == @open_curve()
  claim result.size() == @size()
  claim result.contents() == @contents() and result.open == open and result.learner == learner
  claim every buffer: [u8] {
    if @is_in(buffer) { result.is_in(buffer) }
  }

  Recorder { ..self, open, learner }
}

// Returns how many bytes of the buffer are in use.
pub fn Recorder.size(self) -> Int { layout.size_after(@settings, @entry_end) }

pub fn Recorder.is_before(self, time: u32) -> Bool {
  fit = @open else return true
  fit.expected.end < time
}

// Whether this is exactly the last reading that it took.
pub fn Recorder.ends_with(self, time: u32, moisture: u16) -> Bool {
  fit = @open else return false
  fit.expected.end == time and @last_moisture == moisture
}

pub fn Recorder.record(edit self, edit buffer: [u8], time: u32, moisture: u16) fails Refusal {
  spec is_repeat = (old self).ends_with(time, moisture)

  require @size() <= buffer.size
  proved require @is_in(buffer)
  claim @size() <= buffer.size
  claim @is_in(buffer)
  claim @settings == old @settings

  // A reading is only refused for its time or for lack of room, and then nothing else changes.
  claim (fails :full) == @is_full
  claim if old @is_full { @is_full }
  claim if not old @is_full {
    (fails :too_early or fails :off_schedule)
      == not (is_repeat or (@settings.is_due(time) and (old self).is_before(time)))
  }

  claim if fails { identical(self, Recorder { ..old self, is_full: @is_full }) }

  // A reading that's no later than the last changes nothing, whether or not it succeeds.
  claim if not (old self).is_before(time) { identical(self, old self) }

  // Otherwise the open curve has it, and still keeps the readings that it kept. Unlike the claims
  // about `holds` below, this also covers a log that was resumed with another log's state.
  claim if succeeds and not is_repeat { @follows(old self, Reading { time, moisture }) }

  // It never loses a reading that it had.
  claim every taken: List<Reading> {
    if (old self).holds(taken) and succeeds and not is_repeat {
      @holds(taken + [Reading { time, moisture }])
    }
  } by {
    holds_one_more(old self, self, taken, Reading { time, moisture })
  }

  claim every taken: List<Reading> {
    if (old self).holds(taken) and (fails or is_repeat) { @holds(taken) }
  }

  claim @is_after(old self, Reading { time, moisture }, buffer.size)

  // It only fills up if the curves with this reading need more than the buffer.
  claim if @is_full and not old @is_full {
    (old self).with_reading(time, moisture).contents().size() > buffer.size
  }

  claim if @is_full and not old @is_full {
    8 * (buffer.size - old @size()) < entries.max_bits(@settings)
  }

  if @refusal_of(time, moisture) is some(refusal) { fail refusal }
  if @ends_with(time, moisture) { return }

  // The work is done on a copy, so a reading that doesn't fit leaves no trace.
  if @with_reading(time, moisture).written_to(edit buffer) is some(next) {
    self = next
  } else {
    @mark_full(edit buffer)
    fail :full
  }
}

// Returns why a reading can't be taken, however little room it would need.
fn Recorder.refusal_of(self, time: u32, moisture: u16) -> Refusal? {
  if @is_full { return :full }

  // A repeat with another moisture is too early. If it succeeded, it would be lost in silence.
  if @ends_with(time, moisture) { return none }
  if time < @settings.start or not @is_before(time) { return :too_early }
  if @settings.is_due(time) { none } else { :off_schedule }
}

// Writes the open curve's entry and the ending, and returns the Recorder that's then in the buffer.
// If they don't fit, it writes nothing and returns none.
fn Recorder.written_to(self, edit buffer: [u8]) -> Recorder? {
  require @open is not none, @closed.end / 8 < buffer.size
  proved require layout.has_entries(buffer, @settings, @closed.curves)
    and @prefix.is_of(@settings, buffer)
    and @contents().ends_well()

  // A user's release needs this one, and only uses it if it's short and stands alone.
  claim if result is some(written) { written.size() <= buffer.size }

  claim chain.is_chain(@settings, @contents().curves)
  claim (result is none) == (@contents().size() > buffer.size)
  claim if result is none { buffer == old buffer }
  claim if result is some(written) { written.is_in(buffer) }
  claim if result is some(written) {
    identical(written, Recorder { ..self, entry_end: written.entry_end, prefix: written.prefix })
  }

  open = @open else never
  at = @closed.end / 8
  var entry = Writer.new(buffer[at], @closed.end % 8)
  entries.write(edit entry, @settings, @closed.bed, open.curve())
  entry_end = 8 * at + entry.position
  spec entry_bits = entries.bits_for(@settings, @closed.bed, open.curve())
  prove entry.written()[@closed.end % 8..] == entry_bits
  proof layout.adds_entry(@settings, @closed.curves, open.curve())
  if layout.size_after(@settings, entry_end) > buffer.size { return none }

  written = Recorder { ..self, entry_end, prefix: @prefix.grown_to(buffer, at) }
  spec before = buffer
  entry.copy_to(edit buffer, @closed.end)
  proof layout.has_entries_still(before, buffer, @settings, @closed.curves)
  written.write_ending(edit buffer)
  written
}

// It stays full. A later reading might be cheap enough, but the one that didn't fit may have been a
// watering.
fn Recorder.mark_full(edit self, edit buffer: [u8]) {
  require @size() <= buffer.size
  proved require @is_in(buffer)
  claim @is_in(buffer)
  claim identical(self, Recorder { ..old self, is_full: true })

  @is_full = true
  @write_ending(edit buffer)
}

pub spec fn Recorder.open_curve(self) -> Curve? {
  if @open is some(fit) { fit.curve() } else { none }
}

// Whether this is `before` with just one more reading, which either starts a new curve or lengthens
// the open one by an interval. It's a watering exactly if it rose by more than the threshold.
spec fn Recorder.follows(self, before: Recorder, reading: Reading) -> Bool {
  open = @open else return false
  now = open.curve()
  rose = before.open is not none
    and Int(reading.moisture) - before.last_moisture > @settings.watering_threshold
  if now.end != reading.time or @last_moisture != reading.moisture { return false }
  if not open.keeps(@settings, reading) or not @has_foot_after(before, reading) { return false }
  if now.start == reading.time {
    return now.is_watering == rose
      and @closed.bed.last == before.open_curve()
      and @closed.curves == before.contents().curves
  }

  last = before.open_curve() else return false
  is_longer = now.start == last.start
    and now.end == last.end + @settings.interval
    and @closed.bed == before.closed.bed
    and @closed.curves == before.closed.curves
  if not is_longer { return false }
  if now.top == reading.time {
    grown = Growing { ramp: now.ramp, slack: @climb.slack }
    return now.is_watering == rose
      and (if last.is_soaking() {
        now.is_soaking()
      } else {
        not soaking_spec.ends_in_one(@closed.curves)
      })
      and grown.makes(@settings, last, now)
      and grown.follows(@settings, last, before.climb.slack, before.last_moisture)
  }

  not rose
    and now.top == last.top
    and now.foot == last.foot
    and now.ramp == last.ramp
    and now.is_watering == last.is_watering
    and before.open is some(shorter)
    and every earlier: Reading {
      if shorter.keeps(@settings, earlier) { open.keeps(@settings, earlier) }
    }
}

// Whether it has kept the reading's foot, and has marked the open curve if that makes a soaking.
spec fn Recorder.has_foot_after(self, before: Recorder, reading: Reading) -> Bool {
  now = @open_curve() else return false
  foot = if before.open_curve() is some(last) { before.foot_of(last, reading) } else { reading }
  is_soaking = @settings.passes_threshold(foot.moisture, reading.moisture)
  @climb.foot == Climb.from_foot(@settings, foot).foot
    and if now.top == reading.time {
      now.foot == if is_soaking { foot.time } else { none }
    } else {
      not is_soaking
    }
}

// Whether it's as a log that was written or read leaves it.
pub spec fn Recorder.is_sound(self) -> Bool {
  curves = @contents().curves
  chain.is_chain(@settings, curves)
    and @entry_end == layout.end_of(@settings, curves)
    and @has_sound_climb()
}

spec fn Recorder.has_sound_climb(self) -> Bool {
  var bed = @closed.bed
  if @open_curve() is some(last) { bed.learn(@settings, last) }
  @climb.suits(@settings, bed, @last_moisture)
}

// Adds a reading to the open curve. If it can't be added, closes that curve and opens another.
pub fn Recorder.with_reading(self, time: u32, moisture: u16) -> Recorder {
  require @settings.is_due(time), @is_before(time)
  proved require @is_sound()
  claim result.follows(self, Reading { time, moisture }) and result.has_sound_climb()
  claim result.settings == @settings and result.is_full == @is_full and result.prefix == @prefix
  claim @closed.end <= result.closed.end <= @entry_end

  reading = Reading { time, moisture }
  open = @open else {
    first = Fit.correction(@settings, @closed.bed.expected_at(time), moisture)
    return @with_open(@closed, first, moisture, Climb.from_foot(@settings, reading), @learner)
  }

  // These compare real readings, so the tolerance can neither hide water nor invent it.
  last = open.curve()
  foot = @foot_of(last, reading)
  is_soaking = @settings.passes_threshold(foot.moisture, moisture)

  // Water that's soaking in would be taken for part of the wobble, even before it's a soaking.
  var learner = @learner
  if not is_soaking and Int(moisture) - Int(foot.moisture) <= @settings.tolerance {
    learner.learn(last.end, time, curve.height_change(@settings, @last_moisture, moisture))
  }

  if time - last.end == @settings.interval {
    if @with_higher_top(last, reading, learner) is some(higher) { return higher }
    if not is_soaking and open.extended(@settings, time, moisture) is some(longer) {
      return @with_open(@closed, longer, moisture, Climb.from_foot(@settings, foot), learner)
    }
  }

  @with_new_curve(last, reading, learner)
}

// Returns the foot of the climb that the next reading is in. One that doesn't climb is its own.
fn Recorder.foot_of(self, last: Curve, next: Reading) -> Reading {
  if not @settings.climbs(@last_moisture, next.moisture) { return next }
  @climb.next_foot(@settings, last, @last_moisture)
}

// If all of the open curve is in the reading's climb, its top moves on, and the old one joins its
// ramp. Returns none if it isn't, or the ramp can't take that.
fn Recorder.with_higher_top(self, last: Curve, reading: Reading, learner: Learner) -> Recorder? {
  require @closed.bed.is_before(last.start), last.end < reading.time
  proved require @is_sound()
    and @open_curve() == last
    and reading.time == last.end + @settings.interval
  claim if result is some(next) {
    next.follows(self, reading)
      and next.has_sound_climb()
      and next.settings == @settings
      and next.is_full == @is_full
      and next.prefix == @prefix
      and next.closed.end == @closed.end
  }

  if not @settings.has_soak_step() or last.top < last.end { return none }
  foot = @foot_of(last, reading)
  if not @closed.bed.allows_foot(foot.time) { return none }
  grown = try ramp.grown(@settings, last, @climb.slack, @last_moisture, reading)
  carried = Curve {
    ..@closed.bed.expected_at(reading.time),
    start: last.start,
    ramp: grown.ramp,
    is_watering: @settings.passes_threshold(@last_moisture, reading.moisture),
    wobble: last.wobble,
  }

  open = fit_from(@settings, @closed.bed, carried, foot, reading.moisture)
  prove @settings.is_due(reading.time) and @settings.is_due(foot.time)
  prove carried.ramp_count(@settings) == last.ramp_count(@settings) + 1
  prove @closed.bed.can_store(@settings, open.expected)
  prove grown.makes(@settings, last, open.curve())
  @with_open(@closed, open, reading.moisture, Climb { foot, slack: grown.slack }, learner)
}

fn Recorder.with_new_curve(self, last: Curve, reading: Reading, learner: Learner) -> Recorder {
  require last.end < reading.time
  proved require @is_sound() and @open_curve() == last and @settings.is_due(reading.time)
  claim result.follows(self, reading) and result.has_sound_climb()
  claim result.settings == @settings and result.is_full == @is_full and result.prefix == @prefix
  claim result.closed.end == @entry_end

  var bed = @closed.bed
  bed.learn(@settings, last)
  carried = Curve {
    ..bed.expected_at(reading.time),
    is_watering: @settings.passes_threshold(@last_moisture, reading.moisture),
    wobble: learner.revised(last.wobble),
  }

  foot = @foot_of(last, reading)
  prove bed == chain.bed_after(@settings, @closed.curves + [last]) and bed.is_sound(@settings)
  prove foot == reading or (bed.allows_foot(foot.time) and @settings.is_due(foot.time))
  open = fit_from(@settings, bed, carried, foot, reading.moisture)
  prove bed.can_store(@settings, open.expected)
  closed = Closed { curves: proof_only(@closed.curves + [last]), bed, end: @entry_end }
  @with_open(closed, open, reading.moisture, Climb.from_foot(@settings, foot), learner)
}

// Returns it with all that a reading changes. `open` ends with that reading.
fn Recorder.with_open(
  self,
  closed: Closed,
  open: Fit,
  last_moisture: u16,
  climb: Climb,
  learner: Learner,
) -> Recorder {
  proved require closed.is_sound(@settings) and @closed.end <= closed.end <= @entry_end
  proved require closed.bed.can_store(@settings, open.expected)

  Recorder { ..self, closed, open, last_moisture, climb, learner }
}

// Starts a fit with the reading at the top of `carried`.
fn fit_from(settings: Settings, bed: Bed, carried: Curve, foot: Reading, moisture: u16) -> Fit {
  spec is_soaking = settings.passes_threshold(foot.moisture, moisture)

  require not carried.is_soaking()
  require foot.time < carried.start or not settings.passes_threshold(foot.moisture, moisture)

  claim result.keeps(settings, Reading { time: carried.top, moisture })
  claim result.expected
    == if is_soaking {
      Curve {
        ..carried,
        foot: foot.time,
        held: result.expected.held,
        excess: result.expected.excess,
      }
    } else {
      carried
    }

  if settings.passes_threshold(foot.moisture, moisture) {
    Fit.soaking(settings, bed, carried, foot.time, moisture)
  } else {
    Fit.correction(settings, carried, moisture)
  }
}

fn Recorder.write_ending(self, edit buffer: [u8]) {
  spec contents = @contents()
  require @size() <= buffer.size
  proved require layout.has_entries(buffer, @settings, contents.curves)
    and @entry_end == layout.end_of(@settings, contents.curves)
    and contents.ends_well()
    and @prefix.is_of(@settings, buffer)
  claim @is_in(buffer)

  layout.write_ending(edit buffer, @settings, @prefix, @entry_end, @ending())
}

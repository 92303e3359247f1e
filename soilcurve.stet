// Stores a bed's soil moisture as waterings and drying curves, so that a season fits in a few
// hundred bytes. README.md shows how to use it, and formats.stet describes the bytes.

pub module

must only panic explicitly

import ./codes
import ./curve
import ./decay
import ./entries
import ./frame { body_start }
import ./half_lives
import ./history
import ./layout { Contents, Outline }
import ./ramp
import ./recorder { Recorder }
import ./settings
import ./soaking_spec
import ./soakings
import ./state
import ./waterings
import ./wobble

part proofs/soilcurve

pub type Settings = settings.Settings
pub type Interval = settings.Interval
pub type Refusal = recorder.Refusal
pub type Damaged = codes.Damaged
pub type BadState = state.BadState
pub type History = history.History
pub type Reading = curve.Reading
pub type Readings = history.Readings
pub type Watering = waterings.Watering
pub type Waterings = waterings.Waterings
pub type Soaking = soakings.Soaking
pub type Soakings = soakings.Soakings
pub type HalfLives = half_lives.HalfLives

// The size of a log with no readings, and so the least capacity.
pub const empty_size: Int = body_start + layout.empty_size
pub const empty_size_with_soak_step: Int = empty_size + layout.soak_step_size

// A log stores its size in three bytes.
pub const max_capacity: Int = frame.max_log_size

// A log that has this many bytes to spare has room for any reading.
pub const max_reading_size: Int = entries.max_plain_bits / 8
pub const max_reading_size_with_soak_step: Int = entries.max_soak_bits / 8

// The size of a log's working state, whatever its capacity.
pub const state_size: Int = state.size

// A saved log has more bytes than the BedLog that was to hold it.
pub data TooLarge { size: Int, capacity: Int }

TooLarge is Shown {
  fn text(self) -> Text {
    "a log of {@size} bytes doesn't fit in a capacity of {@capacity}"
  }
}

// One bed's log, in `capacity` bytes that are stored in the BedLog itself.
pub type BedLog<capacity> { buffer: [u8; capacity], recorder: Recorder }
  where body_start + recorder.size() <= capacity <= max_capacity
  claim @recorder.is_in(@buffer[body_start..])
    and frame.has_frame(@buffer, @recorder.settings, body_start + @recorder.size())

// What its bytes say.
internal spec fn BedLog.contents<capacity>(self) -> Contents { @recorder.contents() }

// Whether it has taken just these readings, counting those from before any restart.
pub spec fn BedLog.holds<capacity>(self, taken: [Reading]) -> Bool { @recorder.holds(taken) }

// Whether the two have the same bytes, and will have after every later reading.
internal spec fn BedLog.is_like<capacity>(self, other: BedLog<capacity>) -> Bool {
  @recorder.is_like(other.recorder)
}

// Whether this is what `before` becomes when it's offered the reading.
internal spec fn BedLog.is_after<capacity>(
  self,
  before: BedLog<capacity>,
  reading: Reading,
) -> Bool {
  @recorder.is_after(before.recorder, reading, capacity - body_start)
}

pub fn BedLog.new<capacity>(settings: Settings) -> BedLog<capacity> {
  require empty_size <= capacity <= max_capacity
  require settings.soak_step is none or empty_size_with_soak_step <= capacity
  claim never panics
  claim never allocates
  claim terminates
  claim result.holds([]) and result.contents().settings == settings and not result.is_full()
  claim result.bytes().size
    == if settings.soak_step is none { empty_size } else { empty_size_with_soak_step }

  var buffer = [u8(0); capacity]
  recorder = Recorder.new(settings, edit buffer[body_start..])
  frame.write(edit buffer, settings, body_start + recorder.size())
  BedLog { buffer, recorder }
}

// Goes on with a saved log, as after a change of battery. A log that was full is still full.
//
// The fit in progress isn't in the log, so each restart may cost a few bytes. A logger that
// restarts often should use `resume_with_state`.
pub fn BedLog.resume<capacity>(bytes: [u8]) -> BedLog<capacity> fails Damaged | TooLarge {
  require capacity <= max_capacity
  claim never panics
  claim never allocates
  claim terminates

  claim (fails Damaged(_)) == (read(bytes) fails _)

  // A log that fits goes on just as it was.
  claim if succeeds { frame.has_any_log(bytes, result.contents()) }
  claim every saved: Contents {
    if frame.has_any_log(bytes, saved) and body_start + saved.size() <= capacity {
      succeeds and result.contents() == saved
    }
  }

  claim every taken: List<Reading> {
    if succeeds and result.contents().holds(taken) { result.holds(taken) }
  } by {
    recorder.resumed_holds(frame.read(bytes), taken)
  }

  outline = read_to_fit(bytes, capacity)
  BedLog<capacity>.with_body(outline.body, Recorder.resume(outline))
}

// Goes on exactly as if the log had never stopped, given what `bytes` and `state` returned after
// the same reading. Anything after the state is ignored.
//
// If it fails with BadState, the log itself is fine, and `resume` can go on from that alone.
pub fn BedLog.resume_with_state<capacity>(bytes: [u8], saved_state: [u8]) -> BedLog<capacity>
    fails Damaged | TooLarge | BadState {
  require capacity <= max_capacity
  claim never panics
  claim never allocates
  claim terminates

  claim (fails Damaged(_)) == (read(bytes) fails _)
  claim if fails BadState(_) { BedLog<capacity>.resume(bytes) succeeds }
  claim if succeeds {
    frame.has_any_log(bytes, result.contents())
      and state.is_for(saved_state, bytes.first_items(result.bytes().size), result.contents())
  }

  claim every saved: BedLog<capacity> {
    if saved.bytes().is_prefix_of(bytes) and saved.state().is_prefix_of(saved_state) {
      succeeds and result.is_like(saved)
    }
  } by {
    if saved.bytes().is_prefix_of(bytes) {
      frame.log_may_be_followed(saved.bytes(), saved.contents(), bytes)
    }
  }

  // Calling `resume` would put another whole BedLog on the stack.
  outline = read_to_fit(bytes, capacity)
  log = bytes.first_items(body_start + outline.body.size)
  BedLog<capacity>.with_body(outline.body, state.read(Recorder.resume(outline), log, saved_state))
}

fn read_to_fit(bytes: [u8], capacity: Int) -> Outline fails Damaged | TooLarge {
  claim if succeeds { body_start + result.body.size <= capacity }

  outline = frame.read(bytes)
  size = body_start + outline.body.size
  if size > capacity { fail TooLarge { size, capacity } }
  outline
}

fn BedLog.with_body<capacity>(body: [u8], recorder: Recorder) -> BedLog<capacity> {
  require recorder.size() == body.size, body_start + body.size <= capacity <= max_capacity
  proved require recorder.contents().is_in(body) and every buffer: [u8] {
    if recorder.contents().is_in(buffer) { recorder.is_in(buffer) }
  }

  claim identical(result.recorder, recorder)

  var buffer = [u8(0); capacity]
  buffer[body_start..body_start + body.size].copy_from(body)
  frame.write(edit buffer, recorder.settings, body_start + body.size)
  proof layout.is_in_copy(recorder.contents(), body, buffer[body_start..])
  BedLog { buffer, recorder }
}

// Stores a reading. `time` has to be on the schedule, and after the last reading. If the sensor
// gave nothing, don't call this, and that time will be missing.
//
// Repeating the last reading succeeds, and changes nothing. Another moisture for its time is
// refused as too early, and the first one stands.
//
// Once a reading doesn't fit, the log is full for good. It keeps all that it had.
pub fn BedLog.record<capacity>(edit self, time: u32, moisture: u16) fails Refusal {
  spec reading = Reading { time, moisture }

  claim never panics
  claim never allocates
  claim terminates

  // A reading that's accepted is added to those that it had, unless it's already the last of them.
  // One that's refused loses none of them.
  claim every taken: List<Reading> {
    if (old self).holds(taken) {
      @holds(if succeeds and taken.last() != reading { taken + [reading] } else { taken })
    }
  } by {
    recorder.ends_with_means(old @recorder, taken, time, moisture)
  }

  claim @contents().settings == (old self).contents().settings
  claim if succeeds { @contents().curves.last()?.end == time }

  // A repeat changes nothing, whatever its moisture.
  claim if (old self).contents().curves.last()?.end == time { @is_like(old self) }

  // One that has the same moisture needs no room.
  claim every taken: List<Reading> {
    if (old self).holds(taken) and taken.last() == reading { succeeds == not (old self).is_full() }
  }

  claim @is_after(old self, reading)

  // It's refused just for its time, or for lack of room.
  claim (fails :full) == @is_full()
  claim if (old self).is_full() { @is_full() }
  claim if @is_full() and not (old self).is_full() {
    (old self).bytes().size + entries.max_bits(@contents().settings) / 8 > capacity
      and body_start + (old @recorder).with_reading(time, moisture).contents().size() > capacity
  }

  claim every taken: List<Reading> {
    if (old self).holds(taken) and not (old self).is_full() {
      (fails :too_early or fails :off_schedule)
        == not (is_on_time(@contents().settings, taken, time) or taken.last() == reading)
    }
  } by {
    recorder.is_before_means(old @recorder, taken, time)
  }

  @recorder.record(edit @buffer[body_start..], time, moisture)
  frame.write(edit @buffer, @recorder.settings, body_start + @recorder.size())
}

// Whether a reading at this time is on the schedule, and after those that were taken.
internal spec fn is_on_time(settings: Settings, taken: [Reading], time: u32) -> Bool {
  settings.has_slot(time) and (taken.size == 0 or taken[taken.size - 1].time < time)
}

pub fn BedLog.is_full<capacity>(self) -> Bool {
  claim never panics
  claim never allocates
  claim terminates

  @recorder.is_full
}

// Returns the whole log, up to the latest reading, to save or send.
pub fn BedLog.bytes<capacity>(self) -> [u8] {
  claim never panics
  claim never allocates
  claim terminates
  claim frame.has_log(result, @contents())
    and result.size == body_start + @contents().size() <= capacity

  bytes = @buffer[..body_start + @recorder.size()]
  proof layout.is_in_copy(@contents(), @buffer[body_start..], bytes[body_start..])
  bytes
}

// Returns what `resume_with_state` needs beside the bytes. It changes with every new reading.
pub fn BedLog.state<capacity>(self) -> [u8; state_size] {
  claim never panics
  claim never allocates
  claim terminates

  claim state.is_for(result, @bytes(), @contents())

  state.write(@recorder, @bytes())
}

pub fn BedLog.history<capacity>(self) -> History {
  claim never panics
  claim never allocates
  claim terminates
  claim result.shows(@contents())
  claim every taken: List<Reading> {
    if @holds(taken) { result.holds(taken) }
  }

  // This can't fail, but a user's release would reject `never`, since it doesn't use the claims.
  read(@bytes()) catch _ { panic("a log can read its own bytes") }
}

// Reads what `BedLog.bytes` returned. Anything after the log is ignored, so this can be given a
// whole page of flash. But a log in the first format has to be given at exactly its size.
pub fn read(bytes: [u8]) -> History fails Damaged {
  claim never panics
  claim never allocates
  claim terminates
  claim succeeds == (frame.read(bytes) succeeds)
  claim every contents: Contents {
    if frame.has_any_log(bytes, contents) { succeeds and result.shows(contents) }
  }

  history.read(bytes)
}

// Users needn't know these types, and no call above takes or returns one. They're public only
// because Stet exports each type that a public one mentions. The proofs about a History and its
// Soakings mention Soak and Curve, and a Curve mentions the rest.
pub type Soak = soaking_spec.Soak
pub type Curve = curve.Curve
pub type Band = curve.Band
pub type Line = curve.Line
pub type Steps = curve.Steps
pub type Ramp = ramp.Ramp
pub type Rate = decay.Rate
pub type Wobble = wobble.Wobble

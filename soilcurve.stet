// Stores a bed's soil moisture as waterings and drying curves, so that a season fits in a few
// hundred bytes. README.md shows how to use it, and frame.stet describes the bytes.

pub module

must only panic explicitly

import ./codes
import ./curve
import ./frame { body_start }
import ./half_lives
import ./history
import ./layout
import ./recorder { Recorder }
import ./settings

pub type Settings = settings.Settings
pub type Interval = settings.Interval
pub type Refusal = recorder.Refusal
pub type Damaged = codes.Damaged
pub type History = history.History
pub type Reading = curve.Reading
pub type Readings = history.Readings
pub type Watering = history.Watering
pub type Waterings = history.Waterings
pub type HalfLives = half_lives.HalfLives

// The size of a log with no readings, and so the least capacity.
pub const empty_size: Int = body_start + layout.empty_size

// A log stores its size in three bytes.
pub const max_capacity: Int = frame.max_log_size

// A saved log has more bytes than the BedLog that was to hold it.
pub data TooLarge { size: Int, capacity: Int }

TooLarge is Shown {
  fn text(self) -> Text {
    "a log of {@size} bytes doesn't fit in a capacity of {@capacity}"
  }
}

// One bed's log, in `capacity` bytes that are stored in the BedLog itself.
pub type BedLog<capacity> { buffer: [u8; capacity], recorder: Recorder }
  where body_start + recorder.size() <= capacity <= max_capacity
  claim @recorder.is_in(@buffer[body_start..])
    and frame.has_frame(@buffer, body_start + @recorder.size())

pub fn BedLog.new<capacity>(settings: Settings) -> BedLog<capacity> {
  require empty_size <= capacity <= max_capacity

  var buffer = [u8(0); capacity]
  recorder = Recorder.new(settings, edit buffer[body_start..])
  frame.write(edit buffer, body_start + recorder.size())
  BedLog { buffer, recorder }
}

// Goes on with a saved log, as after a change of battery. A log that was full is still full.
//
// The fit in progress isn't saved, so each restart may cost a few bytes. Keep the BedLog itself in
// memory from one reading to the next.
pub fn BedLog.resume<capacity>(bytes: [u8]) -> BedLog<capacity> fails Damaged | TooLarge {
  require capacity <= max_capacity
  claim never panics
  claim terminates

  outline = frame.read(bytes)
  size = body_start + outline.body.size
  if size > capacity { fail TooLarge { size, capacity } }

  var buffer = [u8(0); capacity]
  buffer[body_start..size].copy_from(outline.body)
  frame.write(edit buffer, size)
  proof layout.is_in_copy(outline.contents(), outline.body, buffer[body_start..])
  BedLog { buffer, recorder: Recorder.resume(outline) }
}

// Stores a reading. `time` has to be on the schedule, and after the last reading. If the sensor
// gave nothing, don't call this, and that time will be missing.
//
// Once a reading doesn't fit, the log is full for good. It keeps all that it had.
pub fn BedLog.record<capacity>(edit self, time: u32, moisture: u16) fails Refusal {
  claim never panics
  claim never allocates
  claim terminates

  @recorder.record(edit @buffer[body_start..], time, moisture)
  frame.write(edit @buffer, body_start + @recorder.size())
}

pub fn BedLog.is_full<capacity>(self) -> Bool { @recorder.is_full }

// Returns the whole log, up to the latest reading, to save or send.
pub fn BedLog.bytes<capacity>(self) -> [u8] { @buffer[..body_start + @recorder.size()] }

pub fn BedLog.history<capacity>(self) -> History {
  read(@bytes()) catch _ { panic("a log can read its own bytes") }
}

// Reads what `BedLog.bytes` returned. Anything after the log is ignored, so this can be given a
// whole page of flash.
pub fn read(bytes: [u8]) -> History fails Damaged {
  claim never panics
  claim never allocates
  claim terminates

  history.read(bytes)
}

// A log is a frame and then a body.
//
//   1 byte   the id of the plain format or the soak format, from formats.stet
//   3 bytes  the size of the whole log, highest byte first
//   bytes    the body, which layout.stet describes
//
// A body shows where it ends, but damage can move that end, and so have other bytes taken for its
// checksum. The size rules that out. It needs no checksum itself, since the body has to end there.
//
// The first format has just its id and then the body. There the caller's size does that job, so
// nothing may follow the log.

import ./codes { Damaged }
import ./formats
import ./layout { Contents, Outline }
import ./settings { Settings }

pub const body_start = 4
pub const max_log_size = (1 << 24) - 1

// Whether the bytes start with a log that says this, in the plain or the soak format.
pub spec fn has_log(bytes: [u8], contents: Contents) -> Bool {
  body_start <= bytes.size
    and contents.is_in(bytes[body_start..])
    and has_frame(bytes, contents.settings, body_start + contents.size())
}

// Whether the bytes are just a log that says this, in the first format.
pub spec fn is_first_log(bytes: [u8], contents: Contents) -> Bool {
  bytes.first() == formats.first_id
    and not contents.settings.has_soak_step()
    and contents.is_in(bytes[1..])
    and bytes.size == 1 + contents.size()
}

pub spec fn has_any_log(bytes: [u8], contents: Contents) -> Bool {
  has_log(bytes, contents) or is_first_log(bytes, contents)
}

pub spec fn has_frame(bytes: [u8], settings: Settings, log_size: Int) -> Bool {
  body_start <= bytes.size
    and bytes[0] == formats.id_for(settings)
    and bytes.load_be32(0) % (1 << 24) == log_size
}

pub fn write(edit buffer: [u8], settings: Settings, log_size: Int) {
  require buffer.size >= body_start, 0 <= log_size <= max_log_size
  claim has_frame(buffer, settings, log_size) and buffer[body_start..] == (old buffer)[body_start..]

  buffer.store_be32(0, u32((formats.id_for(settings) << 24) + log_size))
}

// Checks each part of a log.
pub fn read(bytes: [u8]) -> Outline fails Damaged {
  claim if succeeds { has_any_log(bytes, result.contents()) }
  claim every contents: Contents {
    if has_any_log(bytes, contents) { succeeds and result.contents() == contents }
  }

  id = bytes.first() else fail :truncated
  if id == formats.first_id {
    outline = layout.read(bytes[1..], has_soak_step: false)
    if 1 + outline.body.size != bytes.size { fail :impossible_value }
    return outline
  }

  if id != formats.plain_id and id != formats.soak_id { fail :unknown_format }

  log_size = Int(bytes.be32(0) else fail :truncated) % (1 << 24)
  if log_size > bytes.size { fail :truncated }
  outline = layout.read(bytes[body_start..], has_soak_step: id == formats.soak_id)
  if body_start + outline.body.size != log_size { fail :impossible_value }
  outline
}

// Any change to one byte is refused, unless it turns the id into another format's.
pub proof fn changed_byte_is_refused(bytes: [u8], contents: Contents, at: Int, damaged: [u8]) {
  require has_log(bytes, contents), 0 <= at < body_start + contents.size()
  require damaged.size == bytes.size, damaged[at] != bytes[at]
  require every other in 0..bytes.size { other == at or damaged[other] == bytes[other] }
  require at > 0 or not formats.is_an_id(damaged[0])
  claim read(damaged) fails _

  if read(damaged) returns outline {
    if at < body_start {
      layout.says_one_thing(bytes[body_start..], contents, outline.contents())
    } else {
      layout.changed_byte_shows(
        bytes[body_start..],
        damaged[body_start..],
        contents,
        outline.contents(),
        at - body_start,
      )
    }
  }
}

pub proof fn short_log_is_refused(bytes: [u8], contents: Contents, size: Int) {
  require has_log(bytes, contents), 0 <= size < body_start + contents.size()
  claim read(bytes[..size]) fails :truncated
}

// In the first format too, unless the change turns the id into another format's.
pub proof fn changed_first_log_is_refused(bytes: [u8], contents: Contents, at: Int, damaged: [u8]) {
  require is_first_log(bytes, contents), 0 <= at < bytes.size
  require damaged.size == bytes.size, damaged[at] != bytes[at]
  require every other in 0..bytes.size { other == at or damaged[other] == bytes[other] }
  require at > 0 or not formats.is_an_id(damaged[0])
  claim read(damaged) fails _

  if at > 0 and read(damaged) returns outline {
    layout.changed_byte_shows(bytes[1..], damaged[1..], contents, outline.contents(), at - 1)
  }
}

pub proof fn short_first_log_is_refused(bytes: [u8], contents: Contents, size: Int) {
  require is_first_log(bytes, contents), 0 <= size < bytes.size
  claim read(bytes[..size]) fails _

  if read(bytes[..size]) returns outline {
    layout.is_in_copy(outline.contents(), bytes[..size][1..], bytes[1..])
    layout.says_one_thing(bytes[1..], contents, outline.contents())
  }
}

pub proof fn log_may_be_followed(log: [u8], contents: Contents, page: [u8]) {
  require has_log(log, contents), log.is_prefix_of(page)
  claim has_log(page, contents)

  layout.is_in_copy(contents, log[body_start..], page[body_start..])
}

pub proof fn has_one_spelling(contents: Contents, a: [u8], b: [u8]) {
  require has_log(a, contents), has_log(b, contents)
  require a.size == b.size == body_start + contents.size()
  claim a == b

  layout.has_one_spelling(contents, a[body_start..], b[body_start..])
}

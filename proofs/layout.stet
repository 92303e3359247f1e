part of layout

// What a body says doesn't depend on the bytes that follow it.
pub proof fn is_in_copy(contents: Contents, bytes: [u8], other: [u8]) {
  require contents.is_in(bytes), contents.size() <= other.size
  require other[..contents.size()] == bytes[..contents.size()]
  claim contents.is_in(other)

  size = contents.size()
  bit_lists.same_bytes_agree(bytes, other, size)
  prove every at in 0..size { other[at] == bytes[at] }
  prove other[..size - 2] == bytes[..size - 2]
}

pub proof fn says_one_thing(bytes: [u8], a: Contents, b: Contents) {
  require a.is_in(bytes), b.is_in(bytes)
  claim a == b

  prove read(bytes).contents() == a
}

// Two bodies of the same size can't differ in just one byte.
pub proof fn changed_byte_shows(a: [u8], b: [u8], in_a: Contents, in_b: Contents, at: Int) {
  require in_a.is_in(a), in_b.is_in(b), in_a.size() == in_b.size(), 0 <= at < in_a.size()
  require every other in 0..in_a.size() { other == at or a[other] == b[other] }
  claim a[at] == b[at]

  end = in_a.size() - 2
  if at < end {
    checksum.changed_byte_shows(first_checksum, a[..end], b[..end], at)
  } else {
    prove a[..end] == b[..end]
  }
}

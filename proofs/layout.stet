part of layout

// What a body says doesn't depend on the bytes that follow it.
pub proof fn is_in_copy(contents: Contents, bytes: [u8], other: [u8]) {
  require contents.is_in(bytes), contents.size() <= other.size
  require other[..contents.size()] == bytes[..contents.size()]
  claim contents.is_in(other)

  size = contents.size()
  bit_lists.same_bytes_agree(bytes, other, size)
  prove every at in 0..size { other[at] == bytes[at] }
  prove other[..size - 2] == bytes[..size - 2]
}

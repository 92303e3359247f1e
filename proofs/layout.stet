part of layout

// What a body says doesn't depend on the bytes that follow it.
pub proof fn is_in_copy(contents: Contents, bytes: [u8], other: [u8]) {
  require contents.is_in(bytes), contents.size() <= other.size
  require other[..contents.size()] == bytes[..contents.size()]
  claim contents.is_in(other)

  size = contents.size()
  bit_lists.same_bytes_agree(bytes, other, size)
}

pub proof fn says_one_thing(bytes: [u8], a: Contents, b: Contents) {
  require a.is_in(bytes), b.is_in(bytes), a.settings.has_soak_step() == b.settings.has_soak_step()
  claim a == b

  prove read(bytes, a.settings.has_soak_step()).contents() == a
}

// Two bodies of the same size can't differ in just one byte.
pub proof fn changed_byte_shows(a: [u8], b: [u8], in_a: Contents, in_b: Contents, at: Int) {
  require in_a.is_in(a), in_b.is_in(b), in_a.size() == in_b.size(), 0 <= at < in_a.size()
  require in_a.settings.has_soak_step() == in_b.settings.has_soak_step()
  require every other in 0..in_a.size() { other == at or a[other] == b[other] }
  claim a[at] == b[at]

  end = in_a.size() - 2
  if at < end {
    checksum.changed_byte_shows(checksum_seed(in_a.settings), a[..end], b[..end], at)
  }
}

// Entries stay as they were if the bits up to their end do.
pub proof fn has_entries_still(before: [u8], after: [u8], settings: Settings, curves: [Curve]) {
  spec header_end = header_size(settings.has_soak_step())

  require has_entries(before, settings, curves)
  require agree_until(before, after, end_of(settings, curves))
  require after[..header_end] == before[..header_end]

  claim has_entries(after, settings, curves)
}

pub proof fn adds_entry(settings: Settings, curves: [Curve], curve: Curve) {
  spec bed = chain.bed_after(settings, curves)

  require chain.is_chain(settings, curves), bed.can_store(settings, curve)

  claim chain.is_chain(settings, curves + [curve])
  claim chain.bits_for(settings, curves + [curve])
    == chain.bits_for(settings, curves) + entries.bits_for(settings, bed, curve)
}

// There's only one way to write a body that says something.
pub proof fn has_one_spelling(contents: Contents, a: [u8], b: [u8]) {
  require contents.is_in(a), contents.is_in(b)
  claim a[..contents.size()] == b[..contents.size()]

  end = contents.size() - 4
  prove every at in header_size(contents.settings.has_soak_step())..end { a[at] == b[at] } by {
    bit_lists.same_bits_make_a_byte(a, b, at)
  }
}

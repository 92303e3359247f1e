part of soilcurve

internal proof fn stay_alike<capacity>(
  a: BedLog<capacity>,
  b: BedLog<capacity>,
  next_a: BedLog<capacity>,
  next_b: BedLog<capacity>,
  reading: Reading,
) {
  require a.is_like(b), next_a.is_after(a, reading), next_b.is_after(b, reading)
  claim next_a.is_like(next_b)

  recorder.stay_alike(
    a.recorder,
    b.recorder,
    next_a.recorder,
    next_b.recorder,
    reading,
    capacity - body_start,
  )
}

internal proof fn alike_hold_the_same<capacity>(
  a: BedLog<capacity>,
  b: BedLog<capacity>,
  taken: [Reading],
) {
  require a.is_like(b)
  claim a.holds(taken) == b.holds(taken)

  recorder.alike_hold_the_same(a.recorder, b.recorder, taken)
}

internal proof fn alike_have_same_bytes<capacity>(a: BedLog<capacity>, b: BedLog<capacity>) {
  require a.is_like(b)
  claim a.bytes() == b.bytes()

  frame.has_one_spelling(b.contents(), a.bytes(), b.bytes())
}

part of recorder

proof fn holds_one_more(before: Recorder, after: Recorder, taken: [Reading], reading: Reading) {
  require before.holds(taken), after.follows(before, reading), after.settings == before.settings
  claim after.holds(taken + [reading])

  settings = after.settings
  open = after.open else never
  now = open.curve()
  all = taken + [reading]
  prove all[..taken.size] == taken
  fit.match_is_kept(open, settings, reading)
  fit.cheapest_is_kept(open, settings, reading)
  stored.adds_curve(settings, after.closed, now)
  if before.open is some(earlier) { stored.adds_curve(settings, before.closed, earlier.curve()) }
  prove (taken.size > 0) == (before.open is not none)

  first = stored.readings_of(settings, after.closed).size
  readings = stored.readings_from(settings, now, now.start)
  if now.start == reading.time {
    prove first == taken.size and readings.size == 1
    prove stored.are_near(settings, stored.readings_of(settings, after.contents().curves), all)
    prove stored.waterings_of(settings, after.contents().curves) == stored.rises_in(settings, all)
  } else {
    last = before.open_curve() else never
    stored.has_one_more(settings, last, now, now.start)
    stored.ends_at_its_end(settings, now)
    prove first + readings.size == all.size
    prove every at in first..all.size { open.keeps(settings, all[at]) }
    prove every at in first..all.size { now.reproduces(settings, all[at]) }

    prove every at in first..taken.size {
      stored.readings_from(settings, last, now.start)[at - first].time == all[at].time
    }

    prove every at in first..all.size { readings[at - first].time == all[at].time }
    prove stored.are_near(settings, stored.readings_of(settings, after.contents().curves), all)
    prove stored.waterings_of(settings, after.contents().curves) == stored.rises_in(settings, all)
  }
}

// A recorder that's resumed has only the one candidate.
pub proof fn resumed_holds(outline: Outline, taken: [Reading]) {
  require outline.contents().holds(taken)
  claim Recorder.resume(outline).holds(taken)

  recorder = Recorder.resume(outline)
  if outline.last is some(last) {
    stored.adds_curve(outline.settings, recorder.closed, last)
    first = stored.readings_of(outline.settings, recorder.closed).size
    prove every at in first..taken.size { last.reproduces(outline.settings, taken[at]) }
  }
}

pub proof fn is_before_means(recorder: Recorder, taken: [Reading], time: u32) {
  require recorder.holds(taken)
  claim recorder.is_before(time) == (taken.size == 0 or taken[taken.size - 1].time < time)

  if recorder.open is some(open) { stored.ends_at_its_end(recorder.settings, open.curve()) }
}

pub proof fn stay_alike(
  a: Recorder,
  b: Recorder,
  next_a: Recorder,
  next_b: Recorder,
  reading: Reading,
  room: Int,
) {
  require a.is_like(b), next_a.is_after(a, reading, room), next_b.is_after(b, reading, room)
  claim next_a.is_like(next_b)

  prove a.closed == b.closed and a.bed == b.bed
}

pub proof fn alike_hold_the_same(a: Recorder, b: Recorder, taken: [Reading]) {
  require a.is_like(b)
  claim a.holds(taken) == b.holds(taken)
}

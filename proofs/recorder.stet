part of recorder

proof fn holds_one_more(before: Recorder, after: Recorder, taken: [Reading], reading: Reading) {
  require before.holds(taken), after.follows(before, reading), after.settings == before.settings
  claim after.holds(taken + [reading])

  keeps_one_more(before, after, taken, reading)
  is_near_one_more(before, after, taken, reading)
  waters_one_more(before, after, taken, reading)
  soaks_one_more(before, after, taken, reading)
}

// The open curve's candidates match all of its readings, and so does its ramp's slack.
proof fn keeps_one_more(before: Recorder, after: Recorder, taken: [Reading], reading: Reading) {
  spec (settings, all) = (after.settings, taken + [reading])
  spec first = stored.readings_of(settings, after.closed.curves).size

  require before.holds(taken), after.follows(before, reading), after.settings == before.settings

  claim after.open is some(open) and every at in first..all.size { open.keeps(settings, all[at]) }
  claim after.open_curve() is some(now) and every each in all {
    after.climb.slack.keeps(settings, now, after.last_moisture, each)
  }

  open = after.open else never
  now = open.curve()
  if before.open is some(earlier) {
    last = earlier.curve()
    stored.adds_curve(settings, before.closed.curves, last)
    if now.start == reading.time {
      prove first == taken.size
    } else if now.top == reading.time {
      grown = Growing { ramp: now.ramp, slack: after.climb.slack }
      prove every each in taken {
        after.climb.slack.keeps(settings, now, after.last_moisture, each)
          and (each.time < last.start or open.keeps(settings, each))
      } by {
        ramp.still_keeps(
          settings, last, before.climb.slack, before.last_moisture, grown, now, after.last_moisture,
          each,
        )
        if each.time >= last.start { fit.ramp_is_kept(open, settings, each) }
      }

      prove every at in first..taken.size { taken[at].time >= last.start } by {
        fit.cheapest_is_kept(earlier, settings, taken[at])
      }
    }
  }
}

proof fn is_near_one_more(before: Recorder, after: Recorder, taken: [Reading], reading: Reading) {
  spec (settings, all) = (after.settings, taken + [reading])
  spec first = stored.readings_of(settings, after.closed.curves).size

  require stored.are_near(settings, stored.readings_of(settings, before.contents().curves), taken)
  require after.follows(before, reading), after.settings == before.settings
  require after.open is some(open) and every at in first..all.size { open.keeps(settings, all[at]) }

  claim stored.are_near(settings, stored.readings_of(settings, after.contents().curves), all)

  open = after.open else never
  now = open.curve()
  prove every at in first..all.size { now.reproduces(settings, all[at]) } by {
    fit.cheapest_is_kept(open, settings, all[at])
  }

  readings = stored.readings_from(settings, now, now.start)
  if now.start != reading.time {
    last = before.open_curve() else never
    stored.has_one_more(settings, last, now, now.start)
    stored.ends_at_its_end(settings, now)
    prove first + readings.size == all.size

    prove every at in first..all.size { readings[at - first].time == all[at].time }
  }
}

proof fn waters_one_more(before: Recorder, after: Recorder, taken: [Reading], reading: Reading) {
  spec (settings, all) = (after.settings, taken + [reading])

  require before.contents().holds(taken),
    after.follows(before, reading),
    after.settings == before.settings

  claim stored.waterings_of(settings, after.contents().curves) == stored.rises_in(settings, all)

  now = after.open_curve() else never
  first = stored.readings_of(settings, after.closed.curves).size
  prove all[..taken.size] == taken
  stored.adds_curve(settings, after.closed.curves, now)
  if before.open_curve() is some(last) { stored.adds_curve(settings, before.closed.curves, last) }
  prove (taken.size > 0) == (before.open is not none)
  if now.start == reading.time {
    prove stored.all_waterings_in(settings, now, first)
      == if now.is_watering { [first] } else { [] }
  } else {
    last = before.open_curve() else never
    count = last.ramp_count(settings)
    if now.top == reading.time {
      prove now.ramp_count(settings) == count + 1
      stored.ends_at_its_end(settings, last)
      prove taken.size == first + count + 1
    }

    stored.have_same_waterings(settings, last, now, first, count + 1)
  }
}

proof fn soaks_one_more(before: Recorder, after: Recorder, taken: [Reading], reading: Reading) {
  spec settings = after.settings
  spec all = taken + [reading]

  require before.contents().holds(taken),
    after.follows(before, reading),
    after.settings == before.settings

  claim soaking_spec.of_curves(after.contents().curves) == soaking_spec.of_readings(settings, all)
  claim after.open_curve() is some(now) and after.climb.is_after(settings, now, all)

  now = after.open_curve() else never
  prove all[..taken.size] == taken
    and (after.closed.curves + [now])[..after.closed.curves.size] == after.closed.curves
  if before.open_curve() is some(last) {
    stored.adds_curve(settings, before.closed.curves, last)
    prove (before.closed.curves + [last])[..before.closed.curves.size] == before.closed.curves
    prove taken.size > 0
    foot = before.foot_of(last, reading)
    prove soaking_spec.is_soaking(settings, all)
      == settings.passes_threshold(foot.moisture, reading.moisture)
    prove foot.time == all[soaking_spec.foot_of(settings, all)].time
    prove soaking_spec.is_soaking(settings, all) == now.ends_in_soaking()
  } else {
    prove taken.size == 0
  }
}

// A recorder that's resumed has only the one candidate.
pub proof fn resumed_holds(outline: Outline, taken: [Reading]) {
  require outline.contents().holds(taken)
  claim Recorder.resume(outline).holds(taken)

  recorder = Recorder.resume(outline)
  if outline.last is some(last) {
    stored.adds_curve(outline.settings, recorder.closed.curves, last)
    first = stored.readings_of(outline.settings, recorder.closed.curves).size
    prove every at in first..taken.size { last.reproduces(outline.settings, taken[at]) }
  }
}

pub proof fn is_before_means(recorder: Recorder, taken: [Reading], time: u32) {
  require recorder.holds(taken)
  claim recorder.is_before(time) == (taken.size == 0 or taken[taken.size - 1].time < time)

  if recorder.open is some(open) { stored.ends_at_its_end(recorder.settings, open.curve()) }
}

pub proof fn ends_with_means(recorder: Recorder, taken: [Reading], time: u32, moisture: u16) {
  require recorder.holds(taken)
  claim recorder.ends_with(time, moisture) == (taken.last() == Reading { time, moisture })

  if recorder.open is some(open) { stored.ends_at_its_end(recorder.settings, open.curve()) }
}

pub proof fn stay_alike(
  a: Recorder,
  b: Recorder,
  next_a: Recorder,
  next_b: Recorder,
  reading: Reading,
  room: Int,
) {
  require a.is_like(b), next_a.is_after(a, reading, room), next_b.is_after(b, reading, room)
  claim next_a.is_like(next_b)

  prove a.settings == b.settings and a.climb == b.climb and a.last_moisture == b.last_moisture

  if a.settings.is_due(reading.time) and a.is_before(reading.time) { take_alike(a, b, reading) }
}

proof fn take_alike(a: Recorder, b: Recorder, reading: Reading) {
  require a.is_like(b), a.is_sound(), b.is_sound()
  require a.closed.curves == b.closed.curves, a.closed.bed == b.closed.bed
  require a.settings.is_due(reading.time), a.is_before(reading.time)
  claim a.with_reading(reading.time, reading.moisture)
    .is_like(b.with_reading(reading.time, reading.moisture))

  if a.open_curve() is some(last) { prove a.foot_of(last, reading) == b.foot_of(last, reading) }
}

pub proof fn alike_hold_the_same(a: Recorder, b: Recorder, taken: [Reading]) {
  require a.is_like(b)
  claim a.holds(taken) == b.holds(taken)
}

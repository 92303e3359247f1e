# Notes

## Open questions
None.

## Rules that must always hold
1. Every reading that the log took comes back at its own time, and within my tolerance, with a soak step or without.
2. A reading that I never took never comes back as a measurement.
3. Every rise above my watering threshold is listed at its exact time, with a soak step or without, and nothing else is.
4. A full log says so, and keeps all that it had. No reading is dropped in silence.
5. The log stays inside the bytes that I gave it, and no reading can crash my logger.
6. Bytes that were cut short or damaged are refused, and not shown to me as readings. In every format, that's certain for a log that's cut short or has one bit flipped. Wider damage may very rarely pass the checksum.
7. A bed whose readings never fall has no half-lives.
8. A restart with my saved state changes nothing in my log, and no bytes offered as a state can crash my logger.
9. Every soaking is listed once, with the exact times of its foot and top, and nothing else is, whatever the tolerance and however often my logger restarts.
10. Recording a time twice changes nothing in my log or its state, then or later. So it's never listed twice, and never fills my log.
11. One odd watering can't take my log's draining half-life outside those of its other soakings, if at least two of them have one.

## Other rules
### Waterings and soakings
- Waterings and climbs are found from the real readings, and not the stored ones.
- The first reading is never a watering. Two rises in a row above the threshold are two waterings, each with its own time.
- A rise across missing readings is a watering. It has the time of the first reading that shows it, and also gives the time of the reading before.
- Missing readings don't break a climb, and each watering lies in exactly one soaking.
- A soaking is listed as soon as it passes the threshold, and its top moves on while the readings still climb. In a full log, it ends at the last reading that was taken.
- With a soak step, a steady soaking costs little more room than a sudden watering, but one with a gap partway up costs more.

### Logs and states
- A log doesn't record readings that are missing after its last one.
- A full log refuses every later reading as `:full`, even one at a wrong time, and even if it's resumed with more capacity.
- A log in the first format that has anything after it is refused with `:impossible_value`. `resume` rewrites a first-format log in the plain format, which takes 3 more bytes, and fails with `TooLarge` if those don't fit.
- A state goes with the bytes that its log gave, so a log in the first format has to be saved again beside its first state.
- A state may take at most 96 bytes, whatever the capacity.
- If both a log and its state are at fault, the log's fault is the one that's reported.

### Half-lives
- Water that's too gentle to end a *stretch*, which README.md defines, divides it into *spells*, and the drying is measured in each spell.
- A new spell starts once the bed is more than twice the tolerance wetter than a day before, than when the spell began, or than at its lowest, at that time of day. The drying before that is measured to the lowest point, if that's a day or more into the spell. The time spent getting wetter counts as not drying, but of a gap in which it got wetter, only a day counts.
- With a soak step, a watering's stretch goes on past any soaking that has no watering, and that starts a new spell. If gentler steps follow the watering, it may be measured from the top of those.
- The whole log's drying leaves out the time spent climbing in its soakings.
- There's no drying half-life unless the stored readings fell by more than twice the tolerance within one spell.
- The first day of a spell that follows water is left out as draining, or the first half of one that's under two days.
- The bed is dry within twice the tolerance of `dry`. If it got dry while readings were missing, it's taken to have dried at least fast enough for that.
- Time in which a wet bed stood level makes the drying half-life longer. So a bed that only drains has a very long one, and not none, where there are 36 hours to show it. It's 100 days if nothing fell after the draining.
- A fall that halves in 10 hours or less counts as draining, even if it goes all the way to `dry`.
- Draining half-lives go from 10 minutes to 10 hours. A curve's drying one goes from 1 day to 100 days, or is none, and a reported one is never under 512 seconds.

### The wobble
- There's no thermometer. The wobble is learned from the moisture readings, as a wave that repeats every 24 hours.
- It isn't learned from readings that are over 8 hours apart. Nor is it learned from a soaking, or a climb that has risen by more than the tolerance.

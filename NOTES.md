# Notes

## Open questions
None.

## Rules that must always hold
1. Every reading that the log took comes back at its own time, and within my tolerance.
2. A reading that I never took never comes back as a measurement.
3. Every rise above my watering threshold is listed at its exact time, and nothing else is.
4. A full log says so, and keeps all that it had. No reading is dropped in silence.
5. The log stays inside the bytes that I gave it, and no reading can crash my logger.
6. Bytes that were cut short or damaged are refused, and not shown to me as readings.
7. A bed whose readings never fall has no half-lives.
8. A restart with my saved state changes nothing in my log, and no bytes offered as a state can crash my logger.
9. A first-format log that's cut short or has one bit flipped is always refused.
10. Every soaking is listed once, with the exact times of its foot and top, and nothing else is, whatever the tolerance and however often my logger restarts.
11. A soak step never loses me a watering, or puts a reading outside my tolerance.
12. Recording a time twice never lists it twice, and never fills my log.
13. A repeat changes nothing in my log or its state, then or later.
14. One odd watering can't take my log's draining half-life outside those of its other soakings, if at least two of them have one.

## Other rules
- A log holds one bed, so a logger with three probes keeps three logs, and each learns its own rates.
- There's no thermometer. The temperature wobble is learned from the moisture readings, as a wave that repeats every 24 hours.
- Readings follow a fixed schedule. One that's off it is refused, since storing it would move its time.
- A reading for the same time as the log's last reading is a repeat, and the first one stands. It succeeds if it has the same moisture as that real reading, however often it comes, and needs no room. With any other moisture it's refused as `:too_early`, since rules 1, 3 and 4 couldn't hold for it.
- A rise across missing readings is a watering. It has the time of the first reading that shows it, and also gives the time of the reading before.
- The first reading is never a watering, and nor is a slow rise whose steps are each within the threshold.
- Two rises in a row above the threshold are two waterings, each with its own time.
- A reading climbs if it's more than the soak step above the reading before. With no soak step, or one above the watering threshold, the threshold stands in for it. Real readings are compared, and not stored ones.
- A climb is a whole run of such readings, and missing readings don't break it. Its foot is the reading before the run, and its top is the run's last. It's a soaking if its top is more than the watering threshold above its foot, so each watering lies in exactly one.
- A soaking is listed as soon as it passes the threshold, and its top moves on while the readings still climb. In a full log, it ends at the last reading that was taken.
- A soaking's half-lives are measured as a watering's are, but from its top to the next soaking's foot, or the log's end. With a soak step, the whole log's drying comes from its soakings, and leaves out the time spent climbing in them.
- The whole log's draining half-life is the median of its soakings', among those that have one, with a soak step or without. Of two in the middle, it's the longer. If no soaking has one, nor does the log.
- With a soak step, a watering's half-lives still go up to the next watering. If gentler steps follow it, they may be measured from the top of those.
- A log keeps the soak step that it started with, so a saved log can't be given one.
- With a soak step, a steady soaking costs little more room than a sudden watering. A gap partway up, or a soak that tapers off, costs more.
- A full log refuses every later reading as `:full`, even a repeat or one at a wrong time, and even if it's resumed with more capacity.
- A log doesn't record readings that are missing after its last one.
- An empty log takes 23 bytes, or 33 with a soak step, which is the least capacity. The most is 16,777,215.
- A log in the first format, which starts with 0xd1, is still read, but only from exactly its bytes. If anything follows it, it's refused as damaged, with `:impossible_value`. `resume` rewrites it in the second, which takes 3 more bytes, and fails with `TooLarge` if those don't fit.
- `read` and `resume` ignore any bytes that follow a log in any later format.
- The logger may lose its memory at any time. A log's state takes at most 96 bytes whatever the capacity, and anything after it is ignored. Reading a log never needs it.
- A state that's cut short, damaged or from other log bytes is refused as `BadState`. A fault in the log is reported first, so after `BadState` the log alone always resumes.
- A state goes with the bytes that its log gave, so a first-format log has to be saved again beside its first state.
- A log's checksum has 16 bits. Very rarely a save that stopped partway passes it, which is the limit of rule 6.
- A curve can drain at most 64 × (2 × tolerance + 1) units, and a larger watering gives half-lives that are too short.
- Until a bed shows otherwise, it's taken to drain by half in 2 hours, and to dry by half in 5.5 days. Draining half-lives go from 10 minutes to 10 hours, and a curve's drying one from 1 day to 100 days, or none.
- Steady drying isn't draining. A watering or a soaking has no draining half-life if its stored readings could be from a bed that only dries toward `dry`, by half in over 10 hours. Only the first two days are looked at. A faster fall counts as draining, even if it goes all the way to `dry`.
- A log whose interval is over six hours has no draining half-life, and nor have its waterings or soakings.
- A reported drying half-life says how the stored readings fell, from one watering to the next, across missing readings, corrections and restarts. It's none unless they fell by more than twice the tolerance over one such stretch.
- From a watering to the last reading before the next must be at least 36 hours. If it isn't, that watering has no drying half-life, and the whole log's leaves that time out. The same goes for a soaking, from its top to the next foot, and for the readings before the first watering or after the last. If nothing is left, the log has none.
- A bed that only drains has a very long drying half-life, and not none, where there are 36 hours to show it. It's 100 days if nothing fell after the draining.
- A drying half-life is a mean over time, so it's longer if the bed also stood level. It's never under 512 seconds.
- It leaves out the first day after a watering as draining, or the first half of a stretch that's under two days.
- Water that comes too gently to be a watering or a soaking also starts a new stretch, once the bed is more than twice the tolerance wetter than a day before, than when the stretch began, or than at its lowest, at that time of day. The drying before it is measured to that lowest point, if that's a day or more into the stretch, and the time spent getting wetter counts as not drying. Of a gap in which it got wetter, only a day counts.
- Time spent dry isn't counted, and the bed is dry within twice the tolerance of `dry`. If it got dry while readings were missing, it's taken to have dried at least fast enough for that.
- The wobble takes about ten days to learn, and isn't learned from readings that are over 8 hours apart. Nor is it learned from a soaking, or a climb that has risen by more than the tolerance.

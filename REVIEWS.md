# Reviews

## 2027-01-09, of b0f22aa
Two bugs, both in the half-lives. I saw no lost reading, wrong time or panic.

Unless a case says otherwise, it has start 0, an interval of an hour, tolerance 10, watering threshold 30, dry 80 and no soak step.

### Bugs
**1. A bed that never dries is said to dry by half in three days, if it's watered at the same hour each day.**
- Input: 180 days of hourly readings. Hours 18 to 23 of each day read 380, 340, 320, 310, 305 and 302, and every other hour reads 300.
- Right answer: a very long drying half-life. NOTES.md says that it's 100 days if nothing fell after the draining, and that it says how the stored readings fell.
- What it did: `half_lives().drying` is 74 hours, which is about what the demo's sandy bed gets. At tolerance 0, where the stored readings are exactly level for 18 hours a day, it's 187 hours, and watering every fourth day instead gives the right 2,400. README.md warns that daily watering makes drying too short "by up to 89%", but not that it makes drying up. A daily timer is a common way to water.

**2. A log with an interval of a day or half a day gives draining half-lives that its readings can't show.**
- Input: an interval of 86,400, and the readings 200, 400, 289, 262, 238 and 218.
- Right answer: none. README.md's table gives none for "One reading a day", and the same readings at the same times do give none if the interval is an hour.
- What it did: 2 hours, which is the starting guess, for the log, the watering and the soaking.
- It also ranks beds wrongly, in unbroken logs with a tight tolerance, which README.md says may be compared. Take `garden.season(soil, 180, 3600, 1)` from the demo, keep the midnight readings, and log them at that interval with tolerance 5. Sand gets 7.0 hours and clay 5.2, where they really take about 0.7 and 5.6. At an interval of 43,200, sand got 4.9 to 10 hours in seven seasons of ten, and none in the rest.

### For the owner to decide
- **A repeat with another moisture is refused.** After 212 and 210 at hours 0 and 1, 211 at hour 1 fails as `:too_early`, like a clock that went backwards. The ticket asks for every repeat to succeed, and a real probe will often differ by 1. It's the open question in NOTES.md. README.md's logger does go on.
- **Another bed's state is accepted if the two logs have the same bytes, and can put a reading outside the tolerance.** Logs of 200, 185, 200 and of 200, 190, 200 have the same bytes. Resume the first with the second's state, and record 205 at hour 3. Hour 1 then comes back as 200, which is 15 out. It takes a mix-up between two logs that are nearly the same.
- **A loose tolerance pulls drying toward the starting guess of 132 hours,** and README.md doesn't warn of it. The demo's sand dries by half in 67 hours. Over ten seasons it got 68 to 114 at tolerance 20, which README.md's table of sizes offers. At 40 it got 128 to 132, much the same as loam.
- **A large watering at a tight tolerance drains too fast,** as README.md says. 1,500 units with a half-life of 4 hours gave half an hour at tolerance 2. Nothing in the answer shows that the limit was reached.
- **One time that's far in the future ends the season.** After hours 0, 1 and 500,000, hour 2 is `:too_early`, and so is every real hour after it. That follows the rules, but one glitch of the clock is enough.

### What else I tried
- 6,000 beds with a known drying half-life, and mixed intervals, starts, tolerances, soak steps, soaks, wobbles, noise and gaps. All but five were within -30% to +40%. Those five had readings six hours apart and a wobble of 20, and were up to 43% short.
- 200,000 falling runs with gaps. Each had a drying half-life exactly when its stored readings fell by more than twice the tolerance.
- 2.5 million saves that stopped partway, over the old log or over erased flash. All were refused.
- Logs of a million readings: level, noisy, in the longest ramps, and watered at every other reading. Recording and listing took 4 seconds at most.
- bench/half_lives.stet, bench/soakings.stet and the demo print what README.md shows, and slow/users_release.sh passes.

## 2027-01-09, of 6805490
Four more bugs, all in the half-lives. Again I saw no lost reading, wrong time or panic. The code is the same as above, so those two bugs are still there.

The cases have the same settings as above, unless they say otherwise. In a formula, `t` is the time in hours, and each reading is rounded to the nearest whole number.

### Bugs
**1. One stray reading in a season makes clay drain faster than sand.**
- Input: the demo's clay, `garden.season(garden.soils[2], 180, 3600, 1)`. Change just the reading at hour 203 from 381 to 600, as a splash on the probe or a loose wire might.
- Right answer: about the 4.5 hours that it gets without the change. Its 22 real waterings and all its other readings are the same.
- What it did: `half_lives().draining` is 0.5 hours, where the demo's sand gets 1.1. Even a reading of 450 gives 1.3. At tolerance 5, where README.md says that unbroken logs may be compared, 4.1 hours becomes 0.6, and sand gets 0.7.
- I put one reading of 600 at each of 20 places in ten seasons. Clay came out faster than sand in 199 of the 200 logs, and in 183 at tolerance 5. README.md gives no warning of this.

**2. A bed that dried by 240 has no drying half-life, if it then gets wet again slowly.**
- Input: 30 days of `80 + 320 × 0.5^(t / 120)` up to hour 240, and `160 + (t - 240) / 2` after that. So it dries from 400 to 160 in ten days, and a slow drip then adds 12 a day.
- Right answer: about 360 hours, since NOTES.md makes it a mean over time, and the bed dried for a third of that. Tolerance 5 gives 350, and the same drip before the drying gives 281. The tests have a case in that order, and say that gentle water doesn't hide the drying.
- What it did: none, as for a bed that never fell. The same log gave 132 hours after 10 days, and 775 after 20. After 25 it gave exactly 100 days, which NOTES.md gives to a bed where nothing fell after the draining.

**3. A bed with nothing to drain is listed as the slowest to drain, depending on when the logger started.**
- Input: 180 days of `80 + 320 × 0.5^(((t + 78) mod 96) / 48)`. It's watered every fourth day, first at hour 18, and only ever dries by half in 48 hours.
- Right answer: no draining half-life. HalfLives says that it's none unless an excess of about four times the tolerance was seen to drain. It is none with 0 in place of 78, and for each of this log's 44 later waterings.
- What it did: 10 hours for the whole log, which is the slowest there is, and the same at tolerance 5. It gave a draining half-life for 47 of the 96 hours at which the logger could start, and for 29 at tolerance 5. So a fast sandy bed can look twice as slow as the demo's clay.

**4. Reading twice as often makes an exact bed drain three times as fast.**
- Input: tolerance 2 and an interval of 1,800. 180 days of `80 + 240 × 0.5^(a / 48) + 80 × 0.5^(a / 4)`, where `a` is `t mod 96`.
- Right answer: a draining half-life of 4 hours, which hourly readings do give. The log is unbroken, with a tight tolerance and no noise, and 80 is well within the 320 that a curve can drain. So none of README.md's warnings applies.
- What it did: 1.4 hours, and the same at intervals of 300 and 60. A bed that really drains by half in 2 hours, and is watered every 97, gets 1.7, so the two are ranked the wrong way round. The log also takes 769 bytes, where the hourly one takes 143.

### For the owner to decide
- **Leaving out `dry`, or guessing it a little low, can rank beds backwards.** Three beds fall from 400 toward 80 for 30 days, with half-lives of 24, 48 and 120 hours. With `dry` left at its default of 0, they get 598, 416 and 326. With 50, they get 308, 215 and 213. That follows the rules, since they never count as dry. But README.md never says what `dry` is, or that it matters.
- **A probe that sometimes reads 0 shortens the drying half-life a lot.** Ten such readings in the demo's season take clay from 213 hours to 122, which is loam's figure. Each is also followed by a watering. README.md could say to leave such readings out.
- **A short log can take the wobble for drying.** A week of `300 + 30 × sin(2π × (t + 12) / 24)` at tolerance 5 dries by half in 208 hours, like the demo's clay. NOTES.md says that the wobble takes ten days to learn, but README.md just says that it's left out.

### What else I tried
- 400,000 random logs at capacities of 34, 57, 256 and 1,000, which the proofs don't use. They had extreme settings, gaps, the end of the clock, restarts of both kinds, and moves to a larger capacity and back. Their readings, waterings and `is_full` all matched a plain list.
- Each of those logs with its first byte changed to the other two formats' ids, and every pair of flipped bits in a season's log, with a soak step and without. All were refused.
- The demo's beds with soak steps of 0 to 30, and thresholds of 5 to 65,535. Neither moved the drying half-life by more than 13%.
- Three of the largest BedLogs, each resumed in its own task. That works, with a warning that each takes 32 MiB of stack.

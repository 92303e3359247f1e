# Reviews

## 2027-01-09, of b0f22aa
Two bugs, both in the half-lives. I saw no lost reading, wrong time or panic.

Unless a case says otherwise, it has start 0, an interval of an hour, tolerance 10, watering threshold 30, dry 80 and no soak step.

### Bugs
**1. A bed that never dries is said to dry by half in three days, if it's watered at the same hour each day.**
- Input: 180 days of hourly readings. Hours 18 to 23 of each day read 380, 340, 320, 310, 305 and 302, and every other hour reads 300.
- Right answer: a very long drying half-life. NOTES.md says that it's 100 days if nothing fell after the draining, and that it says how the stored readings fell.
- What it did: `half_lives().drying` is 74 hours, which is about what the demo's sandy bed gets. At tolerance 0, where the stored readings are exactly level for 18 hours a day, it's 187 hours, and watering every fourth day instead gives the right 2,400. README.md warns that daily watering makes drying too short "by up to 89%", but not that it makes drying up. A daily timer is a common way to water.

**2. A log with an interval of a day or half a day gives draining half-lives that its readings can't show.**
- Input: an interval of 86,400, and the readings 200, 400, 289, 262, 238 and 218.
- Right answer: none. README.md's table gives none for "One reading a day", and the same readings at the same times do give none if the interval is an hour.
- What it did: 2 hours, which is the starting guess, for the log, the watering and the soaking.
- It also ranks beds wrongly, in unbroken logs with a tight tolerance, which README.md says may be compared. Take `garden.season(soil, 180, 3600, 1)` from the demo, keep the midnight readings, and log them at that interval with tolerance 5. Sand gets 7.0 hours and clay 5.2, where they really take about 0.7 and 5.6. At an interval of 43,200, sand got 4.9 to 10 hours in seven seasons of ten, and none in the rest.

### For the owner to decide
- **A repeat with another moisture is refused.** After 212 and 210 at hours 0 and 1, 211 at hour 1 fails as `:too_early`, like a clock that went backwards. The ticket asks for every repeat to succeed, and a real probe will often differ by 1. It's the open question in NOTES.md. README.md's logger does go on.
- **Another bed's state is accepted if the two logs have the same bytes, and can put a reading outside the tolerance.** Logs of 200, 185, 200 and of 200, 190, 200 have the same bytes. Resume the first with the second's state, and record 205 at hour 3. Hour 1 then comes back as 200, which is 15 out. It takes a mix-up between two logs that are nearly the same.
- **A loose tolerance pulls drying toward the starting guess of 132 hours,** and README.md doesn't warn of it. The demo's sand dries by half in 67 hours. Over ten seasons it got 68 to 114 at tolerance 20, which README.md's table of sizes offers. At 40 it got 128 to 132, much the same as loam.
- **A large watering at a tight tolerance drains too fast,** as README.md says. 1,500 units with a half-life of 4 hours gave half an hour at tolerance 2. Nothing in the answer shows that the limit was reached.
- **One time that's far in the future ends the season.** After hours 0, 1 and 500,000, hour 2 is `:too_early`, and so is every real hour after it. That follows the rules, but one glitch of the clock is enough.

### What else I tried
- 6,000 beds with a known drying half-life, and mixed intervals, starts, tolerances, soak steps, soaks, wobbles, noise and gaps. All but five were within -30% to +40%. Those five had readings six hours apart and a wobble of 20, and were up to 43% short.
- 200,000 falling runs with gaps. Each had a drying half-life exactly when its stored readings fell by more than twice the tolerance.
- 2.5 million saves that stopped partway, over the old log or over erased flash. All were refused.
- Logs of a million readings: level, noisy, in the longest ramps, and watered at every other reading. Recording and listing took 4 seconds at most.
- bench/half_lives.stet, bench/soakings.stet and the demo print what README.md shows, and slow/users_release.sh passes.

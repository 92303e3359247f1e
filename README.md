# soilcurve
This Stet package lets a tiny garden logger keep a whole season of one bed's soil moisture in a few hundred bytes. You give it readings one at a time, and it stores them as waterings and drying curves. It gives back each reading to within a tolerance that you choose, and the exact time of each watering. It also says how fast the bed drains and dries, so that you can compare beds. It uses only integers and needs no heap.

## Logging a bed
Add the package to your program with `stet add PATH/TO/soilcurve garden/soilcurve`. This program logs one bed for two weeks, in at most 320 bytes, and then reads the log back.

```stet
import garden/soilcurve { BedLog, Settings }

const hour = 3600

// This stands in for a probe that reads in tenths of a percent. The bed is watered every fourth
// day. Some of the water drains in a few hours, and the rest dries over days.
fn read_probe(hours: Int) -> u16 {
  age = F64((hours + 78) % 96)
  moisture = 80.0 + 240.0 * F64(0.5).pow(age / 120.0) + 80.0 * F64(0.5).pow(age / 2.0)
  u16(moisture.round().to_int_clamped(0, 1000))
}

fn in_hours(seconds: Int?) -> Text {
  known = seconds else return "an unknown time"
  "{(F64(known) / F64(hour)).round()} hours"
}

fn main() {
  // A reading each hour, kept to within 1%. A rise of over 3% is a watering, and dry soil reads 8%.
  settings = Settings { start: 0, interval: hour, tolerance: 10, watering_threshold: 30, dry: 80 }
  var log = BedLog<320>.new(settings)

  for hours in 0..14 * 24 {
    // The probe gave nothing in hour 2, so that hour is left out.
    if hours == 2 { continue }
    log.record(u32(hours * hour), read_probe(hours)) catch :full {
      Console.print("the log is full")
      break
    }
  }

  // `log.bytes()` is all that has to be saved or sent.
  history = soilcurve.read(log.bytes())
  Console.print("{history.readings().count()} readings in {log.bytes().size} bytes")
  for reading in history.readings() {
    if reading.time > 3 * hour { break }
    Console.print("hour {reading.time / hour}: {reading.moisture}")
  }

  for watering in history.waterings() {
    Console.print("watered at hour {watering.time / hour}, up to {watering.peak}")
  }

  half_lives = history.half_lives()
  Console.print("drains by half in {in_hours(half_lives.draining)}")
  Console.print("dries by half in {in_hours(half_lives.drying)}")
}
```

It prints this:

```text
335 readings in 37 bytes
hour 0: 227
hour 1: 226
hour 3: 227
watered at hour 18, up to 400
watered at hour 114, up to 400
watered at hour 210, up to 400
watered at hour 306, up to 400
drains by half in 2 hours
dries by half in 132 hours
```

The last two lines are the bed's half-lives. The **draining** one is the time for half of a watering's excess to run off, which takes hours. The **drying** one is the time for the soil to get halfway to dry after that, which takes days. Both are estimates, and this bed really dries by half in 120 hours.

A log holds one bed, so a logger with three probes keeps three logs.

## The settings
Times are u32 seconds, on any clock. Moisture is a u16, in any unit where higher is wetter. A log keeps the settings that it started with, so a saved log can't be given others.

| Setting | What it means |
|-|-|
| `start` | This is when the first reading is due. |
| `interval` | This is the time from one reading to the next. Readings may be missing, but each has to be at `start` plus a whole number of intervals. |
| `tolerance` | A reading comes back at most this far from the real one, and 0 loses nothing. Keep it well above the sensor's noise, or most readings will need a correction, which takes room. |
| `watering_threshold` | A reading that's more than this above the one before is a watering. |
| `dry` | This is about what your probe reads in dry soil. Drying is measured toward it, though readings may go below it. It's 0 if you leave it out, so do set it if you want half-lives. |
| `soak_step` | Set this if water takes several readings to reach the probe, as [Water that soaks in slowly](#water-that-soaks-in-slowly) explains. Otherwise leave it out. |

The number in `BedLog<320>` is the capacity, which is the most bytes that the log may take. An empty log takes 23, or 33 with a soak step, and that's the least capacity. The most is 16,777,215.

## The calls
| Call | What it does |
|-|-|
| `BedLog<capacity>.new(settings)` | It starts one bed's log. |
| `log.record(time, moisture)` | It stores a reading, or fails with `:full`, `:too_early` or `:off_schedule`. Pass the time that the reading was due. If the probe gave nothing, don't call it. |
| `log.bytes()` | It returns the whole log, up to the latest reading. |
| `log.is_full()` | It says whether the log has run out of room. A full log keeps all that it had. |
| `log.state()` | It returns the log's working state, in 63 bytes, for a logger that powers off. |
| `BedLog<capacity>.resume_with_state(bytes, state)` | It goes on as if the log had never stopped, or fails with `Damaged`, `TooLarge` or `BadState`. |
| `BedLog<capacity>.resume(bytes)` | It goes on from the log alone. Each such restart may cost a few bytes. It fails with `Damaged` or `TooLarge`. |
| `soilcurve.read(bytes)`, `log.history()` | Each returns a History, which has `is_full`, `settings` and the calls below. `read` needs no state, and fails with `Damaged` unless the bytes have a whole log. |
| `history.readings()` | It lists the stored readings, oldest first, and leaves out the missing ones. |
| `history.moisture_at(time)` | It returns one stored reading, or none if it's missing. |
| `history.waterings()` | It lists each rise above the threshold, with its exact time and the half-lives after it. |
| `history.soakings()` | It lists each time that the bed got water, however many readings that took, with the half-lives after it. |
| `history.half_lives()` | It returns the whole log's `draining` and `drying` half-lives, in seconds. Either may be none. |

Anything may follow a log, so `read` and `resume` can be given a whole page of flash. But a log in the first format, which earlier versions wrote and which starts with 0xd1, doesn't store its size. Give exactly its bytes, or it's refused as damaged. Resuming it and saving it again lifts that.

## What can mislead you
- **Leaving out `dry`, or guessing it low, can rank beds backwards.** A bed that has dried out then seems to be wet and hardly drying. Three beds that dry toward 80, by half in 24, 48 and 120 hours, get 24, 48 and 132 with `dry: 80`. Without it, they get 598, 416 and 326.
- **A loose tolerance pulls the drying half-life toward 132 hours,** which is the starting guess. The demo's sand gets 70 hours at a tolerance of 10, 93 at 20, and 131 at 40.
- **A glitch that reads 0 makes a false watering, and shortens the drying half-life.** Leave such a reading out.
- **A log of under about ten days can take the wobble for drying.** The wobble is the daily rise and fall that the temperature causes, and it takes that long to learn. A week with nothing but a wobble of 30 either way, at a tolerance of 5, dries by half in 215 hours.
- **One time that's far in the future makes every later real reading too early.** The log accepts it as the end of a long gap, and can't go back. So check your clock before you record.
- **A very tight tolerance with frequent readings can take much more room, and drain too fast.** One bed that's read every half hour takes 149 bytes at a tolerance of 3, and rightly drains by half in 4 hours. At a tolerance of 2, it takes 769 bytes and gets 1 hour.

## When there's no half-life
A half-life that the readings don't show is none.
- **Drying needs a stretch of 36 hours.** A stretch goes from a watering to the last reading before the next, or from the top of a [soaking](#water-that-soaks-in-slowly) to the next one's foot. The readings before the first watering are one too, and so are those after the last. A shorter stretch has no drying half-life, and the whole log's leaves it out. So a bed on a daily timer has none. **Pause the timer for a few days** to get an answer.
- **Both need a fall** of more than twice the tolerance, and draining needs an excess of about four times the tolerance.
- **Draining needs an interval of six hours or less.** With a longer one, the log, its waterings and its soakings have no draining half-life.
- **Steady drying isn't draining.** There's no draining half-life if the first two days' stored readings could be from a bed that only dries toward `dry`, by half in over 10 hours. They have to sag below such a curve by more than about twice the tolerance. So a small or slow excess may have none, above all in a bed that dries fast, or when little time has passed since the watering.

## A logger that powers off
Each time such a logger wakes, it resumes, records, and saves both the log and its state. A season then takes the same bytes as if it had stayed on. Without the state, one of 134 bytes took 705.

```stet
import garden/soilcurve { BadState, BedLog, Settings }

// This stands in for the logger's flash.
data Flash { log: [u8; 320], state: [u8; soilcurve.state_size] }

fn Flash.save(edit self, log: BedLog<320>) {
  @log[..log.bytes().size].copy_from(log.bytes())
  @state = log.state()
}

fn wake(edit flash: Flash, time: u32, moisture: u16) {
  var log = BedLog<320>.resume_with_state(flash.log, flash.state) catch BadState(_) {
    // The power may have failed between the two saves. That loses no reading.
    BedLog<320>.resume(flash.log)
  }

  log.record(time, moisture) catch refusal {
    // If the probe read differently on a repeat, the first reading stands.
    is_repeat = log.history().readings().last()?.time == time
    if refusal is not :full and not is_repeat { fail refusal }
  }

  // A log that has just filled up is saved too, so that it says so.
  flash.save(log)
}

fn main() {
  settings = Settings { start: 0, interval: 3600, tolerance: 10, watering_threshold: 30, dry: 80 }
  var flash = Flash { log: [0xff; 320], state: [0xff; soilcurve.state_size] }
  flash.save(BedLog<320>.new(settings))
  for hour in 0..48 { wake(edit flash, u32(hour * 3600), u16(300 - hour)) }

  // The power dips twice in the last hour, and the second time the probe reads a little higher.
  for moisture in [253, 254] { wake(edit flash, 47 * 3600, u16(moisture)) }
  Console.print("{soilcurve.read(flash.log).readings().count()} readings")
}
```

It prints this:

```text
48 readings
```

A save that's cut off by a power failure leaves damaged bytes, so save to two places in turn.

### Recording a time twice
A logger that starts again within one interval records the same time again. A reading for the time of the log's last reading is a repeat. The first reading stands, so a repeat never changes the log's bytes or its state. It needs no room, and there may be any number in a row, however the log was resumed.
- **With the same moisture** as the real reading, it succeeds.
- **With any other moisture,** it's refused as `:too_early`, since the log couldn't promise to give it back within the tolerance. A noisy probe will often do this. The example above goes on without that reading, but still stops if the clock has gone backwards.
- **In a full log,** it's refused as `:full`, like any reading.

A time before the last reading's is always too early, and nothing repeats in an empty log.

## Water that soaks in slowly
A watering is a rise from one reading to the next, so water that takes hours to reach the probe is several waterings, or none. Set `soak_step`, and list the soakings instead.

```stet
import garden/soilcurve { BedLog, Settings }

fn main() {
  settings = Settings { start: 0, interval: 3600, tolerance: 10, watering_threshold: 30, dry: 80, soak_step: 8 }
  var log = BedLog<320>.new(settings)
  for hour, moisture in [200, 200, 208, 220, 235, 250, 250, 240] {
    log.record(u32(hour * 3600), u16(moisture))
  }

  for soaking in log.history().soakings() {
    Console.print("soaked from {soaking.foot.time} to {soaking.top.time}")
  }
}
```

It prints this:

```text
soaked from 7200 to 18000
```

A reading climbs if it's more than the soak step above the one before. A whole run of those is a soaking if it rises by more than the watering threshold, from its foot, which is the reading before the run, to its top. With no soak step, or one above the threshold, a soaking is a run of waterings, so logs that are already saved list theirs too.

**Choose a soak step** above what noise and the wobble add in one interval, and below what the water does. Hourly noise of 1.5 and a wobble of 10 either way seldom add more than 8, while a drip that adds 180 in eight hours gives 22. A soak that's gentler than the step may be missed, or split into several. With too low a step, a soaking's foot may be early, and a wobble that's larger than the threshold may be listed as one. Readings that come more often need a lower step.

A log with a soak step has the soak format, which starts with 0xd4, and versions of this package from before soak steps can't read it. Any other log is written in the plain format, which starts with 0xd2.

## The demo
`stet build demo/main.stet -o tmp/demo && tmp/demo` logs three simulated beds for 180 days. Here's one:

```text
loam: 4290 readings in 228 bytes
  drains by half in 2.0 hours
  dries by half in 4.9 days
  watered 37 times
  last on day 179 at 20:00, from 21.1% to 38.0%
  last 16 days: ▃▃▃▆▅▅▅▅▄▄▄▄▄▄▄▄▄▄▄▄▃▃▃▃▃▃▃▃▅▅▅▅▄▄▄▄▄▃▄▄▃▃▃▆▅▅▅▅▄▄▄▄▄▄▄▄▃▃▃▃▃▃▃▃
```

## What's proved
Stet's prover has checked these for every input, and not just on examples. They hold all the way from `record` to what a History returns, for any settings, readings and restarts. proved.stet states most of them as short programs that use the package.
- `readings()` gives each reading that `record` accepted, in order, at its own time and within the tolerance, and gives nothing else. One that was repeated is given once. `moisture_at` finds each of them, and is none at any other time.
- `waterings()` gives each rise above the threshold, at its exact time, and nothing else. Each has the time of the reading before it, and both readings within the tolerance.
- `soakings()` gives each soaking once, in order, and nothing else. Each has the exact times of its foot and its top, and both readings within the tolerance.
- If no reading is lower than an earlier one, there are no half-lives, for the log or for any watering or soaking.
- If the interval is over six hours, there's no draining half-life, for the log or for any watering or soaking.
- Of the draining rates that a log counts, it takes the median, and the slower of two in the middle. With three or more, no one of them takes it outside the others. That it counts just those that its soakings list is only tested, as are the half-lives' values.
- A log and its History say that it's full exactly when a reading has been refused as `:full`. A refused reading loses nothing that the log had, and nor does a restart.
- A reading that's on the schedule and after the last one is accepted, unless the log is full or has no room for it. 58 spare bytes are always enough, or 68 with a soak step.
- A repeat with the same moisture is accepted unless the log is full, and one with another moisture is refused. Neither fills the log, or changes its bytes or its state, then or later.
- `read` accepts the bytes that a log gave, and refuses them if they're cut short or any one bit is flipped. It also refuses any change to one byte after the first, and `resume` refuses whatever `read` does.
- A log in the first format is also refused if it's cut short or any one bit is flipped, and if anything follows it.
- A log that's resumed from its bytes and its state has the same bytes, after every later reading, as one that never stopped. That holds for an empty log and a full one too, and whatever follows the log or the state.
- A state is refused as `BadState` if it's cut short, has any one byte changed, or was saved one new reading earlier or later than the log. After `BadState`, the log alone always resumes.
- Recording, resuming, reading and listing never panic, hang or allocate, whatever the readings, the bytes or the state. A log's size never exceeds its capacity.

Here's where the proofs stop:
- The capacity has to be from 23 to 16,777,215 bytes, or from 33 with a soak step, and `new` panics for any other. So do `resume` and `resume_with_state` for a larger one.
- "Cut short" means that the call is given too few bytes. A save that stopped partway through a page of flash has other bytes after it, and refusing that is only tested.
- The rules about what comes back assume that a log is only ever given its own state. If two beds' logs have the same bytes, each accepts the other's state, and a reading may then end up outside the tolerance. So keep each state with its log.
- The code that records and reads is proved for any capacity. BedLog's short methods, which call it, are only proved for a few, including 23, 33, 320 and 65,536. For damage and repeats, the last step is only proved for 320.
- To prove that BedLog's methods don't panic at your own capacity, put `claim never panics` on the function that calls them. `must not panic` won't do: it doesn't use a package's claims, so your release would be rejected.
- The proofs assume the claims of Stet's `std`, `crc` and `cursor` libraries.

## What's only tested
- Wider damage to a log is refused, such as a save that stopped partway. The checksum has 16 bits, so up to about one badly damaged log in 65,536 could pass.
- A state with wider damage, or from a log with other bytes, is refused. Its checksum has 32 bits, and covers the log's bytes too.
- The formats haven't changed, so logs and states that are already saved still work the same.
- Another project can add the package and release a program with it, and the three programs above print what's shown. That takes over a minute, so run `sh slow/users_release.sh` yourself after changing BedLog's methods or those programs.
- The sizes of logs and the values of the half-lives are only tested. So are the rules that a fall is seen, that drying needs 36 hours, and that steady drying isn't taken for draining.
- The fit chooses its cheapest curve, and learns the bed's rates and its wobble.

## How much room it needs
These are mean sizes in bytes for 180 days, over ten simulated seasons. No real sensor has been tried.

| Readings | Tolerance | Sandy | Loam | Clay |
|-|-|-:|-:|-:|
| Hourly | 2% | 209 | 172 | 137 |
| Hourly | 1% | 267 | 238 | 187 |
| Hourly | 0.5% | 470 | 402 | 295 |
| Every 15 minutes | 1% | 338 | 313 | 241 |

A BedLog takes about 255 bytes more than its capacity, so a `BedLog<320>` is 576. On a server's core, bench/main.stet records a reading in about 160 ns and reproduces one in 11. Working out the half-lives takes a few microseconds for each watering.

### With slow soaks
These seasons have 180 days of hourly readings, with noise of 1.5 and a wobble of 10 either way, at a tolerance of 10 and a threshold of 30, and are watered 45 times. Each cell has the mean size in bytes over ten seasons, and then how many soakings they listed, as bench/soakings.stet measures them. A tapering soak starts twice as fast as a steady one, and slows to nothing.

| Hours to soak in | Steady, step 8 | Tapering, step 8 | Steady, no step | Tapering, no step |
|-:|-|-|-|-|
| 1 | 337, 45 | 340, 45 | 334, 45 | 342, 45 |
| 2 | 361, 45 | 369, 45 | 450, 45 | 396, 45 |
| 3 | 376, 45 | 426, 45 | 477, 45 | 458, 45 |
| 4 | 327, 45 | 369, 45 | 513, 45 | 504, 45 |
| 5 | 304, 45 | 430, 45 | 591, 45 | 550, 45 |
| 6 | 319, 45 | 467, 45 | 636, 70 to 81 | 624, 45 |
| 7 | 303, 45 | 513, 45 | 832, 15 to 25 | 694, 45 |
| 8 | 305, 45 | 539, 45 | 913, 0 to 2 | 775, 45 to 48 |

So with noise and a wobble, allow about 400 bytes for steady soaks and 560 for tapering ones. A step of 20 is too near the steady eight-hour soak, which then gave 47 to 57 soakings. With no noise or wobble, steady soaks of 2 to 8 hours take 208 to 230 bytes, and sudden waterings 163.

## How good the half-lives are
The drying half-life says how the stored readings fell over a stretch, across missing readings, corrections and restarts. It leaves out the wobble, once that's learned, and also the first day's draining and any time spent dry. It's a mean over time, so gentle water makes it longer: a bed that dries by half in 120 hours, and then spends twice as long under a slow drip, gets about 360. A soaking's half-lives are measured in the same way, from its top to the next soaking's foot. With a soak step, the whole log's drying comes from those stretches.

The draining one comes from each watering's first curve. The whole log's is the median of its soakings', among those that have one, so a stray reading hardly moves it. Of two in the middle, it's the longer, and if no soaking has one, nor does the log.

Both are estimates. These are the least and greatest errors for a whole log, over 180 days of hourly readings at a tolerance of 1%, as bench/half_lives.stet measures them. The 30 simulated beds have weather, showers and noise. The 28 exact ones are watered every fourth day, drain by half in 3 hours, and dry by half in 2 to 10 days.

| Readings | Drying, simulated | Drying, exact | Draining, simulated | Draining, exact |
|-|-|-|-|-|
| Unbroken | -8% to +17% | -30% to +10% | -64% to +186% | -56% to -33% |
| Off from 20:00 to 6:00 | -2% to +26% | -20% to +8% | -5% to +186%, none for 12 | -33% to +33%, none for 8 |
| One reading a day | -3% to +68% | -15% to +40% | none | none |
| A third missing at random | -4% to +15% | -14% to +5% | -64% to +186%, none for 2 | -44% to -17% |
| Resumed each week | -5% to +17% | -30% to +10% | -64% to +43% | -56% to -33% |
| Resumed each day | -4% to +16% | -17% to +10% | -64% to +138% | -33% to +233% |
| Resumed before each reading | -4% to +22% | -25% to +10% | -5% to +186%, none for 10 | -33%, none for 24 |

"Resumed" is from the log alone. At a tolerance of 0.5%, drying was within 17% in every row but one reading a day, where it was within 41%. Unbroken draining was then within 43%, but gaps and daily restarts still put it out by up to 233%. So only compare draining between unbroken logs with a tight tolerance. A gap or a restart just after a watering can leave it at the starting guess of 2 hours.

These make the half-lives worse, though the readings and waterings stay right:
- **Frequent waterings.** A short stretch falls little beside the tolerance, and still has some draining in it. With the exact beds watered every second day, drying was out by up to half, and one reading a day mostly gave none. Beds that only drain got as little as 10 days, when watered every 37 to 60 hours. Watering at the same hour every day is taken for part of the wobble, and draining was then out by up to 233%. If missing readings hide a daily watering, the stretch may pass 36 hours, and give a drying half-life that's far out.
- **Other things that bend the readings.** A bed with nothing to drain may still get a draining half-life if `dry` is well below what dry soil reads, or the wobble is several times the tolerance. So may one with a smaller wobble, if it's watered again within two days.
- **A tolerance below the sensor's noise.** At 0, the simulated beds' draining half-lives were too short by up to 85%.
- **A tolerance that's tiny beside a watering.** A curve can drain at most 64 × (2 × tolerance + 1) units. A bed that drained 1,500 units with a half-life of 4 hours gave 4 hours at a tolerance of 20, but 20 minutes at 2.

## How it works
A curve is water that drains in hours, plus water that dries in days, plus a daily wave for the temperature. The log keeps all the candidate curves that match the readings so far, and stores the one that differs least from the bed's earlier curves. A watering, a gap or a reading that no candidate matches starts a new curve. With a soak step, a curve may begin with a straight ramp up to its top, so a steady soaking takes just one.

| For | Start with |
|-|-|
| The public calls | soilcurve.stet |
| Recording and fitting | recorder.stet, fit.stet and ramp.stet |
| The bytes of a log and its state | formats.stet and state.stet |
| Reading a log back | history.stet, waterings.stet and soakings.stet |
| The half-lives | half_lives.stet, stretch.stet, spell.stet and draining.stet |
| The rules and their proofs | NOTES.md and proved.stet |

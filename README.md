# soilcurve
Stores a garden bed's soil moisture as waterings and learned drying curves, so that a whole season fits in a few hundred bytes. It uses only integers and needs no heap.

Add it to a Stet program with `stet add PATH/TO/soilcurve garden/soilcurve`.

```stet
import garden/soilcurve { BedLog, Settings }

fn main() {
  // A reading each hour, in tenths of a percent, kept to within 1%. A rise of over 3% is a watering.
  settings = Settings { start: 0, interval: 3600, tolerance: 10, watering_threshold: 30, dry: 80 }
  var log = BedLog<320>.new(settings)

  // The sensor gave nothing in hour 2, so that hour is left out.
  for (hour, moisture) in [(0, 212), (1, 210), (3, 207), (4, 395), (5, 371), (6, 356)] {
    log.record(u32(hour * 3600), u16(moisture)) catch :full {
      Console.print("the log is full")
      break
    }
  }

  // `log.bytes()` is all that has to be saved or sent.
  history = soilcurve.read(log.bytes())
  for reading in history.readings() { Console.print("{reading.time}: {reading.moisture}") }
  for watering in history.waterings() { Console.print("watered at {watering.time}") }
}
```

| Call | What it does |
|-|-|
| `BedLog<capacity>.new(settings)` | Starts one bed's log. Times are u32 seconds. Moisture is a u16 in any unit where higher is wetter |
| `log.record(time, moisture)` | Stores a reading, or fails with `:full`, `:too_early` or `:off_schedule`. Pass the time that it was due, which is `start` plus a whole number of intervals. Repeating the last reading succeeds, and changes nothing |
| `log.bytes()`, `log.is_full()` | The whole log up to the latest reading, and whether it has run out of room |
| `log.state()` | The log's working state, in 63 bytes, to save beside it |
| `BedLog<capacity>.resume_with_state(bytes, state)` | Goes on as if the log had never stopped, or fails with `Damaged`, `TooLarge` or `BadState` |
| `BedLog<capacity>.resume(bytes)` | Goes on from the log alone. Each such restart may cost a few bytes |
| `soilcurve.read(bytes)`, `log.history()` | Give a History. It has `is_full` and `settings`, and the calls below |
| `readings()`, `moisture_at(time)` | The stored readings, within the tolerance. A missing one is left out, or is none |
| `waterings()` | Each rise above the threshold, with its exact time and how the bed dried after it |
| `soakings()` | Each time that the bed got water, however many readings that took, with its foot, its top and how the bed dried after it |
| `half_lives()` | How fast the bed drains and dries, to compare with other beds |

Anything may follow a log, so `read` and `resume` can be given a whole page of flash. But a log in the first format, which starts with 0xd1, doesn't store its size. Give exactly its bytes, or it's refused as damaged. Resuming it and saving it again lifts that.

## A logger that powers off
Each time it wakes, it resumes, records, and saves both the log and its state. A season then takes the same bytes as if it had stayed on. Without the state, one of 134 bytes took 705.

```stet
import garden/soilcurve { BadState, BedLog, Settings }

// This stands in for the logger's flash.
data Flash { log: [u8; 320], state: [u8; soilcurve.state_size] }

fn Flash.save(edit self, log: BedLog<320>) {
  @log[..log.bytes().size].copy_from(log.bytes())
  @state = log.state()
}

fn wake(edit flash: Flash, time: u32, moisture: u16) {
  var log = BedLog<320>.resume_with_state(flash.log, flash.state) catch BadState(_) {
    // The power may have failed between the two saves. That loses no reading.
    BedLog<320>.resume(flash.log)
  }

  log.record(time, moisture) catch refusal {
    // If the probe read differently on a repeat, the first reading stands.
    is_repeat = log.history().readings().last()?.time == time
    if refusal is not :full and not is_repeat { fail refusal }
  }

  // A log that has just filled up is saved too, so that it says so.
  flash.save(log)
}

fn main() {
  settings = Settings { start: 0, interval: 3600, tolerance: 10, watering_threshold: 30, dry: 80 }
  var flash = Flash { log: [0xff; 320], state: [0xff; soilcurve.state_size] }
  flash.save(BedLog<320>.new(settings))
  for hour in 0..48 { wake(edit flash, u32(hour * 3600), u16(300 - hour)) }

  // The power dips twice in the last hour, and the second time the probe reads a little higher.
  for moisture in [253, 254] { wake(edit flash, 47 * 3600, u16(moisture)) }
  Console.print("{soilcurve.read(flash.log).readings().count()} readings")
}
```

A save that's cut off by a power failure leaves damaged bytes, so save to two places in turn.

### Recording a time twice
A logger that starts again within one interval records the same time again. A reading for the time of the log's last reading is a repeat. The first reading stands, so a repeat never changes the log's bytes or its state. It needs no room, and there may be any number in a row, however the log was resumed.
- **With the same moisture,** it succeeds.
- **With any other moisture,** it's refused as `:too_early`, since the log couldn't promise to give it back within the tolerance. A noisy probe will often do this. The example above goes on without that reading, but still stops if the clock has gone backwards.
- **In a full log,** it's refused as `:full`, like any reading.

A time before the last reading's is always too early, and nothing repeats in an empty log.

## Water that soaks in slowly
A watering is a rise from one reading to the next, so water that takes hours to reach the probe is several waterings, or none. Set `soak_step`, and list the soakings instead.

```stet
import garden/soilcurve { BedLog, Settings }

fn main() {
  settings = Settings { start: 0, interval: 3600, tolerance: 10, watering_threshold: 30, dry: 80, soak_step: 8 }
  var log = BedLog<320>.new(settings)
  for hour, moisture in [200, 200, 208, 220, 235, 250, 250, 240] {
    log.record(u32(hour * 3600), u16(moisture))
  }

  for soaking in log.history().soakings() {
    Console.print("soaked from {soaking.foot.time} to {soaking.top.time}")
  }
}
```

A reading climbs if it's more than the soak step above the one before. A whole run of those is a soaking if it rises by more than the watering threshold, from its foot, which is the reading before the run, to its top. With no soak step, or one above the threshold, a soaking is a run of waterings, so logs that are already saved list theirs too.

**Choose a soak step** above what noise and the wobble add in one interval, and below what the water does. Hourly noise of 1.5 and a wobble of 10 either way seldom add more than 8, while a drip that adds 180 in eight hours gives 22. A soak that's gentler than the step may be missed, or split into several. With too low a step, a soaking's foot may be early, and a wobble that's larger than the threshold may be listed as one. Readings that come more often need a lower step.

These seasons have 180 days of such readings, at a tolerance of 10 and a threshold of 30, and are watered 45 times. Each cell has the mean size in bytes over ten seasons, and then how many soakings they listed, as bench/soakings.stet measures them. A tapering soak starts twice as fast as a steady one, and slows to nothing.

| Hours to soak in | Steady, step 8 | Tapering, step 8 | Steady, no step | Tapering, no step |
|-:|-|-|-|-|
| 1 | 337, 45 | 340, 45 | 334, 45 | 342, 45 |
| 2 | 361, 45 | 369, 45 | 450, 45 | 396, 45 |
| 3 | 376, 45 | 426, 45 | 477, 45 | 458, 45 |
| 4 | 327, 45 | 369, 45 | 513, 45 | 504, 45 |
| 5 | 304, 45 | 430, 45 | 591, 45 | 550, 45 |
| 6 | 319, 45 | 467, 45 | 636, 70 to 81 | 624, 45 |
| 7 | 303, 45 | 513, 45 | 832, 15 to 25 | 694, 45 |
| 8 | 305, 45 | 539, 45 | 913, 0 to 2 | 775, 45 to 48 |

So with noise and a wobble, allow about 400 bytes for steady soaks and 560 for tapering ones. A step of 20 is too near the steady eight-hour soak, which then gave 47 to 57 soakings. With no noise or wobble, steady soaks of 2 to 8 hours take 208 to 230 bytes, and sudden waterings 163.

A log with a soak step starts with 0xd4, which earlier versions of this package can't read. Its least capacity is 33 bytes, and its state is still 63.

## The demo
`stet build demo/main.stet -o tmp/demo && tmp/demo` logs three simulated beds for 180 days. Here's one:

```text
loam: 4290 readings in 228 bytes
  drains by half in 2.0 hours
  dries by half in 4.9 days
  watered 37 times
  last on day 179 at 20:00, from 21.1% to 38.0%
  last 16 days: ▃▃▃▆▅▅▅▅▄▄▄▄▄▄▄▄▄▄▄▄▃▃▃▃▃▃▃▃▅▅▅▅▄▄▄▄▄▃▄▄▃▃▃▆▅▅▅▅▄▄▄▄▄▄▄▄▃▃▃▃▃▃▃▃
```

## How it works
A curve is water that drains in hours, plus water that dries in days, plus a daily wave for the temperature. The log keeps all the candidate curves that match the readings so far, and stores the one that differs least from the bed's earlier curves. A watering, a gap or a reading that no candidate matches starts a new curve. With a soak step, a curve may begin with a straight ramp up to its top, so a steady soaking takes just one. fit.stet and ramp.stet have the fitting, and frame.stet and layout.stet the bytes.

## How much room it needs
These are mean sizes in bytes for 180 days, over ten simulated seasons. No real sensor has been tried.

| Readings | Tolerance | Sandy | Loam | Clay |
|-|-|-:|-:|-:|
| Hourly | 2% | 209 | 172 | 137 |
| Hourly | 1% | 267 | 238 | 187 |
| Hourly | 0.5% | 470 | 402 | 295 |
| Every 15 minutes | 1% | 338 | 313 | 241 |

Keep the tolerance well above the sensor's noise, or most readings will need a correction. A BedLog takes about 255 bytes more than its capacity, so a `BedLog<320>` is 576. On a server's core, bench/main.stet records a reading in about 160 ns and reproduces one in 11. Working out the half-lives takes a few microseconds for each watering.

## How good the half-lives are
The drying half-life says how the stored readings fell from one watering to the next, across missing readings, corrections and restarts. It leaves out the wobble, the first day's draining and any time spent dry. It's a mean over time, so gentle water makes it longer: a bed that dries by half in 120 hours, and then spends twice as long under a slow drip, gets about 360. A soaking's half-lives are measured in the same way, from its top to the next soaking's foot. With a soak step, the whole log's drying comes from those stretches.

The draining one comes from each watering's first curve. The whole log's is the median of its soakings', among those that have one, so a stray reading hardly moves it. Of two in the middle, it's the longer.

A half-life that the readings don't show is none:
- **Drying needs 36 hours,** from a watering to the last reading before the next, or from a soaking's top to the next foot. So do the readings before the first watering and after the last. A shorter stretch has no drying half-life, and the whole log's leaves it out. So a bed on a daily timer has none. **Pause the timer for a few days** to get an answer.
- **Both need a fall** of more than twice the tolerance, and draining needs an excess of about four times the tolerance.
- **Draining needs an interval of six hours or less.** With a longer one, the log, its waterings and its soakings have no draining half-life.
- **Steady drying isn't draining.** There's no draining half-life if the first two days' stored readings could be from a bed that only dries toward `dry`, by half in over 10 hours. They have to sag below such a curve by more than about twice the tolerance. So a small or slow excess may have none, above all in a bed that dries fast, or when little time has passed since the watering.

Both are estimates. These are the least and greatest errors for a whole log, over 180 days of hourly readings at a tolerance of 1%, as bench/half_lives.stet measures them. The 30 simulated beds have weather, showers and noise. The 28 exact ones are watered every fourth day, drain by half in 3 hours, and dry by half in 2 to 10 days.

| Readings | Drying, simulated | Drying, exact | Draining, simulated | Draining, exact |
|-|-|-|-|-|
| Unbroken | -8% to +17% | -30% to +10% | -64% to +186% | -56% to -33% |
| Off from 20:00 to 6:00 | -2% to +26% | -20% to +8% | -5% to +186%, none for 12 | -33% to +33%, none for 8 |
| One reading a day | -3% to +68% | -15% to +40% | none | none |
| A third missing at random | -4% to +15% | -14% to +5% | -64% to +186%, none for 2 | -44% to -17% |
| Resumed each week | -5% to +17% | -30% to +10% | -64% to +43% | -56% to -33% |
| Resumed each day | -4% to +16% | -17% to +10% | -64% to +138% | -33% to +233% |
| Resumed before each reading | -4% to +22% | -25% to +10% | -5% to +186%, none for 10 | -33%, none for 24 |

"Resumed" is from the log alone. At a tolerance of 0.5%, drying was within 17% in every row but one reading a day, where it was within 41%. Unbroken draining was then within 43%, but gaps and daily restarts still put it out by up to 233%. So only compare draining between unbroken logs with a tight tolerance. A gap or a restart just after a watering can leave it at the starting guess of 2 hours.

These make the half-lives worse, though the readings and waterings stay right:
- **Frequent waterings.** A short stretch falls little beside the tolerance, and still has some draining in it. With the exact beds watered every second day, drying was out by up to half, and one reading a day mostly gave none. Beds that only drain got as little as 10 days, when watered every 37 to 60 hours. Watering at the same hour every day is taken for part of the wobble, and draining was then out by up to 233%. If missing readings hide a daily watering, the stretch may pass 36 hours, and give a drying half-life that's far out.
- **Other things that bend the readings.** A bed with nothing to drain may still get a draining half-life if `dry` is well below what dry soil reads, or the wobble is several times the tolerance. So may one with a smaller wobble, if it's watered again within two days.
- **A tolerance below the sensor's noise.** At 0, the simulated beds' draining half-lives were too short by up to 85%.
- **A tolerance that's tiny beside a watering.** A curve can drain at most 64 × (2 × tolerance + 1) units. A bed that drained 1,500 units with a half-life of 4 hours gave 4 hours at a tolerance of 20, but 20 minutes at 2.

## What's proved
These hold all the way from `record` to what a History returns, for any settings, readings and restarts. proved.stet states most of them as short programs that use the package.
- `readings()` gives each reading that `record` accepted, in order, at its own time and within the tolerance, and gives nothing else. One that was repeated is given once. `moisture_at` finds each of them, and is none at any other time.
- `waterings()` gives each rise above the threshold, at its exact time, and nothing else. Each has the time of the reading before it, and both readings within the tolerance.
- `soakings()` gives each soaking once, in order, and nothing else. Each has the exact times of its foot and its top, and both readings within the tolerance.
- If no reading is lower than an earlier one, there are no half-lives, for the log or for any watering or soaking.
- If the interval is over six hours, there's no draining half-life, for the log or for any watering or soaking.
- Of the draining rates that a log counts, it takes the median, and the slower of two in the middle. With three or more, no one of them takes it outside the others. That it counts just those that its soakings list is only tested, as are the half-lives' values.
- A log and its History say that it's full exactly when a reading has been refused as `:full`. A refused reading loses nothing that the log had, and nor does a restart.
- A reading that's on the schedule and after the last one is accepted, unless the log is full or has no room for it. 58 spare bytes are always enough, or 68 with a soak step.
- A repeat with the same moisture is accepted unless the log is full, and one with another moisture is refused. Neither fills the log, or changes its bytes or its state, then or later.
- `read` accepts the bytes that a log gave, and refuses them if they're cut short or any one bit is flipped. It also refuses any change to one byte after the first, and `resume` refuses whatever `read` does.
- A log in the first format is also refused if it's cut short or any one bit is flipped, and if anything follows it.
- A log that's resumed from its bytes and its state has the same bytes, after every later reading, as one that never stopped. That holds for an empty log and a full one too, and whatever follows the log or the state.
- A state is refused as `BadState` if it's cut short, has any one byte changed, or was saved one new reading earlier or later than the log. After `BadState`, the log alone always resumes.
- Recording, resuming, reading and listing never panic, hang or allocate, whatever the readings, the bytes or the state. A log's size never exceeds its capacity.

Here's where the proofs stop:
- The capacity has to be from 23 to 16,777,215 bytes, or from 33 with a soak step, and `new` panics for any other. So do `resume` and `resume_with_state` for a larger one.
- "Cut short" means that the call is given too few bytes. A save that stopped partway through a page of flash has other bytes after it, and refusing that is only tested.
- The rules about what comes back assume that a log is only ever given its own state. If two beds' logs have the same bytes, each accepts the other's state, and a reading may then end up outside the tolerance. So keep each state with its log.
- The code that records and reads is proved for any capacity. BedLog's short methods, which call it, are only proved for a few, including 23, 33, 320 and 65,536. For damage and repeats, the last step is only proved for 320.
- To prove that BedLog's methods don't panic at your own capacity, put `claim never panics` on the function that calls them. `must not panic` won't do: it doesn't use a package's claims, so your release would be rejected.
- The proofs assume the claims of Stet's `std`, `crc` and `cursor` libraries.

## What's only tested
- That wider damage is refused, such as a save that stopped partway. The checksum has 16 bits, so up to about one badly damaged log in 65,536 could pass.
- That a state with wider damage, or from a log with other bytes, is refused. Its checksum has 32 bits, and covers the log's bytes too.
- That the format hasn't changed, so that logs and states which are already saved still work the same.
- That another project can add the package and release a program with it. That takes over a minute, so run `sh slow/users_release.sh` yourself after changing BedLog's methods or the examples above.
- The sizes, the values of the half-lives, that a fall is seen, the 36 hours that drying needs, that steady drying isn't taken for draining, that the fit chooses its cheapest curve, and the learning of rates and the wobble.
